// Follows a terminal that has been resized with the preview on it. The preview has moved with the
// text around it, and may have pushed some of that on to another row.
import ./grid { Place }
import ./preview
import ./screen { Dimension, Screen }
import ./wrapping { Manner, Position }

// `reported` is where the terminal says that its cursor is now.
pub data Resize { columns: Dimension, rows: Dimension, reported: Position? }

// tmux puts its cursor here if the cursor's row has gone off the top.
const top_left = Position { row: 0, column: 0 }

// Returns the manner that would put the cursor in the column where it is. If several would, or
// none, the best guess is tmux's own in tmux, and elsewhere the one that was seen last. Even tmux
// may seem to have another, if it went through widths that it never told of.
pub fn Resize.manner_shown(self, shown: Screen, last_seen: Manner) -> Manner {
  // Only tmux's scrollback is remembered, and its lines can send the cursor anywhere.
  if not shown.grid.scrollback.is_empty() { return :rejoins }
  guess: Manner = if shown.dialect is :tmux { :rejoins } else { last_seen }
  reported = @reported else return guess
  if shown.dialect is :tmux and reported == top_left { return guess }
  manners: List<Manner> = [guess] + Manner.all
  manners.first_where(manner => {
    var tried = copy shown
    @set_columns(edit tried, manner)
    tried.cursor.column == min(reported.column, @columns - 1)
  }) else guess
}

// `shown` is what the terminal had on it, and `wanted` is the same without the preview. Resizes
// `wanted`, and returns the bytes that make the terminal show it.
pub fn Resize.follow(self, take shown: Screen, edit wanted: Screen, manner: Manner) -> List<u8> {
  claim wanted.columns == @columns and wanted.rows == @rows

  before = Before.of(shown)
  wanted.restore_clean_scrollback()
  @set_columns(edit shown, manner)
  @set_columns(edit wanted, manner)
  is_cursor_lost = manner is :rejoins and @follow_lost_cursor(edit shown, edit wanted, before)

  // These rows above the cursor have only what's left of a list.
  list_rows = if is_cursor_lost or before.has_list_in_scrollback {
    max(shown.cursor.row - wanted.cursor.row, 0)
  } else {
    0
  }

  dropped = @dropped_rows(shown, before)
  @correct_cursors(edit shown, edit wanted, manner, dropped, list_rows)
  @set_rows(edit shown, edit wanted, dropped, list_rows)
  repaint(shown, edit wanted, manner)
}

// What the later steps need to know of the terminal as it was at its old size.
type Before {
  columns: Dimension,
  rows: Dimension,
  scrollback_rows: Size,
  has_list_in_scrollback: Bool,
}

fn Before.of(shown: Screen) -> Before {
  Before {
    columns: shown.columns,
    rows: shown.rows,
    scrollback_rows: shown.grid.scrollback.size,
    has_list_in_scrollback: shown.grid.clean_scrollback is not none,
  }
}

fn Resize.set_columns(self, edit screen: Screen, manner: Manner) {
  claim screen.columns == @columns

  // In a lower window, the rows below the cursor go before tmux joins any.
  kept = max(@rows, screen.cursor.row + 1)
  if manner is :rejoins and kept < screen.rows { screen.set_rows(kept, 0) }
  screen.set_columns(@columns, manner)
}

// tmux makes room for new rows by scrolling, which may take the cursor's row off the top. Returns
// whether it has. `wanted` keeps its cursor if only the list caused that.
fn Resize.follow_lost_cursor(
  self,
  edit shown: Screen,
  edit wanted: Screen,
  before: Before,
) -> Bool {
  if @columns == before.columns or @reported != top_left { return false }
  filled_rows = min(@rows, before.rows + before.scrollback_rows)
  if not lose_cursor(edit shown, filled_rows) { return false }
  _ = lose_cursor(edit wanted, filled_rows)
  true
}

// Moves the cursor to the first of the last `rows` rows, or returns false if it isn't above them.
fn lose_cursor(edit screen: Screen, rows: Size) -> Bool {
  top = Place.of(screen.grid.lines.size - rows) else return false
  if top <= screen.cursor.row { return false }
  screen.displace_cursor(top, 0)
  true
}

// Returns how many rows the terminal has dropped from the top, or brought back if it's negative.
fn Resize.dropped_rows(self, shown: Screen, before: Before) -> i32 {
  by_last_row = @dropped_by_last_row(shown, before)
  reported = @reported else return by_last_row else shown.excess_rows(@rows)
  (row, column) = @inside(reported)
  by_cursor = i32(shown.cursor.row - row)
  surer = by_last_row else return by_cursor

  // In a taller window, tmux may bring back fewer rows than it has, and add empty ones instead.
  is_padded = column == shown.cursor.column and 0 < by_cursor - surer <= @rows - before.rows
  if is_padded { by_cursor } else { surer }
}

// While tmux has scrollback to fill a wider screen with, its last row stays at the bottom. That's
// surer than its cursor, which may have left the screen, or been moved by a line that the copy
// lacks. Returns none if the last row says nothing.
fn Resize.dropped_by_last_row(self, shown: Screen, before: Before) -> i32? {
  if @columns <= before.columns or before.scrollback_rows == 0 { return none }
  i32(try Place.of(shown.grid.lines.size - @rows))
}

// Returns the nearest row and column that are on the new screen.
fn Resize.inside(self, position: Position) -> (Place, Place) {
  (min(position.row, @rows - 1), min(position.column, @columns - 1))
}

// Moves both cursors, if the terminal's isn't where `shown` has it.
fn Resize.correct_cursors(
  self,
  edit shown: Screen,
  edit wanted: Screen,
  manner: Manner,
  dropped: i32,
  list_rows: Place,
) {
  reported = @reported else return
  (row, column) = @inside(reported)
  if Place.of(dropped + row) is some(actual) and actual != shown.cursor.row {
    shown.displace_cursor(actual, reported.column)
    wanted.displace_cursor(max(actual - list_rows, 0), reported.column)
  } else if column != shown.cursor.column {
    // The terminal has text that the copy lacks, or counts it differently.
    wanted.correct_cursor(shown.cursor, column, manner is not :crops)
    shown.correct_cursor(shown.cursor, column, manner is not :crops)
  }
}

fn Resize.set_rows(self, edit shown: Screen, edit wanted: Screen, dropped: i32, list_rows: Place) {
  shown.set_rows(@rows, dropped)

  // Rows that the copy lacks aren't brought back to fill the place of the list's.
  without_list = max(dropped - list_rows, min(dropped, 0))

  // If the preview has pushed the cursor's own row off the top, that row is painted again.
  wanted.set_rows(@rows, i32(min(without_list, wanted.cursor.row)))
}

// Returns the bytes that turn `shown` into `wanted`.
fn repaint(take shown: Screen, edit wanted: Screen, manner: Manner) -> List<u8> {
  repainted = preview.repaint(shown, wanted)

  // tmux remembers what the preview did to its rows, and that counts at the next resize.
  if manner is :rejoins {
    shown.apply_all(repainted)
    wanted.take_cells(shown)
  }

  repainted
}
