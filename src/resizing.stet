// Follows a terminal that has been resized with the preview on it. The preview has moved with the
// text around it, and may have pushed some of that on to another row.
import ./grid { Place }
import ./preview
import ./screen { Dimension, Screen }
import ./wrapping { Manner, Position }

// `reported` is where the terminal says that its cursor is now.
pub data Resize { columns: Dimension, rows: Dimension, reported: Position? }

// tmux puts its cursor here if the cursor's row has gone off the top.
const top_left = Position { row: 0, column: 0 }

// Returns the manner that would put the cursor in the column where it is. If several would, or
// none, the best guess is tmux's own in tmux, and elsewhere the one that was seen last. Even tmux
// may seem to have another, if it went through widths that it never told of.
pub fn Resize.manner_shown(self, shown: Screen, last_seen: Manner) -> Manner {
  // Only tmux's scrollback is remembered, and its lines can send the cursor anywhere.
  if not shown.grid.scrollback.is_empty() { return :rejoins }
  guess: Manner = if shown.dialect is :tmux { :rejoins } else { last_seen }
  reported = @reported else return guess
  if shown.dialect is :tmux and reported == top_left { return guess }
  manners: List<Manner> = [guess] + Manner.all
  manners.first_where(manner => {
    var tried = copy shown
    @set_columns(edit tried, manner)
    tried.cursor.column == min(reported.column, @columns - 1)
  }) else guess
}

// `shown` is what the terminal had on it, and `wanted` is the same without the preview. Resizes
// `wanted`, and returns the bytes that make the terminal show it.
pub fn Resize.follow(self, take shown: Screen, edit wanted: Screen, manner: Manner) -> List<u8> {
  claim wanted.columns == @columns and wanted.rows == @rows

  draws_on_scrollback = @columns > shown.columns and not shown.grid.scrollback.is_empty()
  is_scrollback_clean = shown.grid.clean_scrollback is none
  added_rows = @rows - shown.rows
  filled_rows = min(@rows, shown.rows + shown.grid.scrollback.size)
  is_rejoined = manner is :rejoins and @columns != shown.columns
  wanted.disown_scrollback()
  @set_columns(edit shown, manner)
  @set_columns(edit wanted, manner)

  // tmux makes room for new rows by scrolling, which may take the cursor's row off the top. The
  // cursor is put back if only the list did that.
  is_cursor_lost = is_rejoined and @reported == top_left and lose_cursor(edit shown, filled_rows)
  if is_cursor_lost { _ = lose_cursor(edit wanted, filled_rows) }

  // These rows above the cursor have only what's left of a list.
  extra_rows = if is_scrollback_clean and not is_cursor_lost {
    0
  } else {
    max(shown.cursor.row - wanted.cursor.row, 0)
  }

  // While tmux has scrollback to fill the screen with, its last row stays at the bottom. That's
  // surer than its cursor, which may have left the screen, or been moved by a line that the copy
  // lacks.
  rows_above: Place? = if draws_on_scrollback {
    Place.of(shown.grid.lines.size - @rows)
  } else {
    none
  }

  var dropped = if rows_above is some(count) { i32(count) } else { shown.excess_rows(@rows) }
  if @reported is some(reported) {
    row = min(reported.row, @rows - 1)
    column = min(reported.column, @columns - 1)

    // In a taller window, tmux may bring back fewer rows than it has, and add empty ones instead.
    above_cursor = i32(shown.cursor.row - row)
    is_padded = column == shown.cursor.column and 0 < above_cursor - dropped <= added_rows
    if rows_above is none or is_padded { dropped = above_cursor }
    if Place.of(dropped + row) is some(actual) and actual != shown.cursor.row {
      shown.displace_cursor(actual, reported.column)
      wanted.displace_cursor(max(actual - extra_rows, 0), reported.column)
    } else if column != shown.cursor.column {
      // The terminal has text that the copy lacks, or counts it differently.
      wanted.correct_cursor(shown.cursor, column, manner is not :crops)
      shown.correct_cursor(shown.cursor, column, manner is not :crops)
    }
  }

  shown.set_rows(@rows, dropped)

  // If the preview has pushed the cursor's own row off the top, that row is painted again. Rows
  // that the copy lacks aren't brought back to fill the place of the extra ones.
  wanted.set_rows(@rows, i32(min(max(dropped - extra_rows, min(dropped, 0)), wanted.cursor.row)))
  repainted = preview.repaint(shown, wanted)

  // tmux remembers what the preview did to its rows, and that counts at the next resize.
  if manner is :rejoins {
    shown.apply_all(repainted)
    wanted.take_cells(shown)
  }

  repainted
}

// Moves the cursor to the first of the last `rows` rows, or returns false if it isn't above them.
fn lose_cursor(edit screen: Screen, rows: Size) -> Bool {
  top = Place.of(screen.grid.lines.size - rows) else return false
  if top <= screen.cursor.row { return false }
  screen.displace_cursor(top, 0)
  true
}

fn Resize.set_columns(self, edit screen: Screen, manner: Manner) {
  claim screen.columns == @columns

  // In a lower window, the rows below the cursor go before tmux joins any.
  kept = max(@rows, screen.cursor.row + 1)
  if manner is :rejoins and kept < screen.rows { screen.set_rows(kept, 0) }
  screen.set_columns(@columns, manner)
}
