// A copy of the screen as the editor has drawn it. A terminal can't be asked what's under the
// preview, so this follows the editor's output as the terminal would, and ignores what draws
// nothing.
import ./dialect { Dialect }
import ./grid { Cell, Character, Grid, Place, Span, ascii_charset, erased_by }
import ./lexer { Lexer, Sequence, Token }
import ./pen { Pen }
import ./rejoining
import ./widths { MarkWidth }
import ./wrapping { Manner, Position }

const max_rows = 0xffff

pub type Dimension = Int where 1 <= it <= 0xffff

// All that ESC 7 saves.
pub data Cursor {
  column: Place = 0,
  row: Place = 0,
  is_wrap_pending: Bool = false,  // whether it's still on a character that filled the last column
  counts_from_region: Bool = false,
  pen: Frozen<Pen> = Frozen.of(Pen.plain()),
  charsets: [u8; 2] = [ascii_charset; 2],
  is_shifted: Bool = false,  // whether the second character set is in use
}

pub fn Cursor.charset(self) -> u8 {
  if @is_shifted { @charsets[1] } else { @charsets[0] }
}

// Returns the cursor's column, or one more if it's waiting to wrap.
pub fn Cursor.next_column(self) -> Size {
  if @is_wrap_pending { @column + 1 } else { @column }
}

pub type Screen {
  pub readonly dialect: Dialect,
  pub readonly mark_width: MarkWidth,
  pub readonly columns: Dimension,
  pub readonly rows: Dimension,
  pub readonly grid: Grid = Grid(),
  pub readonly cursor: Cursor = Cursor {},
  pub readonly inserts: Bool = false,

  // The last token, if it was a character. ESC [ b repeats it.
  pub readonly just_printed: Char? = none,
  saved: Cursor = Cursor {},
  pub readonly wraps: Bool = true,
  tab_stops: List<Bool>,

  // The rows and columns that scroll. There are margins only while the editor has enabled them.
  pub readonly region: Span,
  margins: Span? = none,

  // The normal screen while the alternate one is shown, and the other way round.
  hidden_grid: Grid = Grid(),
  pub readonly is_alternate: Bool = false,
  cursor_before_alternate: Cursor = Cursor {},
}

pub fn Screen.new(
  columns: Dimension,
  rows: Dimension,
  dialect: Dialect = :xterm,
  mark_width: MarkWidth = :narrow,
) -> Screen {
  Screen {
    dialect,
    mark_width,
    columns,
    rows,
    tab_stops: List.filled_by(columns, is_usual_tab_stop),
    region: Span { start: 0, end: rows },
  }
}

fn is_usual_tab_stop(column: Int) -> Bool { column % 8 == 0 }

pub fn Screen.apply(edit self, token: Token) {
  match token {
    :print(char) => return @print(char)
    :control(code) => @apply_control(code)
    :escape(intermediate, final) => @apply_escape(intermediate, final)
    :sequence(sequence) => @apply_sequence(sequence)
    :command(text) => @cursor.pen.edit_value(pen => pen.set_link(text))
  }

  @just_printed = none
}

// Takes output that begins and ends between tokens.
pub fn Screen.apply_all(edit self, output: [u8]) {
  var lexer = Lexer()
  for byte in output {
    if lexer.push(byte) is some(token) { @apply(token) }
  }
}

// Whether text would wrap at a margin, and not at the screen's edge.
pub fn Screen.has_narrow_margins(self) -> Bool { @scrolling_columns() != @all_columns() }

// Returns the column of the character that an accent would join, if there's one.
pub fn Screen.column_before_cursor(self) -> Place? {
  last = if @cursor.is_wrap_pending { @cursor.column } else { try Place.of(@cursor.column - 1) }
  @grid.start_of_character(@cursor.row, last)
}

// The first half of a resize. It may leave more rows than fit, until `set_rows` is called. The
// alternate screen is never wrapped again, since its editor will redraw it.
pub fn Screen.set_columns(edit self, columns: Dimension, manner: Manner) {
  if columns == @columns { return }
  if @is_alternate {
    fit_to_width(edit @grid, edit @cursor, columns, @rows, :crops)
    fit_to_width(edit @hidden_grid, edit @cursor_before_alternate, columns, @rows, manner)
  } else {
    fit_to_width(edit @grid, edit @cursor, columns, @rows, manner)
    @hidden_grid.crop(columns, @rows)
  }

  @tab_stops =
    List.filled_by(columns, column => @tab_stops.get(column) else is_usual_tab_stop(column))
  @columns = columns
}

fn fit_to_width(
  edit grid: Grid,
  edit cursor: Cursor,
  columns: Dimension,
  rows: Dimension,
  manner: Manner,
) {
  var position = Position { row: cursor.row, column: cursor.next_column() }
  if manner is :crops {
    position.column = min(position.column, columns - 1)
    for row in 0..grid.lines.size { grid.end_row(row) }
  } else {
    (lines, moved) = if manner is :rejoins {
      rejoining.rejoin(grid, rows, position, columns)
    } else {
      wrapping.rewrap(grid, position, columns, manner is :rewraps)
    }

    grid = Grid(lines)
    position = moved
  }

  grid.crop(columns, max_rows)
  cursor.row = min(position.row, max_rows - 1)
  cursor.column = min(position.column, columns - 1)
  cursor.is_wrap_pending = position.column >= columns
}

// Moves the cursor sideways, and perhaps its row's text too, as far as from `expected` to `column`.
pub fn Screen.correct_cursor(edit self, expected: Cursor, column: Place, moves_text: Bool) {
  distance = i32(column - expected.next_column())
  if moves_text {
    @grid.shift(expected.row, @all_columns(), distance, @grid.untouched)
  }

  target = if @cursor.row == expected.row { @cursor.next_column() + distance } else { column }
  @cursor.row = expected.row
  @cursor.column = target.clamp(0, @columns - 1)
  @cursor.is_wrap_pending = target >= @columns
}

// Returns how many rows have to go from the top, for the cursor to stay on a screen of this height.
pub fn Screen.excess_rows(self, rows: Dimension) -> i32 { i32(max(@cursor.row + 1 - rows, 0)) }

// The second half of a resize. `dropped` rows go from the top, or come back if it's negative.
pub fn Screen.set_rows(edit self, rows: Dimension, dropped: i32) {
  @remember(0, dropped)
  fit_to_height(edit @grid, edit @cursor, @columns, rows, dropped)
  if @is_alternate {
    hidden_excess = i32(max(@cursor_before_alternate.row + 1 - rows, 0))
    fit_to_height(edit @hidden_grid, edit @cursor_before_alternate, @columns, rows, hidden_excess)
    @hidden_grid.forget_scrollback()  // The terminal may have moved rows in or out of it.
  } else {
    @hidden_grid.crop(@columns, rows)
  }

  @rows = rows
  @region = Span { start: 0, end: rows }
  if @margins is not none { @margins = @all_columns() }
  @just_printed = none
}

fn fit_to_height(
  edit grid: Grid,
  edit cursor: Cursor,
  columns: Dimension,
  rows: Dimension,
  dropped: i32,
) {
  grid.drop_rows(dropped)
  grid.crop(columns, rows)
  cursor.row = (cursor.row - dropped).clamp(0, rows - 1)
}

// A shell is about to print on the normal screen, and will hand it back at the start of a new line.
pub fn Screen.lend_to_shell(edit self) {
  if @is_alternate { return }
  @grid = Grid()
  @move_to(0, @cursor.row)
  @just_printed = none
}

// The terminal has said where a shell left the cursor.
pub fn Screen.take_from_shell(edit self, cursor: Position) {
  @move_to(cursor.column, cursor.row)
  @extend_printed_width(@cursor.column)
}

// The terminal has printed something that the copy lacks in the cursor's row, up to this column.
pub fn Screen.extend_printed_width(edit self, end: Size) {
  @grid.extend_printed_width(@cursor.row, end)
}

// Stops counting the cells after the cursor as text, if only a preview has been in them.
pub fn Screen.limit_printed_width_to_cursor(edit self) {
  @grid.limit_printed_width(@cursor.row, @cursor.next_column())
}

// The cursor's row has been erased, and just its text has been printed again.
pub fn Screen.reset_printed_width(edit self) { @grid.limit_printed_width(@cursor.row, 0) }

pub fn Screen.restore_clean_scrollback(edit self) { @grid.restore_clean_scrollback() }

// Takes the cells of another copy of the same size.
pub fn Screen.take_cells(edit self, other: Screen) { @grid.take_rows(other.grid) }

// The terminal has put its cursor here, and no text has moved with it.
pub fn Screen.displace_cursor(edit self, row: Place, column: Size) {
  @cursor.row = row
  @cursor.column = min(column, @columns - 1)
  @cursor.is_wrap_pending = column >= @columns
}

fn Screen.print(edit self, char: Char) {
  width = widths.cell_count(char, @mark_width)
  if width == 0 or @is_joined(char) {
    is_control = char is '\u{80}'..='\u{9f}'
    if not is_control and @column_before_cursor() is some(column) {
      @grid.add_accent(@cursor.row, column, char)
    }

    return
  }

  last_start = Place.of(@columns - width) else return
  if @cursor.is_wrap_pending or @cursor.column > last_start {
    if @wraps { @wrap() } else if @dialect is :tmux { return }
  }

  column = min(@cursor.column, last_start)
  if @inserts {
    @grid.shift(@cursor.row, Span { start: column, end: @columns }, i32(width), @blank())
  }

  @grid.put(
    @cursor.row,
    column,
    Character { char, charset: @cursor.charset(), is_wide: width == 2 },
    @cursor.pen,
  )
  @move_to(column + width, @cursor.row)
  @cursor.is_wrap_pending = column == last_start and (@wraps or @dialect is :xterm)
  @just_printed = char
}

// tmux makes one character of two emoji that have a joiner between them.
fn Screen.is_joined(self, char: Char) -> Bool {
  @dialect is :tmux
    and char > '\u{7f}'
    and @just_printed is not none
    and @column_before_cursor() is some(column)
    and @grid.ends_in_joiner(@cursor.row, column)
}

fn Screen.apply_control(edit self, code: u8) {
  match code {
    0x08 => @backspace()
    '\t' => @tab_forward(1)
    '\n' | 0x0b | 0x0c => @line_feed()
    '\r' => @move_to(0, @cursor.row)
    0x0e => @cursor.is_shifted = true
    0x0f => @cursor.is_shifted = false
    else => {}
  }
}

fn Screen.apply_escape(edit self, intermediate: u8?, final: u8) {
  match (intermediate, final) {
    (some('('), _) => @cursor.charsets[0] = final
    (some(')'), _) => @cursor.charsets[1] = final
    (none, '7') => @saved = @cursor
    (none, '8') => @restore_cursor()
    (none, 'D') => @line_feed()
    (none, 'E') => @next_line()
    (none, 'H') => @set_tab_stop(true)
    (none, 'M') => @reverse_line_feed()
    (none, 'c') => self = Screen(@columns, @rows, @dialect, @mark_width)
    else => {}
  }
}

fn Screen.apply_sequence(edit self, sequence: Sequence) {
  match (sequence.marker, sequence.intermediate, sequence.final) {
    (none, none, 'm') => @cursor.pen.edit_value(pen => pen.set_attributes(sequence.parameters))
    (none, none, 'h' | 'l') => if sequence.numbers().has(4) { @inserts = sequence.final == 'h' }
    (some('?'), none, 'h' | 'l') => for mode in sequence.numbers() {
      @set_private_mode(mode, sequence.final == 'h')
    }
    (none, none, final) => @apply_plain_sequence(final, sequence.numbers())
    (none, some('!'), 'p') if @dialect is :xterm => @reset_modes()
    else => {}
  }
}

fn Screen.apply_plain_sequence(edit self, final: u8, numbers: [u16]) {
  // A number that's left out means the same as 0, and a count of 0 means 1.
  first = numbers.get(0) else 0
  second = numbers.get(1) else 0
  count = i32(max(first, 1))
  column = @cursor.column
  row = @cursor.row
  match final {
    'A' => @move_to(column, @row_above(count))
    'B' | 'e' => @move_to(column, @row_below(count))
    'C' | 'a' => @move_to(column + count, row)
    'D' => @move_to(@own_column() - count, row)
    'E' => @move_to(0, @row_below(count))
    'F' => @move_to(0, @row_above(count))
    'G' | '`' => @move_to(count - 1, row)
    'H' | 'f' => @move_to(Int(second) - 1, @numbered_row(count))
    'd' => @move_to_row(@numbered_row(count))
    'I' => {
      @move_to(column, row)
      @tab_forward(count)
    }
    'Z' => @tab_back(count)
    'J' => @erase_in_screen(first)
    'K' => @erase_in_line(first)
    'X' => @erase_columns(@own_column(), @own_column() + count)
    '@' => @shift_cells(count)
    'P' => @shift_cells(-count)
    'L' => @shift_lines(count)
    'M' => @shift_lines(-count)
    'S' => @scroll_off(count)
    'T' => @scroll(@region, count)
    'b' => if @just_printed is some(char) {
      for _ in 0..count { @print(char) }
    }
    'g' if first == 0 => @set_tab_stop(false)
    'g' if first == 3 => @tab_stops = List.filled(@columns, false)
    'r' => if span_between(first, second, @rows) is some(region) {
      @region = region
      @move_home()
    }
    's' if @margins is none => @saved = @cursor
    's' => if span_between(first, second, @columns) is some(margins) {
      @margins = margins
      @move_home()
    }
    'u' => @restore_cursor()
    else => {}
  }
}

// Reads two limits that count from 1. A terminal ignores them unless they span two places or more.
fn span_between(first: u16, last: u16, size: Dimension) -> Span? {
  start = max(Int(first), 1) - 1
  end = if last == 0 { size } else { min(Int(last), size) }
  if start + 2 <= end { Span { start, end } } else { none }
}

fn Screen.set_private_mode(edit self, mode: u16, is_on: Bool) {
  match mode {
    3 if @dialect is :tmux => {
      @move_home()
      @erase_rows(0, @rows)
    }
    6 => {
      @cursor.counts_from_region = is_on
      @move_home()
    }
    7 => @wraps = is_on
    69 => @margins = if is_on { @scrolling_columns() } else { none }
    47 => @show_alternate(is_on)
    1047 => {
      if @is_alternate and not is_on { @grid = Grid() }
      @show_alternate(is_on)
    }
    1048 => if is_on { @saved = @cursor } else { @restore_cursor() }
    1049 if is_on != @is_alternate => {
      @show_alternate(is_on)
      if is_on {
        @cursor_before_alternate = @cursor
        @grid = Grid()
      } else {
        @saved = @cursor_before_alternate
        @restore_cursor()
      }
    }
    1049 if not is_on and @dialect is :tmux => @cursor.is_wrap_pending = false
    else => {}
  }
}

fn Screen.reset_modes(edit self) {
  @cursor = Cursor {
    column: @cursor.column,
    row: @cursor.row,
    is_wrap_pending: @cursor.is_wrap_pending,
  }

  @saved = Cursor {}
  @inserts = false
  @wraps = true
  @region = Span { start: 0, end: @rows }
  @margins = none
}

fn Screen.show_alternate(edit self, is_alternate: Bool) {
  if is_alternate == @is_alternate { return }
  swap(edit @grid, edit @hidden_grid)
  @is_alternate = is_alternate
}

// Moving the cursor

// The cursor stops at the screen's edges.
fn Screen.move_to(edit self, column: Int, row: Int) {
  @cursor.column = column.clamp(0, @columns - 1)
  @cursor.row = row.clamp(0, @rows - 1)
  @cursor.is_wrap_pending = false
}

// Returns the cursor's column as the terminal counts it, which may be past the last.
fn Screen.own_column(self) -> Size {
  if @dialect is :tmux { @cursor.next_column() } else { @cursor.column }
}

fn Screen.move_to_row(edit self, row: Int) {
  is_past_edge = @own_column() >= @columns
  @move_to(@cursor.column, row)
  @cursor.is_wrap_pending = is_past_edge
}

fn Screen.backspace(edit self) {
  if @dialect is :tmux and @own_column() == 0 and @grid.is_continued(@cursor.row - 1) {
    @move_to(@columns - 1, @cursor.row - 1)
  } else {
    @move_to(@own_column() - 1, @cursor.row)
  }
}

fn Screen.move_home(edit self) { @move_to(0, @numbered_row(1)) }

// The screen's size or the region may have changed since the cursor was saved.
fn Screen.restore_cursor(edit self) {
  @cursor = @saved
  row = if @saved.counts_from_region {
    min(max(@saved.row, @region.start), @region.end - 1)
  } else {
    @saved.row
  }

  @move_to(@saved.column, row)
  @cursor.is_wrap_pending =
    @dialect is :xterm and @saved.is_wrap_pending and @saved.column == @columns - 1
}

fn Screen.numbered_row(self, number: i32) -> Int {
  if @cursor.counts_from_region {
    min(@region.start + number, @region.end) - 1
  } else {
    Int(number) - 1
  }
}

fn Screen.row_above(self, count: i32) -> Int {
  max(@cursor.row - count, if @cursor.row >= @region.start { @region.start } else { 0 })
}

fn Screen.row_below(self, count: i32) -> Int {
  end = if @cursor.row < @region.end { @region.end } else { @rows }
  min(@cursor.row + count, end - 1)
}

fn Screen.line_feed(edit self) {
  if @cursor.row == @region.end - 1 { @scroll_off(1) }
  @move_to_row(@row_below(1))
}

fn Screen.reverse_line_feed(edit self) {
  if @cursor.row == @region.start { @scroll(@region, 1) } else { @move_to_row(@row_above(1)) }
}

fn Screen.next_line(edit self) {
  @line_feed()
  @move_to(0, @cursor.row)
}

// On a last row that doesn't scroll, the text just starts over.
fn Screen.wrap(edit self) {
  if @cursor.row < @rows - 1 or @region.end == @rows {
    @grid.continue_row(@cursor.row, @columns, has_gap: not @cursor.is_wrap_pending)
  }

  @next_line()
}

fn Screen.set_tab_stop(edit self, is_stop: Bool) {
  if edit @tab_stops.get(@cursor.column) is some(stop) { stop = is_stop }
}

// Unlike other moves, a tab in the last column leaves a wrap pending.
fn Screen.tab_forward(edit self, count: i32) {
  var left = count
  while left > 0 and @cursor.column < @columns - 1 {
    @move_to(@cursor.column + 1, @cursor.row)
    if @tab_stops.get(@cursor.column) == true { left -= 1 }
  }
}

fn Screen.tab_back(edit self, count: i32) {
  var left = count
  while left > 0 and @cursor.column > 0 {
    @move_to(@cursor.column - 1, @cursor.row)
    if @tab_stops.get(@cursor.column) == true { left -= 1 }
  }
}

// Erasing and scrolling

fn Screen.blank(self) -> Cell { erased_by(@cursor.pen) }

fn Screen.all_columns(self) -> Span { Span { start: 0, end: @columns } }

fn Screen.scrolling_columns(self) -> Span { @margins else @all_columns() }

// Returns those of some rows or columns that are on the screen.
fn visible(start: Int, end: Int, size: Dimension) -> Span {
  last = end.clamp(0, size)
  Span { start: start.clamp(0, last), end: last }
}

fn Screen.erase_rows(edit self, start: Int, end: Int) {
  rows = visible(start, end, @rows)
  @grid.erase(rows, @all_columns(), @blank())
  for row in rows.start..rows.end { @grid.end_blank_row(row) }
}

fn Screen.erase_columns(edit self, start: Int, end: Int) {
  @grid.erase(visible(@cursor.row, @cursor.row + 1, @rows), visible(start, end, @columns), @blank())

  // In tmux, only erasing a whole row ends its line, and that parts it from the row above too.
  if start <= 0 and end >= @columns {
    @grid.end_blank_row(@cursor.row)
    if @dialect is :tmux { @grid.end_row(@cursor.row - 1) }
  } else if end >= @columns and @dialect is :xterm {
    @grid.end_row(@cursor.row)
  }
}

fn Screen.erase_in_line(edit self, part: u16) {
  match part {
    // Terminals differ here. Like tmux, this spares a character that has just filled the row.
    0 => if not @cursor.is_wrap_pending { @erase_columns(@cursor.column, @columns) }
    1 => @erase_columns(0, @cursor.column + 1)
    2 => @erase_columns(0, @columns)
    else => {}
  }
}

fn Screen.erase_in_screen(edit self, part: u16) {
  // tmux then empties its scrollback, or adds rows to it that the copy doesn't.
  if part is 2 | 3 or (part, @cursor.row, @cursor.column) == (0, 0, 0) { @grid.forget_scrollback() }
  @erase_in_line(part)
  if part == 0 and @cursor.next_column() == 0 { @grid.end_row(@cursor.row - 1) }
  if part is 0 | 2 { @erase_rows(@cursor.row + 1, @rows) }
  if part is 1 | 2 { @erase_rows(0, @cursor.row) }
}

fn Screen.shift_cells(edit self, distance: i32) {
  columns = visible(@own_column(), @scrolling_columns().end, @columns)
  @grid.shift(@cursor.row, columns, distance, @blank())
}

fn Screen.shift_lines(edit self, distance: i32) {
  if not @region.start <= @cursor.row < @region.end { return }
  @scroll(Span { start: @cursor.row, end: @region.end }, distance)
  if @dialect is :xterm { @move_to(@scrolling_columns().start, @cursor.row) }
}

fn Screen.scroll_off(edit self, count: i32) {
  require count > 0

  @remember(@region.start, min(@region.start + count, @region.end))
  @scroll(@region, -count)
}

// What tmux does at a new width depends on the rows that have scrolled off.
fn Screen.remember(edit self, start: Int, end: Int) {
  if @dialect is :tmux and not @is_alternate { @grid.remember(visible(start, end, max_rows)) }
}

fn Screen.scroll(edit self, rows: Span, distance: i32) {
  @grid.scroll(rows, @scrolling_columns(), distance, @blank())
}
