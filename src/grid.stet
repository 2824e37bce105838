// The cells of a screen. A wide character takes two cells, and losing either leaves the other a
// space.
import ./pen { Pen }

// A terminal's size has 16 bits.
pub type Place = Int where 0 <= it <= 0xffff

// Some rows or columns, from `start` up to but not including `end`.
pub data Span { start: Place, end: Place } where start <= end

// `accents` are what followed in the same cell, which may be an emoji's joiner too. `charset` is
// the byte that names the character set, such as 0 for lines and corners.
pub data Character { char: Char, accents: Text = "", charset: u8, is_wide: Bool }

pub type Content = erased | character(Character) | right_half

pub data Cell { content: Content, pen: Frozen<Pen> }

pub fn Cell.width(self) -> u8 {
  if @content is :character(character) and character.is_wide { 2 } else { 1 }
}

pub fn Cell.is_blank(self) -> Bool {
  match @content {
    :erased => true
    :character(character) => character.char == ' ' and character.accents.is_empty()
    :right_half => false
  }
}

pub const ascii_charset: u8 = 'B'

// Terminals keep only a few accents for a character, so there's no use in keeping more.
const max_accent_bytes = 64

// How many rows to remember once they've scrolled off. It's enough to fill a tall window again when
// that's made several times as wide.
const max_scrollback = 500

// A row is continued if its text ran past the right edge, and went on in the next row. `gap` is its
// last column, if that was skipped then by a wide character that didn't fit. `printed_width` counts
// the cells up to the last that anything has been printed in, even the preview, since the whole row
// was erased. tmux takes all of those for text when it wraps the line again.
pub data Line {
  cells: List<Cell> = [],
  is_continued: Bool = false,
  gap: Size? = none,
  printed_width: Size = 0,
}

// Returns how many of the row's cells tmux counts as text.
pub fn Line.text_size(self) -> Size {
  last = @cells.find_last_where(cell => cell.content is not :erased) else return @printed_width
  max(@printed_width, last + 1)
}

fn Line.visible_cells(self) -> List<Cell> { @cells.filter(cell => not cell.is_blank()) }

// Lines and cells are added as they're needed, and those that are missing are `untouched`.
pub type Grid {
  pub readonly lines: List<Line> = [],
  pub readonly untouched: Cell,
  pub readonly scrollback: Deque<Line> = Deque(),  // the editor's rows that have gone off the top

  // A resize may push part of the list off the top too, where nothing can erase it. Then this is
  // the scrollback as it should have been, for when another resize brings those rows back.
  pub readonly clean_scrollback: Deque<Line>? = none,
}

pub fn Grid.new(take lines: List<Line> = []) -> Grid {
  Grid { lines, untouched: erased_by(Pen.plain()) }
}

pub fn erased_by(pen: Pen) -> Cell { Cell { content: :erased, pen: Frozen.of(pen.as_eraser()) } }

pub fn Grid.cell(self, row: Place, column: Place) -> Cell {
  if @lines.get(row) is some(line) and line.cells.get(column) is some(cell) {
    cell
  } else {
    @untouched
  }
}

// Returns a row's cells, without its gap.
pub fn Grid.text_of(self, row: Int) -> [Cell] {
  line = @lines.get(row) else return []
  if line.gap is some(gap) and line.cells.get(gap) is some(cell) and cell.is_blank() {
    line.cells[..gap]
  } else {
    line.cells
  }
}

pub fn Grid.is_continued(self, row: Int) -> Bool { @lines.get(row)?.is_continued == true }

// Whether the row before this one goes on in it, even from the scrollback.
pub fn Grid.is_continuation(self, row: Place) -> Bool {
  if row == 0 { @scrollback.last()?.is_continued == true } else { @is_continued(row - 1) }
}

// Returns how many cells of text a row has, if it's continued.
pub fn Grid.wraps_after(self, row: Place) -> Size? {
  if @is_continued(row) { @text_of(row).size } else { none }
}

// Returns the last row of the line that this row is in.
pub fn Grid.end_of_line(self, row: Place) -> Place {
  var last = row
  while last < 0xffff and last + 1 < @lines.size and @is_continued(last) { last += 1 }
  last
}

pub fn Grid.continue_row(edit self, row: Place, columns: Place, has_gap: Bool) {
  @make_room(row, 0, columns)
  @lines[row].gap = if has_gap { Size.of(columns - 1) } else { none }
  @lines[row].is_continued = true
}

pub fn Grid.end_row(edit self, row: Int) {
  if edit @lines.get(row) is some(line) {
    line.is_continued = false
    line.gap = none
  }
}

// Ends a row that has been erased from edge to edge.
pub fn Grid.end_blank_row(edit self, row: Int) {
  @end_row(row)
  @limit_printed_width(row, 0)
}

// Notes that the terminal has printed something in a row, up to this column.
pub fn Grid.extend_printed_width(edit self, row: Place, end: Size) {
  if row >= @lines.size { @lines.grow_to(row + 1, Line {}) }
  @lines[row].printed_width = max(@lines[row].printed_width, end)
}

pub fn Grid.limit_printed_width(edit self, row: Int, end: Size) {
  if edit @lines.get(row) is some(line) { line.printed_width = min(line.printed_width, end) }
}

// Moves some rows that are about to go off the top into the scrollback. The caller has to erase
// or drop what's left in their place.
pub fn Grid.remember(edit self, rows: Span) {
  @lines.grow_to(rows.end, Line {})
  for row in rows.start..rows.end {
    // A row that comes before any of the editor's text may have a shell's on it.
    if @scrollback.is_empty() and @lines[row].text_size() == 0 { continue }
    if edit @clean_scrollback is some(clean) {
      if clean.size >= max_scrollback { _ = clean.pop_front() }
      clean.push_back(@lines[row])
    }

    spare = if @scrollback.size >= max_scrollback { @scrollback.pop_front() } else { none }
    @scrollback.push_back(replace(edit @lines[row], spare else Line {}))
  }
}

pub fn Grid.forget_scrollback(edit self) {
  @scrollback.clear()
  @clean_scrollback = none
}

// Goes back to the scrollback that has no part of a list in it.
pub fn Grid.restore_clean_scrollback(edit self) {
  if @clean_scrollback.take() is some(clean) { @scrollback = clean }
}

// Takes the rows that the terminal has, and keeps its own scrollback too if that reads differently.
pub fn Grid.take_rows(edit self, shown: Grid) {
  own = replace(edit @scrollback, shown.scrollback)
  is_same = own.map(line => line.visible_cells()) == @scrollback.map(line => line.visible_cells())
  @clean_scrollback = if is_same { none } else { own }
  @lines = shown.lines
}

// Whether the character at this column is an emoji that some terminals join to the one before it,
// or widen. Those count the columns after it differently.
pub fn Grid.is_joined_emoji(self, row: Place, column: Place) -> Bool {
  :character(character) = @cell(row, column).content else return false
  if character.char is '\u{1f3fb}'..='\u{1f3ff}' or character.accents.contains("\u{fe0f}") {
    return true
  }

  before = Place.of(column - 1) else return false
  @ends_in_joiner(row, @start_of_character(row, before))
}

pub fn Grid.ends_in_joiner(self, row: Place, column: Place) -> Bool {
  @cell(row, column).content is :character(character) and character.accents.ends_with("\u{200d}")
}

// Whether this column has the right half of a wide character, or the second letter of a flag. Some
// terminals make one character of a flag, so it has to be painted in one piece too.
pub fn Grid.is_second_half(self, row: Place, column: Place) -> Bool {
  if @cell(row, column).content is :right_half { return true }
  var is_second = false
  for at in reverse 0..=column {
    :character(character) = @cell(row, at).content else break
    if character.char is not '\u{1f1e6}'..='\u{1f1ff}' { break }
    is_second = at < column and not is_second
  }

  is_second
}

// Returns the column at which the character that covers this one starts.
pub fn Grid.start_of_character(self, row: Place, column: Place) -> Place {
  claim column - 1 <= result <= column

  if column > 0 and @cell(row, column).content is :right_half { column - 1 } else { column }
}

pub fn Grid.put(edit self, row: Place, column: Place, take character: Character, pen: Frozen<Pen>) {
  is_wide = character.is_wide
  end = column + if is_wide { 2 } else { 1 }
  @make_room(row, column, end)
  @lines[row].printed_width = max(@lines[row].printed_width, end)
  @lines[row].cells[column] = Cell { content: :character(character), pen }
  if is_wide {
    @lines[row].cells[column + 1] = Cell { content: :right_half, pen }
  }
}

pub fn Grid.add_accent(edit self, row: Place, column: Place, accent: Char) {
  start = @start_of_character(row, column)
  edit line = @lines.get(row) else return
  edit cell = line.cells.get(start) else return
  if edit cell.content is :character(character) and character.accents.size < max_accent_bytes {
    character.accents.push_char(accent)
  }
}

pub fn Grid.erase(edit self, rows: Span, columns: Span, blank: Cell) {
  for row in rows.start..rows.end {
    @make_room(row, columns.start, columns.end)
    edit line = @lines[row].cells
    for column in columns.start..columns.end { line[column] = blank }
  }
}

// Moves some of a row's cells to the right, or to the left if `distance` is negative.
pub fn Grid.shift(edit self, row: Place, columns: Span, distance: i32, blank: Cell) {
  count = min(Int(distance).abs(), columns.end - columns.start)
  @make_room(row, columns.start, columns.end)
  edit line = @lines[row].cells
  lost = if distance > 0 { columns.end - count } else { columns.start }
  cut(edit line, lost)
  cut(edit line, lost + count)
  line.remove_range(lost, lost + count)
  opened = if distance > 0 { columns.start } else { columns.end - count }
  line.replace_range(opened, opened, List.filled(count, blank))
}

// Moves the cells of a rectangle down, or up if `distance` is negative.
pub fn Grid.scroll(edit self, rows: Span, columns: Span, distance: i32, blank: Cell) {
  count = min(Int(distance).abs(), rows.end - rows.start)

  // The rows that come apart are no longer one line.
  @end_row(rows.start - 1)
  if distance > 0 {
    for row in reverse rows.start + count..rows.end { @swap_cells(row, row - count, columns) }
    @erase(Span { start: rows.start, end: rows.start + count }, columns, blank)
    for row in rows.start..rows.start + count { @end_blank_row(row) }
    @end_row(rows.end - 1)
  } else {
    for row in rows.start..rows.end - count { @swap_cells(row, row + count, columns) }
    @erase(Span { start: rows.end - count, end: rows.end }, columns, blank)
    for row in rows.end - count..rows.end { @end_blank_row(row) }
  }
}

// Drops rows from the top, or brings them back if `count` is negative. Any that weren't remembered
// come back empty.
pub fn Grid.drop_rows(edit self, count: i32) {
  if count < 0 {
    var returned = List<Line>()
    for _ in 0..-Int(count) { returned.push(@scrollback.pop_back() else Line {}) }
    returned.reverse()
    @lines.replace_range(0, 0, returned)
  } else {
    @lines.remove_range(0, min(Int(count), @lines.size))
  }
}

// Drops what's outside a screen of this size.
pub fn Grid.crop(edit self, columns: Place, rows: Place) {
  @lines.truncate(rows)
  for edit line in @lines {
    cut(edit line.cells, columns)
    line.cells.truncate(columns)
    line.printed_width = min(line.printed_width, columns)
  }
}

fn Grid.swap_cells(edit self, first: Place, second: Place, columns: Span) {
  @make_room(first, columns.start, columns.end)
  @make_room(second, columns.start, columns.end)
  if columns.start == 0
      and max(@lines[first].cells.size, @lines[second].cells.size) == columns.end {
    @lines.swap(first, second)  // the usual case, of whole lines
    return
  }

  for column in columns.start..columns.end {
    moved = @lines[first].cells[column]
    @lines[first].cells[column] = @lines[second].cells[column]
    @lines[second].cells[column] = moved
  }
}

// Makes sure that a row has these columns, and no wide character across either end of them.
fn Grid.make_room(edit self, row: Place, start: Size, end: Size) {
  claim row < @lines.size and end <= @lines[row].cells.size

  if row >= @lines.size { @lines.grow_to(row + 1, Line {}) }
  edit line = @lines[row].cells
  if end > line.size { line.grow_to(end, @untouched) }
  cut(edit line, start)
  cut(edit line, end)
}

// Turns a wide character that lies across this column's left edge into spaces, in the same pen.
fn cut(edit line: [Cell], column: Size) {
  if 0 < column < line.size and line[column].content is :right_half {
    space = Character { char: ' ', charset: ascii_charset, is_wide: false }
    blank = Cell { content: :character(space), pen: line[column].pen }
    line[column - 1] = blank
    line[column] = blank
  }
}
