// The cells of a screen. A wide character takes two cells, and losing either leaves the other a
// space.
import ./pen { Pen }

// A terminal's size has 16 bits.
pub type Place = Int where 0 <= it <= 0xffff

// Some rows or columns, from `start` up to but not including `end`.
pub data Span { start: Place, end: Place } where start <= end

// `marks` are the characters of no width that followed. `charset` is the byte that names the
// character set, such as 0 for lines and corners.
pub data Character { char: Char, marks: Text = "", charset: u8, is_wide: Bool }

pub type Content = erased | character(Character) | right_half

pub data Cell { content: Content, pen: Frozen<Pen> }

pub const ascii_charset: u8 = 'B'

// Terminals keep only a few marks for a character, so there's no use in keeping more.
const max_mark_bytes = 64

// Lines and cells are added as they're needed, and those that are missing are `untouched`.
pub type Grid { lines: List<List<Cell>> = [], untouched: Cell }

pub fn Grid.new() -> Grid { Grid { untouched: erased_by(Pen.plain()) } }

pub fn erased_by(pen: Pen) -> Cell { Cell { content: :erased, pen: Frozen.of(pen.as_eraser()) } }

pub fn Grid.cell(self, row: Place, column: Place) -> Cell {
  if @lines.get(row) is some(line) and line.get(column) is some(cell) { cell } else { @untouched }
}

// Returns the column at which the character that covers this one starts.
pub fn Grid.start_of_character(self, row: Place, column: Place) -> Place {
  claim column - 1 <= result <= column

  if column > 0 and @cell(row, column).content is :right_half { column - 1 } else { column }
}

pub fn Grid.put(edit self, row: Place, column: Place, take character: Character, pen: Frozen<Pen>) {
  is_wide = character.is_wide
  @make_room(row, column, column + if is_wide { 2 } else { 1 })
  @lines[row][column] = Cell { content: :character(character), pen }
  if is_wide { @lines[row][column + 1] = Cell { content: :right_half, pen } }
}

pub fn Grid.add_mark(edit self, row: Place, column: Place, mark: Char) {
  start = @start_of_character(row, column)
  edit line = @lines.get(row) else return
  edit cell = line.get(start) else return
  if edit cell.content is :character(character) and character.marks.size < max_mark_bytes {
    character.marks.push_char(mark)
  }
}

pub fn Grid.erase(edit self, rows: Span, columns: Span, blank: Cell) {
  for row in rows.start..rows.end {
    @make_room(row, columns.start, columns.end)
    edit line = @lines[row]
    for column in columns.start..columns.end { line[column] = blank }
  }
}

// Moves some of a row's cells to the right, or to the left if `distance` is negative.
pub fn Grid.shift(edit self, row: Place, columns: Span, distance: i32, blank: Cell) {
  count = min(Int(distance).abs(), columns.end - columns.start)
  @make_room(row, columns.start, columns.end)
  edit line = @lines[row]
  lost = if distance > 0 { columns.end - count } else { columns.start }
  cut(edit line, lost)
  cut(edit line, lost + count)
  line.remove_range(lost, lost + count)
  opened = if distance > 0 { columns.start } else { columns.end - count }
  line.replace_range(opened, opened, List.filled(count, blank))
}

// Moves the cells of a rectangle down, or up if `distance` is negative.
pub fn Grid.scroll(edit self, rows: Span, columns: Span, distance: i32, blank: Cell) {
  count = min(Int(distance).abs(), rows.end - rows.start)
  if distance > 0 {
    for row in reverse rows.start + count..rows.end { @swap_cells(row, row - count, columns) }
    @erase(Span { start: rows.start, end: rows.start + count }, columns, blank)
  } else {
    for row in rows.start..rows.end - count { @swap_cells(row, row + count, columns) }
    @erase(Span { start: rows.end - count, end: rows.end }, columns, blank)
  }
}

// Drops what's outside a screen of this size.
pub fn Grid.crop(edit self, columns: Place, rows: Place) {
  @lines.truncate(rows)
  for edit line in @lines {
    cut(edit line, columns)
    line.truncate(columns)
  }
}

fn Grid.swap_cells(edit self, first: Place, second: Place, columns: Span) {
  @make_room(first, columns.start, columns.end)
  @make_room(second, columns.start, columns.end)
  if columns.start == 0 and max(@lines[first].size, @lines[second].size) == columns.end {
    @lines.swap(first, second)  // the usual case, of whole lines
    return
  }

  for column in columns.start..columns.end {
    moved = @lines[first][column]
    @lines[first][column] = @lines[second][column]
    @lines[second][column] = moved
  }
}

// Makes sure that a row has these columns, and no wide character across either end of them.
fn Grid.make_room(edit self, row: Place, start: Size, end: Size) {
  claim row < @lines.size and end <= @lines[row].size

  @lines.grow_to(row + 1, [])
  edit line = @lines[row]
  line.grow_to(end, @untouched)
  cut(edit line, start)
  cut(edit line, end)
}

// Turns a wide character that lies across this column's left edge into spaces, in the same pen.
fn cut(edit line: [Cell], column: Size) {
  if 0 < column < line.size and line[column].content is :right_half {
    space = Character { char: ' ', charset: ascii_charset, is_wide: false }
    blank = Cell { content: :character(space), pen: line[column].pen }
    line[column - 1] = blank
    line[column] = blank
  }
}
