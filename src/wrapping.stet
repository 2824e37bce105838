// What a terminal does with the text on its normal screen when its width changes.
import ./grid { Cell, Grid, Line, Place }

// Some terminals wrap their lines again, and count the blanks before the cursor as text. Others
// drop those blanks first. xterm doesn't wrap anything again, and cuts the rows off. tmux joins
// rows in a way of its own, which `rejoining` follows.
pub type Manner = rewraps | trims_and_rewraps | crops | rejoins

// The column after the last one is where a cursor waits to wrap.
pub data Position { row: Size, column: Size }

// Joins the rows that were continued, and breaks them at a new width. Returns the new rows, which
// may end in too many blanks, and where the cursor is if it stays with its text.
pub fn rewrap(
  grid: Grid,
  cursor: Position,
  columns: Place,
  keeps_blanks: Bool,
) -> (List<Line>, Position) {
  require cursor.column <= 0x10000

  row_size = grid.text_of(cursor.row).size
  is_after_text = cursor.column >= row_size
  column = if is_after_text and grid.is_continued(cursor.row) { row_size } else { cursor.column }
  var lines = List<Line>(), moved = cursor
  var text = List<Cell>(), cursor_offset: Size? = none
  for row in 0..=max(grid.lines.size, cursor.row) {
    if row == cursor.row { cursor_offset = text.size + column }
    var length = text.size
    text.extend(grid.text_of(row))
    if grid.is_continued(row) { continue }

    // The blanks at the end keep their colors, but get no row of their own.
    if text.find_last_where(cell => not cell.is_blank()) is some(last) {
      length = max(length, last + 1)
    }

    if keeps_blanks and cursor_offset is some(offset) { length = max(length, offset) }
    text.grow_to(length, grid.untouched)
    blanks = text.split_off(length)
    var broken = break_into_rows(text.take(), columns)
    if cursor_offset.take() is some(offset) {
      found = locate(broken, offset, is_after_text, columns)
      moved = Position { row: lines.size + found.row, column: found.column }
    }

    if edit broken.last() is some(last) { last.cells.append(blanks) }
    lines.append(broken)
  }

  (lines, moved)
}

pub fn break_into_rows(take text: List<Cell>, columns: Place) -> List<Line> {
  var lines = List<Line>(), cells = List<Cell>()
  for cell in take text {
    if not cells.is_empty()
        and cell.content is not :right_half
        and cells.size + cell.width() > columns {
      gap: Size? = if cells.size < columns { cells.size } else { none }
      lines.push(Line { printed_width: cells.size, cells: cells.take(), is_continued: true, gap })
    }

    cells.push(cell)
  }

  lines.push(Line { printed_width: cells.size, cells })
  lines
}

// A cursor that came after its row's text stays behind that text, and doesn't move on to the next.
fn locate(lines: [Line], offset: Size, is_after_text: Bool, columns: Place) -> Position {
  var row: Size = 0, column = offset
  for line in lines {
    size = line.cells.size
    if column == size and (is_after_text or not line.is_continued) {
      return Position { row, column }
    }

    if column < size { break }

    // Past the end of the text, it goes as far as the row has room.
    if not line.is_continued {
      return Position { row, column: min(column, max(columns - 1, size)) }
    }

    column -= size
    row += 1
  }

  Position { row, column }
}
