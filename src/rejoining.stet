// What tmux does with its normal screen and its scrollback at a new width. It wraps each line
// again, but may cut one in two as it does. It finds the cursor's line by counting from the top, so
// each cut at or above the cursor puts that a line too high.
import ./grid { Cell, Grid, Line, Place }
import ./wrapping { Position }

// Returns the new rows, which begin with the scrollback's, and where the cursor is among them. That
// may be any way past the right edge.
pub fn rejoin(grid: Grid, rows: Place, cursor: Position, columns: Place) -> (List<Line>, Position) {
  require cursor.row <= 0xffff and cursor.column <= 0x10000

  var old_rows = grid.scrollback.map(row => row) + grid.lines
  old_rows.grow_to(grid.scrollback.size + rows, Line {})
  var new_rows = List<Line>(), text = List<Cell>()
  var previous_start: Size? = none  // where the line's row before this one starts in its text
  var line_number: Size = 0, cursor_line: Size = 0, cursor_offset: Size? = none
  for at, row in old_rows {
    start = text.size
    size = row.text_size()
    if at == grid.scrollback.size + cursor.row {
      cursor_line = line_number
      if cursor.column < size { cursor_offset = start + cursor.column }
    }

    text.extend(row.cells.first_items(size))
    text.grow_to(start + size, grid.untouched)
    if row.is_continued and at + 1 < old_rows.size {
      previous_start = start
      continue
    }

    var broken = wrapping.break_into_rows(text.take(), columns)
    if previous_start.take() is some(previous) {
      if size == 0 { add_empty_row(edit broken) }
      cut_before_last_row(edit broken, previous, start, columns)
    }

    // The blanks at the end keep their colors.
    if edit broken.last() is some(last) and row.cells.size > size {
      last.cells.extend(row.cells[size..])
    }

    new_rows.append(broken)
    line_number += 1
  }

  moved = locate(new_rows, cursor_line, cursor_offset)
  (new_rows, moved)
}

fn add_empty_row(edit broken: List<Line>) {
  if edit broken.last() is some(last) { last.is_continued = true }
  broken.push(Line {})
}

// A line's last old row starts at `last_start` in its text, and the one before at `previous_start`.
// tmux ends a new row that has had all of that one joined on to it, and then has room to spare but
// takes nothing of the last.
fn cut_before_last_row(
  edit broken: [Line],
  previous_start: Size,
  last_start: Size,
  columns: Place,
) {
  var start: Size = 0
  for edit row in broken {
    if start >= previous_start { return }
    if row.printed_width > last_start - start { return }
    start += row.printed_width
    if start == last_start and row.printed_width < columns {
      row.is_continued = false
      row.gap = none
    }
  }
}

// A cursor that came after its row's text has no offset, and goes to the end of the line.
fn locate(rows: [Line], line_number: Size, offset: Size?) -> Position {
  var lines_passed: Size = 0, left = offset
  for at, row in rows {
    if lines_passed < line_number {
      if not row.is_continued { lines_passed += 1 }
    } else if not row.is_continued or (left is some(column) and column < row.printed_width) {
      return Position { row: at, column: left else row.printed_width }
    } else if left is some(column) {
      left = column - row.printed_width
    }
  }

  Position { row: rows.size, column: 0 }
}
