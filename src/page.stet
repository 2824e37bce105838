// One page of the list, and how it reads on the screen.
import unicode
import ./grid { Cell, Character, Place, ascii_charset }
import ./pen { Pen }
import ./widths { MarkWidth }

// `meaning` is the current entry's. This is page `number` of `count`.
pub data Page { texts: List<Text>, current: Size, meaning: Text, number: Int, count: Int }
  where current < texts.size

// Returns as much of the list's line as fits in a window of this width.
pub fn Page.line(self, columns: Place, pen: Pen, mark_width: MarkWidth) -> List<Cell> {
  claim result.size <= columns

  parts = @parts()
  var line = cells_of(parts[@current], columns, pen.with_reverse(true), mark_width)
  if line.size > columns {
    is_cut_in_half = columns > 0 and line[columns].content is :right_half
    line.truncate(if is_cut_in_half { columns - 1 } else { columns })
    return line
  }

  plain = pen.with_reverse(false)
  for part in reverse parts[..@current] {
    cells = cells_of("{part} ", columns, plain, mark_width)
    if line.size + cells.size > columns { return line }
    line = cells + line
  }

  for part in parts[@current + 1..] {
    cells = cells_of(" {part}", columns, plain, mark_width)
    if line.size + cells.size > columns { return line }
    line.append(cells)
  }

  line
}

fn Page.parts(self) -> List<Text> {
  claim result.size >= @texts.size

  var parts = List.filled_by(@texts.size, at => "{at + 1}{@texts[at]}")
  if @count > 1 { parts.push("{@number}/{@count}") }
  if not @meaning.is_empty() { parts.push(@meaning) }
  parts
}

// Returns the cells that a text takes, but stops once it has more than `enough`. Terminals differ
// over what joiners and other invisible characters do to a width, so it leaves those out.
pub fn cells_of(text: Str, enough: Place, take pen: Pen, mark_width: MarkWidth) -> List<Cell> {
  shared_pen = Frozen.of(pen)
  var cells = List<Cell>()
  for char in text.chars {
    if cells.size > enough { break }
    if char.is_unsafe_to_print() or unicode.is_default_ignorable(char) { continue }
    width = widths.cell_count(char, mark_width)
    if width > 0 {
      character = Character { char, charset: ascii_charset, is_wide: width == 2 }
      cells.push(Cell { content: :character(character), pen: shared_pen })
      if width == 2 { cells.push(Cell { content: :right_half, pen: shared_pen }) }
    } else if edit cells.last_where(cell => cell.content is :character(_)) is some(last) {
      if edit last.content is :character(character) { character.accents.push_char(char) }
    }
  }

  cells
}
