// Draws the unfinished syllable and its list over the editor's screen, and paints those cells back.
// On the normal screen it stays on the cursor's row, except after a resize. It leaves alone the
// terminal's saved cursor, which is the editor's to use.
import ./grid { Cell, Place, Span }
import ./page { Page, cells_of }
import ./pen { Pen }
import ./screen { Screen }

// Every Korean letter and syllable is this wide.
const width = 2

// `page` is what the list shows, if it's open. The last patch is on the cursor's row.
pub data Preview { char: Char, page: Page?, patches: List<Patch> }

// What's drawn on one row. `covered` has its cells, and the rest of any wide character or flag in
// them.
pub data Patch { row: Place, column: Place, cells: List<Cell>, covered: Span }
  where covered.start <= column and column + cells.size <= covered.end

// Puts a preview at the cursor, or as near as it fits. Returns none if it can't be drawn safely.
pub fn Preview.place(screen: Screen, char: Char, page: Page?) -> Preview? {
  // It never passes the right edge, where it would wrap or scroll the screen.
  claim if result is some(preview) {
    every patch in preview.patches { patch.covered.end <= screen.columns }
  }

  // It ends on the cursor's row, and any other row is beside that one, on the alternate screen.
  claim if result is some(preview) {
    preview.patches.last()?.row == screen.cursor.row and every patch in preview.patches {
      patch.row == screen.cursor.row
        or (screen.is_alternate
          and patch.row
            == screen.cursor.row + if screen.cursor.row + 1 < screen.rows { 1 } else { -1 })
    }
  }

  if screen.has_narrow_margins() { return none }
  row = screen.cursor.row
  start = try Place.of(min(screen.cursor.column, screen.columns - width))
  pen = screen.grid.cell(row, start).pen.underlined()
  syllable = cells_of("{char}", width, pen, screen.mark_width)
  list = page.map(open => open.line(screen.columns, pen, screen.mark_width)) else []
  patches: List<Patch> = if page is not none and row_for_list(screen) is some(own_row) {
    [try Patch.place(screen, own_row, start, list), try Patch.place(screen, row, start, syllable)]
  } else {
    cells = if syllable.size + list.size <= screen.columns { syllable + list } else { list }
    [try Patch.place(screen, row, start, cells)]
  }

  Preview { char, page, patches }
}

// Returns none if the list has to share the cursor's row.
fn row_for_list(screen: Screen) -> Place? {
  if not screen.is_alternate { return none }
  row = screen.cursor.row
  if row + 1 < screen.rows { row + 1 } else { Place.of(row - 1) }
}

// Starts the cells at `start`, or further left to fit. Returns none if the row can't hold them.
fn Patch.place(screen: Screen, row: Place, start: Place, take cells: List<Cell>) -> Patch? {
  column = try Place.of(min(start, screen.columns - cells.size))
  after = column + cells.size
  is_split = after < screen.columns and screen.grid.is_second_half(row, after)
  covered = Span {
    start: if column > 0 and screen.grid.is_second_half(row, column) { column - 1 } else { column },
    end: if is_split { after + 1 } else { after },
  }

  Patch { row, column, cells, covered }
}

pub fn Preview.draw(self, screen: Screen) -> List<u8> {
  var brush = Brush(screen)
  for patch in @patches {
    first = patch.cells.first() else continue
    brush.move_to_row(patch.row, screen)
    brush.erase(patch.covered.start, patch.covered.end - patch.covered.start, first.pen)
    for at, cell in patch.cells { brush.paint(patch.column + at, cell) }
  }

  brush.move_to(screen.cursor.column)
  brush.finish(screen)
}

// The screen has to be the one that the preview was drawn on.
pub fn Preview.erase(self, screen: Screen) -> List<u8> {
  var brush = Brush(screen)
  for patch in @patches {
    brush.move_to_row(patch.row, screen)
    if @renews_row(screen) { brush.renew_row(screen) } else { brush.restore(patch.covered, screen) }
  }

  brush.return_to_cursor(screen)
  brush.finish(screen)
}

// On its alternate screen, tmux keeps what a narrower window hides, and shows it again in a wider
// one. Only erasing a whole row reaches that part of a list. `screen` has just been resized.
pub fn Preview.erase_hidden(self, screen: Screen) -> List<u8> {
  if @page is none or screen.dialect is not :tmux or not screen.is_alternate { return [] }
  cursor_row = @patches.last()?.row else return []
  var brush = Brush(screen)
  for patch in @patches {
    row = Place.of(screen.cursor.row + patch.row - cursor_row) else continue
    if row < screen.rows and patch.covered.end > screen.columns {
      brush.move_to_row(row, screen)
      brush.renew_row(screen)
    }
  }

  brush.move_to_row(screen.cursor.row, screen)
  brush.return_to_cursor(screen)
  brush.finish(screen)
}

// Whether `erase` erases the cursor's whole row, so that the list takes no room at the next resize.
pub fn Preview.renews_row(self, screen: Screen) -> Bool {
  row = screen.cursor.row
  @page is not none and not screen.grid.is_continued(row) and can_renew(screen, row)
}

// tmux counts the cells that a list has been in as text, until their whole row is erased. That
// can't be done if the row may have a shell's prompt, or couldn't be joined to the one before it
// again.
fn can_renew(screen: Screen, row: Place) -> Bool {
  screen.dialect is :tmux
    and not screen.is_alternate
    and (screen.cursor.column == 0 or screen.grid.cell(row, 0).content is not :erased)
    and (not screen.grid.is_continuation(row)
      or (row > 0 and wrap_point(screen, row - 1) is not none))
}

// Returns the bytes that turn `shown` into `wanted`, which differ only by a preview and what it
// pushed aside at a resize.
pub fn repaint(take shown: Screen, wanted: Screen) -> List<u8> {
  var brush = Brush(shown)

  // Deleting the rows that only the preview needed also ends the line where it should end.
  first_row = min(shown.cursor.row, wanted.cursor.row)
  (last_shown, last_wanted) =
    (shown.grid.end_of_line(first_row), wanted.grid.end_of_line(first_row))
  if last_shown > last_wanted {
    brush.delete_rows(last_wanted + 1, last_shown - last_wanted, shown)
    shown.apply_all(brush.bytes)
  }

  for row in 0..wanted.rows {
    // The list may have filled a cell that a wide character skips, which would become a blank.
    is_gap_filled = shown.grid.wraps_after(row) == wanted.columns
      and wanted.grid.wraps_after(row) == wanted.columns - 1
    if is_gap_filled and can_renew(wanted, row) and wrap_point(wanted, row) is not none {
      brush.move_to_row(row, wanted)
      brush.renew_row(wanted)
    } else if differing_columns(shown, wanted, row) is some(columns) {
      brush.move_to_row(row, wanted)
      brush.restore(columns, wanted)
    }

    if wanted.grid.wraps_after(row) != shown.grid.wraps_after(row) { brush.wrap_again(row, wanted) }
  }

  brush.move_to_row(wanted.cursor.row, wanted)
  brush.return_to_cursor(wanted)
  brush.finish(wanted)
}

// Returns whole characters that take in all the cells of a row that differ, if any do.
fn differing_columns(first: Screen, second: Screen, row: Place) -> Span? {
  var span: Span? = none
  for column in 0..first.columns {
    (one, other) = (first.grid.cell(row, column), second.grid.cell(row, column))
    if one == other { continue }
    start = min(span?.start else column, column)
    span = Span { start, end: min(column + max(one.width(), other.width()), first.columns) }
  }

  span
}

// Bytes for the terminal, and the state that they leave it in.
type Brush {
  bytes: List<u8>,
  row: Place,
  is_continued: Bool,  // whether that row's text goes on in the next
  is_continuation: Bool,  // whether the row before goes on in it
  column: Place?,  // none after printing in the last column, from where terminals move differently
  columns: Place,
  pen: Pen,
  charset: u8,
  is_shifted: Bool,
}

fn Brush.new(screen: Screen) -> Brush {
  cursor = screen.cursor
  Brush {
    bytes: if screen.inserts { copy "\u{1b}[4l".bytes } else { [] },
    row: cursor.row,
    is_continued: screen.grid.is_continued(cursor.row),
    is_continuation: screen.grid.is_continuation(cursor.row),
    column: if cursor.is_wrap_pending { none } else { cursor.column },
    columns: screen.columns,
    pen: cursor.pen.value,
    charset: cursor.charset(),
    is_shifted: cursor.is_shifted,
  }
}

// Puts the editor's pen and modes back.
fn Brush.finish(take self, screen: Screen) -> List<u8> {
  @use_pen(screen.cursor.pen)
  @use_charset(screen.cursor.charset())
  if screen.inserts { @bytes.extend("\u{1b}[4h") }
  @bytes
}

// Paints some cells of the brush's row as the screen has them.
fn Brush.restore(edit self, columns: Span, screen: Screen) {
  // What's there goes first and whole, since terminals differ in what they do with half of it.
  @erase(columns.start, columns.end - columns.start, screen.cursor.pen)

  // With wrapping off, tmux would put an accent in the last column on the character before.
  needs_wrapping = columns.end == screen.columns and not screen.wraps and screen.dialect is :tmux
  if needs_wrapping { @bytes.extend("\u{1b}[?7h") }
  for column in columns.start..columns.end { @paint(column, screen.grid.cell(@row, column)) }
  if needs_wrapping { @bytes.extend("\u{1b}[?7l") }
}

// Erases the brush's whole row, and paints it as the screen has it.
fn Brush.renew_row(edit self, screen: Screen) {
  row = @row
  @use_pen(Pen.plain())
  @bytes.extend("\r\u{1b}[2K")
  @column = 0
  if screen.grid.text_of(row).find_last_where(cell => cell != screen.grid.untouched) is some(last) {
    @restore(Span { start: 0, end: min(last + 1, screen.columns) }, screen)
  }

  if row > 0 { @wrap_again(row - 1, screen) }
}

// Only printing a character again can leave a wrap pending, or make it the one to be repeated. But
// printing part of a joined emoji again would break it.
fn Brush.return_to_cursor(edit self, screen: Screen) {
  cursor = screen.cursor
  if (cursor.is_wrap_pending or screen.just_printed is not none)
      and screen.column_before_cursor() is some(column)
      and (cursor.is_wrap_pending or not screen.grid.is_joined_emoji(cursor.row, column)) {
    // In tmux, only printing with wrapping on can take the cursor past the last column.
    needs_wrapping = cursor.is_wrap_pending and not screen.wraps and screen.dialect is :tmux
    if needs_wrapping { @bytes.extend("\u{1b}[?7h") }
    last = screen.grid.cell(cursor.row, column)
    if last.content is :character(_) {
      if column > 0 and screen.grid.is_second_half(cursor.row, column) {
        @paint(column - 1, screen.grid.cell(cursor.row, column - 1))
      }

      @paint(column, last)
    } else {
      // It has been erased since, so a space stands in for it, and is erased in the same way.
      @write(column, " ", 1, last.pen)
      @bytes.extend("\u{1b}[X")
    }

    if needs_wrapping { @bytes.extend("\u{1b}[?7l") }
  } else {
    @move_to(cursor.column)
  }
}

// Only printing across the right edge can tell the terminal where a row's text goes on in the next.
fn Brush.wrap_again(edit self, row: Place, screen: Screen) {
  start = wrap_point(screen, row) else return
  @move_to_row(row, screen)
  @paint(start, screen.grid.cell(row, start))
  @column = 0
  @paint(0, screen.grid.cell(row + 1, 0))
  @note_row(row + 1, screen)
}

// Returns the column of a row's last character, if printing it and the next would wrap as they did.
fn wrap_point(screen: Screen, row: Place) -> Place? {
  length = try screen.grid.wraps_after(row)
  if not screen.wraps or row + 1 >= screen.rows { return none }
  if row + 1 == screen.region.start or row + 1 == screen.region.end { return none }
  start = screen.grid.start_of_character(row, try Place.of(length - 1))
  (before, after) = (screen.grid.cell(row, start), screen.grid.cell(row + 1, 0))
  wraps = length + after.width() > screen.columns
    and before.content is :character(_)
    and after.content is :character(_)
  if wraps { start } else { none }
}

fn Brush.paint(edit self, column: Place, cell: Cell) {
  match cell.content {
    :erased => @erase(column, 1, cell.pen)
    :character(character) => {
      @use_charset(character.charset)
      @write(
        column,
        "{character.char}{character.accents}",
        if character.is_wide { 2 } else { 1 },
        cell.pen,
      )
    }
    :right_half => {}
  }
}

fn Brush.erase(edit self, column: Place, count: Place, pen: Pen) {
  // Erasing a row's last cell would end its line there, which would show at the next resize.
  if @is_continued and column + count >= @columns {
    return @write(column, " ".repeat(count), count, pen.background())
  }

  @move_to(column)
  @use_pen(pen)

  // In tmux, erasing a whole row at once would part it from the row before.
  if @is_continuation and count >= max(@columns, 2) {
    @bytes.extend("\u{1b}[X")
    @move_to(1)
    @bytes.extend("\u{1b}[{count - 1}X")
  } else {
    @bytes.extend("\u{1b}[{count}X")
  }
}

fn Brush.write(edit self, column: Place, text: Str, text_width: Place, pen: Pen) {
  @move_to(column)
  @use_pen(pen)
  @bytes.extend(text)
  @column = if column + text_width < @columns { column + text_width } else { none }
}

// Moves are relative where they can be. So the cursor comes back to its place even if the terminal
// counts columns differently, as it may after an emoji.
fn Brush.move_to(edit self, column: Place) {
  match @column {
    none => @bytes.extend("\u{1b}[{column + 1}G")
    some(from) if from < column => @bytes.extend("\u{1b}[{column - from}C")
    some(from) if from > column => @bytes.extend("\u{1b}[{from - column}D")
    some(_) => {}
  }

  @column = column
}

fn Brush.move_to_row(edit self, row: Place, screen: Screen) {
  if row != @row and screen.is_alternate {
    @jump_to_row(row, screen)
  } else if row < @row {
    @bytes.extend("\u{1b}[{@row - row}A")
  } else if row > @row {
    @bytes.extend("\u{1b}[{row - @row}B")
  }

  @note_row(row, screen)
}

fn Brush.note_row(edit self, row: Place, screen: Screen) {
  @row = row
  @is_continued = screen.grid.is_continued(row)
  @is_continuation = screen.grid.is_continuation(row)
}

// The list may be just outside the scrolling region, where a relative move can't reach. Nor can any
// while rows count from that region, so that's turned off until the brush is back.
fn Brush.jump_to_row(edit self, row: Place, screen: Screen) {
  var top = 0
  if screen.cursor.counts_from_region {
    is_back = row == screen.cursor.row
    @bytes.extend(if is_back { "\u{1b}[?6h" } else { "\u{1b}[?6l" })
    if is_back { top = min(screen.region.start, row) }
  }

  @bytes.extend("\u{1b}[{row - top + 1}H")
  @column = 0
}

fn Brush.delete_rows(edit self, row: Place, count: Place, screen: Screen) {
  @move_to_row(row, screen)
  @use_pen(Pen.plain())
  @bytes.extend("\u{1b}[{count}M")
  @column = none
}

fn Brush.use_pen(edit self, pen: Pen) {
  @bytes.append(@pen.change_to(pen))
  @pen = pen
}

fn Brush.use_charset(edit self, charset: u8) {
  if charset == @charset { return }
  @bytes.extend(if @is_shifted { "\u{1b})" } else { "\u{1b}(" })
  @bytes.push(charset)
  @charset = charset
}
