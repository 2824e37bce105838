import unicode

fn grid_of(lines: [Str]) -> Grid {
  var grid = Grid()
  for row, line in lines {
    var column = 0
    for char in line.chars {
      put(edit grid, row, column, char)
      column += unicode.char_width(char)
    }
  }

  grid
}

fn put(edit grid: Grid, row: Place, column: Place, char: Char) {
  character = Character { char, charset: 'B', is_wide: unicode.char_width(char) == 2 }
  grid.put(row, column, character, Frozen.of(Pen.plain()))
}

// Shows the first six columns of some rows, with a dot for an erased cell.
fn shown(grid: Grid, rows: Place = 1) -> Text {
  List
    .filled_by(
      rows,
      row => List
        .filled_by(6, column => match grid.cell(row, column).content {
          :erased => "."
          :character(character) => "{character.char}{character.accents}"
          :right_half => ""
        })
        .join(""),
    )
    .join("/")
}

fn span(start: Place, end: Place) -> Span { Span { start, end } }

fn blank() -> Cell { erased_by(Pen.plain()) }

test "covering half of a wide character leaves a space" {
  var grid = grid_of(["한글날"])
  put(edit grid, 0, 1, '말')
  expect shown(grid) == " 말 날"
  grid.erase(span(0, 1), span(5, 6), blank())
  expect shown(grid) == " 말  ."
}

test "cells shift within their columns" {
  var grid = grid_of(["ab한cd"])
  grid.shift(0, span(1, 6), 1, blank())
  expect shown(grid) == "a.b한c"
  grid.shift(0, span(0, 5), -2, blank())
  expect shown(grid) == "b한..c"
  grid.shift(0, span(0, 3), 1, blank())
  expect shown(grid) == ".b ..c"
  grid.shift(0, span(1, 6), 999, blank())
  expect shown(grid) == "......"
}

test "a rectangle scrolls" {
  var grid = grid_of(["abcdef", "ghijkl", "mnopqr"])
  grid.scroll(span(0, 3), span(2, 4), -1, blank())
  expect shown(grid, 3) == "abijef/ghopkl/mn..qr"
  grid.scroll(span(1, 3), span(0, 6), 1, blank())
  expect shown(grid, 3) == "abijef/....../ghopkl"
  grid.scroll(span(0, 2), span(0, 6), -999, blank())
  expect shown(grid, 3) == "....../....../ghopkl"
}

test "an accent joins the character that covers its cell" {
  var grid = grid_of(["e한"])
  grid.add_accent(0, 0, '\u{301}')
  grid.add_accent(0, 2, '\u{307}')
  expect shown(grid) == "e\u{301}한\u{307}..."
}

test "cropping leaves no half of a character" {
  var grid = grid_of(["a한글", "b"])
  grid.crop(4, 1)
  expect shown(grid, 2) == "a한 ../......"
}
