import extra/tui
import ./drawing { Height, Stroke, Width, columns, is_past_gap, output_of, pane_after, rows }

// ^ stands for Escape.
fn Screen.feed(edit self, output: Str) { @apply_all(output.replace("^", "\u{1b}")) }

fn screen_after(output: Str) -> Screen {
  var screen = Screen(columns, rows)
  screen.feed(output)
  screen
}

fn appearance(character: Character) -> Char {
  if character.charset != '0' or character.char is not 'a'..='x' { return character.char }
  "▒␉␌␍␊°±␤␋┘┐┌└┼⎺⎻─⎼⎽├┤┴┬│".char_list()[Int(character.char) - Int('a')]
}

// Returns the rows with slashes between them.
fn Screen.text(self) -> Text {
  List
    .filled_by(
      @rows,
      row => copy List
        .filled_by(@columns, column => match @grid.cell(row, column).content {
          :erased => " "
          :character(character) => "{appearance(character)}{character.accents}"
          :right_half => ""
        })
        .join("")
        .trim_end(),
    )
    .join("/")
}

expect screen_after("ab\r\n한글날짜").text() == "ab/한글날/짜/"
expect screen_after("1234567^[K8").text() == "1234567/8//"
expect screen_after("1\r\n2\r\n3\r\n4^[2;3r^[3H\n").text() == "1/3//4"
expect screen_after("main^[?1049h^[Hother^[?1049l!").text() == "main!///"
expect screen_after("^[4h^[2;3r^[!pab\rc^[4H\n").text() == "///"
expect screen_after("1234567^[I8").text() == "1234568///"
expect screen_after("^[3g^[3G^H\r\ta\tb").text() == "  a   b///"

// xterm has these modes, and the terminal in the generated tests lacks some of them.
expect screen_after("a^[?1048hbc^[?1048ld").text() == "adc///"
expect screen_after("a^[?47hb^[?47lc^[?47h").text() == " b///"
expect screen_after("a^[?1047hb^[?1047lc").text() == "a c///"
expect screen_after("a^[?1047hb^[?1047l^[?1047h").text() == "///"

test "margins limit what scrolls, as beside a split window" {
  var screen = screen_after("aa|11\r\nbb|22\r\ncc|33^[?69h^[4;7s")
  expect screen.has_narrow_margins()
  screen.feed("^[1;4H^[M^[?69l")
  expect not screen.has_narrow_margins()
  expect screen.text() == "aa|22/bb|33/cc|/"
}

fn Screen.resize(edit self, width: Dimension, height: Dimension, manner: Manner) {
  @set_columns(width, manner)
  @set_rows(height, @excess_rows(height))
}

test "a smaller screen keeps the cursor's row" {
  var screen = screen_after("1\r\n2\r\n3\r\n4한글")
  screen.resize(4, 2, :crops)
  expect screen.text() == "3/4한"
  expect (screen.cursor.column, screen.cursor.row) == (3, 1)
}

// Returns the rows after a resize, once a bar has been printed at the cursor.
fn resized(output: Str, width: Dimension, manner: Manner = :rewraps) -> Text {
  var screen = screen_after(output)
  screen.resize(width, rows, manner)
  screen.feed("|")
  screen.text()
}

test "lines are wrapped again, and the cursor stays with its text" {
  expect resized("123456\r\nab", 4) == "1234/56/ab|/"
  expect resized("123456789^[A", 20) == "12|456789///"
  expect resized("1234", 4) == "1234/|//"
  expect resized("1234567", 9) == "1234567|///"
  expect resized("한글날짜", 20) == "한글날짜|///"
  expect resized("한글날 짜", 20) == "한글날 짜|///"
  expect resized("1한글", 4) == "1한/글|//"
  expect resized("1\r\n2\r\n3\r\n123456", 4) == "2/3/1234/56|"
}

test "a line ends where it was erased or cut, and its gap is no part of it" {
  expect resized("123456789^[A^[6G^[K^[B\r", 20) == "12345/|9//"
  expect resized("123456789\r^[J", 20) == "1234567/|//"
  expect resized("123456789^[L", 20) == "1234567/|/89/"
  expect resized("123456한\rab", 20) == "123456ab|///"
  expect resized("123456한^[1;7H", 6) == "123456/|//"
  expect resized("^[1;2r^[4;7Hab", 20) == "///b|    a"
}

test "terminals differ over the blanks before the cursor" {
  expect resized("123  ", 4, :rewraps) == "123/ |//"
  expect resized("123  ", 4, :trims_and_rewraps) == "123|///"
}

test "tmux ends a line where its last row won't join, and the cursor stays before that" {
  expect resized("1234567890123한글", 14, :rewraps) == "1234567890123/한글|//"
  expect resized("1234567890123한글", 14, :rejoins) == "1234567890123|/한글//"
  expect resized("1234567890123한글\r\nab", 14, :rejoins) == "1234567890123/한글|/ab/"

  // It doesn't if that row joins, if it isn't the last, or if no other row has joined.
  expect resized("1234567890123한글", 15, :rejoins) == "1234567890123한/글|//"
  expect resized("1234567890123한글날짜", 14, :rejoins) == "1234567890123/한글날짜|//"
  expect resized("1234567한", 8, :rejoins) == "1234567/한|//"
}

test "tmux counts a cell as text until its whole row is erased" {
  expect resized("123456^[3G^[K^[7G", 9, :rejoins) == "12    |///"
  expect resized("123456^[2K", 9, :rejoins) == "|///"
}

test "tmux's rows come back from the scrollback, unless that has been erased" {
  is_erased = each(true, false)
  var screen = Screen(columns, rows, :tmux)
  screen.feed("1\r\n2\r\n3\r\n4\r\n5\r\n6{if is_erased { "^[3J" } else { "" }}")
  screen.set_rows(5, -1)
  expect screen.text() == if is_erased { "/3/4/5/6" } else { "2/3/4/5/6" }
}

test "only the normal screen is wrapped again" {
  var screen = screen_after("123456^[?1049h^[Habcdef")
  screen.resize(4, rows, :rewraps)
  expect screen.text() == "abcd///"
  screen.feed("^[?1049l|")
  expect screen.text() == "1234/56|//"
}

test "the text and the cursor are those of another terminal" (strokes: List<Stroke>) {
  output = output_of(strokes) + "\u{1b}[?25h"
  expect_same(screen_after(output), pane_after(output))
}

test "after a resize, the text and the cursor are those of another terminal" (
  strokes: List<Stroke>,
  width: Width,
  height: Height,
) {
  if (width, height) == (columns, rows) { return }
  output = output_of(strokes) + "\u{1b}[?25h"
  var screen = screen_after(output), pane = pane_after(output)
  if is_past_gap(screen) { return }
  pane.resize(width, height)

  // Each terminal has its own way to choose the rows that scroll off.
  (_, row) = pane.frame(0).cursor else panic("the cursor is shown")
  screen.set_columns(width, :trims_and_rewraps)
  screen.set_rows(height, i32(screen.cursor.row - row))
  expect_same(screen, pane)

  // This shows whether a wrap is pending.
  screen.feed("x")
  _ = pane.push("x")
  expect_same(screen, pane)
}

fn expect_same(screen: Screen, pane: tui.Pane) {
  frame = pane.frame(0)
  expect screen.text()
    == frame.runs().map(line => copy line.map(run => run.text).join("").trim_end()).join("/")
  expect frame.cursor == (screen.cursor.column, screen.cursor.row)
}
