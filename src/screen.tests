import ./drawing { Stroke, columns, output_of, pane_after, rows }
import ./lexer { Lexer }

// ^ stands for Escape.
fn Screen.feed(edit self, output: Str) {
  var lexer = Lexer()
  for byte in output.replace("^", "\u{1b}").bytes {
    if lexer.push(byte) is some(token) { @apply(token) }
  }
}

fn screen_after(output: Str) -> Screen {
  var screen = Screen(columns, rows)
  screen.feed(output)
  screen
}

fn appearance(character: Character) -> Char {
  if character.charset != '0' or character.char is not 'a'..='x' { return character.char }
  "▒␉␌␍␊°±␤␋┘┐┌└┼⎺⎻─⎼⎽├┤┴┬│".char_list()[Int(character.char) - Int('a')]
}

// Returns the rows with slashes between them.
fn Screen.text(self) -> Text {
  List
    .filled_by(
      @rows,
      row => copy List
        .filled_by(@columns, column => match @grid.cell(row, column).content {
          :erased => " "
          :character(character) => "{appearance(character)}{character.marks}"
          :right_half => ""
        })
        .join("")
        .trim_end(),
    )
    .join("/")
}

expect screen_after("ab\r\n한글날짜").text() == "ab/한글날/짜/"
expect screen_after("1234567^[K8").text() == "1234567/8//"
expect screen_after("1\r\n2\r\n3\r\n4^[2;3r^[3H\n").text() == "1/3//4"
expect screen_after("main^[?1049h^[Hother^[?1049l!").text() == "main!///"
expect screen_after("^[4h^[2;3r^[!pab\rc^[4H\n").text() == "///"
expect screen_after("^[3g^[3G^H\r\ta\tb").text() == "  a   b///"

test "margins limit what scrolls, as beside a split window" {
  var screen = screen_after("aa|11\r\nbb|22\r\ncc|33^[?69h^[4;7s")
  expect screen.has_narrow_margins()
  screen.feed("^[1;4H^[M^[?69l")
  expect not screen.has_narrow_margins()
  expect screen.text() == "aa|22/bb|33/cc|/"
}

test "a smaller screen keeps the cursor's row" {
  var screen = screen_after("1\r\n2\r\n3\r\n4한글")
  screen.resize(4, 2)
  expect screen.text() == "3/4한"
  expect (screen.cursor.column, screen.cursor.row) == (3, 1)
}

test "the text and the cursor are those of another terminal" (strokes: List<Stroke>) {
  output = output_of(strokes) + "\u{1b}[?25h"
  frame = pane_after(output).frame(0)
  screen = screen_after(output)
  expect screen.text()
    == frame.runs().map(line => copy line.map(run => run.text).join("").trim_end()).join("/")
  expect frame.cursor == (screen.cursor.column, screen.cursor.row)
}
