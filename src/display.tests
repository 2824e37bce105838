import extra/tui
import ./drawing { Height, Stroke, Width, columns, is_past_gap, output_of, pane_after, rows }

test "bracketed paste stays on, and the editor's wish is remembered" {
  var display = Display(columns, rows)
  expect not display.wants_markers
  expect display.update("\u{1b}[?1;2004hone", none) == "\u{1b}[?1;2004hone".bytes
  expect display.wants_markers

  off = each("\u{1b}[?2004l", "\u{1b}[?2004;1l", "\u{1b}c")
  expect display.update(off[..1], none) + display.update("{off[1..]}two", none)
    == "{off}\u{1b}[?2004htwo".bytes

  expect not display.wants_markers
}

fn marks_pastes(take pane: tui.Pane) -> Bool { pane.push("\u{1b}[?2004$p") == "\u{1b}[?2004;1$y" }

test "bracketed paste stays on after a soft reset" {
  var display = Display(columns, rows)
  expect marks_pastes(pane_after(display.enter() + display.update("\u{1b}[!p", none)))
}

test "no sequence of the editor's stops a terminal from marking pastes" {
  start = each("", "#", "[", "[!", "[?", "[2004", "[?2004", "[?1;2004", "[>", "[61\"")
  var display = Display(columns, rows)
  for final in u8('0')..='~' {
    output = "\u{1b}{start}{Char(final)}\u{18}"
    expect marks_pastes(pane_after(display.enter() + display.update(output, none)))
  }
}

// In these tests, ^ stands for Escape.
fn Display.show(edit self, output: Str, unfinished: Char?) -> Text {
  @update(output.replace("^", "\u{1b}"), unfinished).utf8_lossy().replace("\u{1b}", "^")
}

fn first_row_with_preview(output: Str) -> Text {
  var display = Display(columns, rows)
  pane = pane_after(display.update(output.replace("^", "\u{1b}"), '한'))
  copy pane.frame(0).text().cut('\n').0.trim_end()
}

test "the preview is at the cursor, or as near as it fits" {
  expect first_row_with_preview("ab") == "ab한"
  expect first_row_with_preview("abcde^[2G") == "a한de"
  expect first_row_with_preview("a글날\r") == "한 날"
  expect first_row_with_preview("abcde^[2G^[4h") == "a한de"
  expect first_row_with_preview("abcdef") == "abcde한"
  expect first_row_with_preview("abcdefg") == "abcde한"
}

test "the preview is underlined, and what it covered comes back in the editor's own words" {
  var display = Display(columns, rows)
  _ = display.show("^[4:3;58:5:9;31mab^[m\r", none)
  expect display.show("", '한') == "^[0m^[4m^[31m^[2X한^[2D^[0m"
  expect display.show("", '한') == ""
  expect display.show("", none) == "^[2X^[0m^[4:3m^[31m^[58:5:9mab^[2D^[0m"
}

test "the preview waits for the end of a sequence or a character" {
  var display = Display(columns, rows)
  expect display.show("^[3", '한') == "^[3"
  expect display.update(['1', 'm', 0xea], '한') == ['1', 'm', 0xea]
  expect display.update([0xb8, 0x80], '한').contains("한")
}

test "bytes that aren't UTF-8 don't come back as control codes" {
  var display = Display(columns, rows)
  _ = display.update(['a', 0xe0, 0x80, 0x9b, 'c', '\r'], '한')
  expect display.show("", none) == "^[2Xac^[2D"
}

test "there's no preview where it would wrap" {
  var narrow = Display(1, 1)
  expect narrow.show("", '한') == ""
  var split = Display(columns, rows)
  expect split.show("^[?69h^[1;3s", '한') == "^[?69h^[1;3s"
}

test "a resize or the relay's end takes the preview away" {
  output = "\u{1b}[?1049habcdef"
  var display = Display(columns, rows)
  var pane = pane_after(display.update(output, '한')), alone = pane_after(output)
  if each(true, false) {
    pane.resize(20, 3)
    alone.resize(20, 3)
    _ = pane.push(display.resize(20, 3, none))
  } else {
    _ = pane.push(display.leave())
  }

  expect appearance(pane) == appearance(alone)
}

fn appearance(pane: tui.Pane) -> (List<List<tui.Run>>, (Int, Int)?) {
  frame = pane.frame(0)
  (frame.runs(), frame.cursor)
}

// The editor's output is read in pieces of these sizes, and a syllable may come or go after each.
type ReadSize = Int where 1 <= it <= 12

test "the preview leaves nothing behind" (strokes: List<Stroke>, reads: List<(ReadSize, Bool)>) {
  // The ending shows the pen, the modes and the saved cursor that the preview has left.
  output = output_of(strokes) + "xy\u{1b}8z\u{1b}[?25h"
  var display = Display(columns, rows), pane = pane_after(""), alone = pane_after("")
  var at = 0, turn = 0
  while at < output.size {
    (size, is_unfinished) = if reads.is_empty() { (1, true) } else { reads[turn % reads.size] }
    end = min(at + size, output.size)
    _ = alone.push(output.bytes[at..end])
    _ = pane.push(display.update(output.bytes[at..end], '하'))
    _ = pane.push(display.update([], if is_unfinished { '한' } else { none }))
    if not is_unfinished { expect appearance(pane) == appearance(alone) }

    at = end
    turn += 1
  }

  _ = pane.push(display.update([], none))
  expect appearance(pane) == appearance(alone)
}

// This terminal has no wide marks, so it's shown a syllable in the place of each.
test "the preview leaves nothing behind among wide marks" (strokes: List<Stroke>) {
  var display = Display(columns, rows, mark_width: :wide)
  var pane = pane_after("")
  var alone = pane_after("")
  for stroke in strokes {
    output = output_of([stroke])
    shown =
      display.update(output.replace("글", "…").replace("안", "“"), '한') + display.update([], none)
    _ = alone.push(output)
    _ = pane.push(shown.replace("…", "글").replace("“", "안"))
    expect appearance(pane) == appearance(alone)
  }
}

test "the relay's setup and questions never cut into the editor's output" (strokes: List<Stroke>) {
  output = output_of(strokes) + "\u{1b}[?25h"
  var display = Display(columns, rows), pane = pane_after("")
  for at in 0..output.size {
    _ = pane.push(display.update(output.bytes[at..at + 1], none))
    _ = pane.push(display.enter() + display.resize(columns, rows, none))
    if display.should_ask(columns + 1, rows) { _ = pane.push("\u{1b}[6n") }
  }

  expect appearance(pane) == appearance(pane_after(output))
}

test "with no syllable, the editor's output passes unchanged" (output: List<u8>) {
  var display = Display(columns, rows)
  expect display.update(output, none).replace(mark_pastes, "") == output.replace(mark_pastes, "")
}

// Resizes the terminal, and has the display follow it.
fn Display.resize_pane(edit self, edit pane: tui.Pane, width: Dimension, height: Dimension) {
  pane.resize(width, height)
  (row, some(column)) = pane.push("\u{1b}[6n").trim_chars(ascii_set("\u{1b}[R")).cut(';')
    else panic("the terminal says where its cursor is")
  reported = Position { row: (row.to_int() else 0) - 1, column: (column.to_int() else 0) - 1 }
  _ = pane.push(@resize(width, height, reported))
}

type Count = Int where 0 <= it <= 8

test "the preview leaves nothing behind, wherever a shell has left the cursor" (
  row: Count,
  column: Count,
  strokes: List<Stroke>,
) {
  var display = Display(columns, rows)
  if each(true, false) { _ = display.update("earlier\r\n", none) + display.leave() }
  var pane = pane_after("\u{1b}[{row};{column}H"), alone = copy pane
  _ = pane.push(display.enter())
  if display.should_ask(columns, rows) { display.resize_pane(edit pane, columns, rows) }
  for stroke in strokes {
    _ = alone.push(output_of([stroke]))
    _ = pane.push(display.update(output_of([stroke]), '한') + display.update([], none))
    expect appearance(pane) == appearance(alone)
  }
}

test "the preview leaves nothing behind after a resize" (
  before: List<Stroke>,
  width: Width,
  after: List<Stroke>,
) {
  var display = Display(columns, rows), pane = pane_after(""), alone = pane_after("")

  // A preview at the cursor hides what the terminal would have done with the blanks before it.
  display.manner = :trims_and_rewraps
  output = output_of(before) + "\u{1b}[?25h"
  _ = alone.push(output)
  _ = pane.push(display.update(output, '한'))
  if is_past_gap(display.screen) { return }
  alone.resize(width, 20)
  display.resize_pane(edit pane, width, 20)
  expect appearance(pane) == appearance(alone)

  // Each terminal moves a saved cursor in its own way, so no editor can go back to one.
  for stroke in [Stroke.fixed(:save)] + after {
    _ = pane.push(display.update([], '한'))
    _ = alone.push(output_of([stroke]))
    _ = pane.push(display.update(output_of([stroke]), none))
    expect appearance(pane) == appearance(alone)
  }
}

// Shows the preview, resizes both terminals, and then types on with another preview.
fn expect_no_trace(take display: Display, take pane: tui.Pane, output: Str, widths: [Dimension]) {
  var alone = copy pane
  _ = alone.push(output)
  _ = pane.push(display.update(output, '한'))
  for width in widths {
    alone.resize(width, 20)
    display.resize_pane(edit pane, width, 20)
    expect appearance(pane) == appearance(alone)
    _ = alone.push("x")
    _ = pane.push(display.update([], '하') + display.update("x", '한'))
  }

  _ = pane.push(display.update([], none))
  expect appearance(pane) == appearance(alone)
}

// Returns some rows of text, with the cursor at each place in them.
fn each_place_in_text() -> Text {
  text = each("0123456789abcdef", "가나1다라마바2사")
  if each(true, false) {
    return Text.from_chars(text.char_list().first_items(each(0..=16)))
  }

  "{text}\r\nend\u{1b}[{each(1..=2)};{each(1..=7)}H"
}

test "the preview is taken away wherever a new width has put it" {
  expect_no_trace(Display(columns, rows), pane_after(""), each_place_in_text(), [
    each(3, 4, 5, 9),
    16,
  ])
}

test "the preview leaves nothing over a gap whose wide character has since been replaced" {
  expect_no_trace(Display(columns, rows), pane_after(""), "abcdef한\rxy\u{1b}[1;6H", [columns])
}

test "a resize takes the preview away on a terminal that cuts its rows off" {
  // This terminal does that on its alternate screen, and the display isn't told that it's there.
  var display = Display(columns, rows), pane = pane_after("\u{1b}[?1049h")
  expect_no_trace(display, pane, "abcdef\r\n{each("abcde", "a가나", "abcdefg")}", [4, 3, 9])
}

test "a resize takes the preview away on the alternate screen" {
  output = "\u{1b}[?1049h{each_place_in_text()}"
  expect_no_trace(Display(columns, rows), pane_after(""), output, [each(3, 4, 5, 9), 16])
}

test "a row that only the preview needed isn't left as part of its line" {
  var display = Display(columns, rows), pane = pane_after(display.update("abc", '한'))
  display.resize_pane(edit pane, 4, rows)
  _ = pane.push(display.update("\r\nde", none))
  display.resize_pane(edit pane, 9, rows)
  expect pane.frame(0).text() == "abc\nde\n\n"
}

test "a preview that's pushed off the last row leaves the screen scrolled" {
  var display = Display(columns, rows)
  var pane = pane_after(display.update("1\r\n2\r\n3\r\nabc", '한'))
  display.resize_pane(edit pane, 4, rows)
  _ = pane.push(display.update("d", none))
  expect pane.frame(0).text() == "2\n3\nabcd\n"
}

test "a row that the preview pushed off the top is painted again, if the cursor belongs there" {
  var display = Display(columns, rows)
  _ = display.update("abc", '한')

  // tmux makes room for a new row by scrolling, even if the screen is nearly empty.
  var pane = tui.Pane.new(4, rows, 0)
  _ = pane.push("한\r")
  _ = pane.push(display.resize(4, rows, Position { row: 0, column: 0 }) + display.update("d", none))
  expect pane.frame(0).text() == "abcd\n\n\n"
}

test "the terminal's answer corrects a copy that lacks the start of the line" {
  expect_no_trace(Display(columns, rows), pane_after("$ "), "abcd", [each(4, 5, 9)])
}

test "the terminal's answer corrects a line whose start has scrolled off" {
  var display = Display(columns, 1), pane = tui.Pane.new(columns, 1, 9)
  _ = pane.push(display.update("0123456789abcd", '한'))
  display.resize_pane(edit pane, 16, 1)
  _ = pane.push(display.update("e", none))
  expect pane.frame(0).text() == "0123456789abcde"
}

test "a terminal that doesn't say where its cursor is counts as wrapping its lines again" {
  var display = Display(40, 4), pane = tui.Pane.new(40, 4, 0)
  _ = pane.push(display.update("1234567890".repeat(3), '한'))
  pane.resize(20, 4)
  _ = pane.push(display.resize(20, 4, none) + display.update([], '하') + display.update([], none))
  expect pane.frame(0).text() == "12345678901234567890\n1234567890\n\n"
}

// Terminals differ over how wide these are, so the copy may have them in the wrong columns.
test "the preview leaves a joined emoji whole when it comes after one" {
  emoji = each("👍\u{1f3fd}", "👩\u{200d}💻", "❤\u{fe0f}", "1\u{fe0f}\u{20e3}")
  var display = Display(20, rows), pane = tui.Pane.new(20, rows, 0), alone = copy pane
  output = "a{emoji}b".bytes
  cut = each(0..output.size)
  for piece in [output[..cut], output[cut..]] {
    _ = alone.push(piece)
    _ = pane.push(display.update(piece, '한') + display.update([], none))
  }

  expect appearance(pane) == appearance(alone)
}

// Terminals differ over a flag that's cut in two, so the generated output has none.
test "the preview leaves flags whole" {
  flags = "{each("", "a")}🇰🇷🇯🇵🇺🇸"
  output = if each(true, false) { flags } else { "{flags}\u{1b}[{each(1..=7)}G" }
  var display = Display(columns, rows)
  pane = pane_after(display.update(output, '한') + display.update("x", none))
  expect appearance(pane) == appearance(pane_after("{output}x"))
}

test "after a shell has had the screen, the editor's old text isn't painted on it" {
  var display = Display(columns, rows)
  var pane = pane_after(display.update("abcdef\r", '한') + display.leave())
  _ = pane.push("\r\n$ fg\r\n")
  _ = pane.push(display.enter() + display.update([], '한') + display.update([], none))
  expect pane.frame(0).text() == "abcdef\n$ fg\n\n"
}

// The list takes from 2 cells to more than a row. Its letters would show a wrong character set.
fn list_of(size: Count) -> Page {
  texts: List<Text> = ["q", "劍", "e\u{301}x"]
  Page {
    texts: texts[..size / 3 + 1],
    current: 0,
    meaning: "x".repeat(size % 3 * 2),
    number: 1,
    count: 1,
  }
}

fn rows_with_list(output: Str, size: Count = 0, height: Dimension = 3) -> Text {
  var display = Display(columns, height), pane = tui.Pane.new(columns, height, 0)
  _ = pane.push(display.update(output.replace("^", "\u{1b}"), '한', list_of(size)))
  pane.frame(0).text().replace("\n", "/")
}

test "on the alternate screen, the list is under the preview, or above it on the last row" {
  start = "^[?1049h{each("", "^[1;2r", "^[1;2r^[?6h")}"
  expect rows_with_list("{start}\nab") == "/ab한/  1q"
  expect rows_with_list("{start}\nabcdef", 1) == "/abcde한/  1q xx"
  expect rows_with_list("{start}^[?6l^[3Hab") == "/  1q/ab한"
}

test "a list with no row of its own follows the preview, and hides it only if both don't fit" {
  expect rows_with_list("ab") == "ab한1q//"
  expect rows_with_list("^[?1049hab^(0", height: 1) == "ab한1q"
  expect rows_with_list("abcdef") == "abc한1q//"
  expect rows_with_list("abcdef", 3) == "a1q 2劍//"
}

test "the list is underlined, with the current entry in reverse video" {
  var display = Display(columns, rows)
  pane = pane_after(display.update("\u{1b}[?1049h\n\u{1b}[7mstatus\u{1b}[H", '한', list_of(3)))
  expect pane.frame(0).runs()[1] == [
    tui.Run { text: "1q", style: tui.Style { underline: true, reverse: true } },
    tui.Run { text: " 2劍", style: tui.Style { underline: true } },
  ]
}

test "the list leaves nothing behind" (strokes: List<(Stroke, Count)>) {
  start = each("", "\u{1b}[?1049h")
  var display = Display(columns, rows)
  var pane = pane_after(display.update(start, none)), alone = pane_after(start)
  for (stroke, size) in strokes {
    _ = alone.push(output_of([stroke]))
    _ = pane.push(display.update([], '한', list_of(8 - size)))
    _ = pane.push(display.update(output_of([stroke]), '한', list_of(size)))
    _ = pane.push(display.update([], none))
    expect appearance(pane) == appearance(alone)
  }
}

test "the list is taken away wherever a new width has put it" {
  output = "{each("", "\u{1b}[?1049h")}{each_place_in_text()}"
  var display = Display(columns, rows), alone = pane_after(output)
  var pane = pane_after(display.update(output, '한', list_of(each(0, 1, 3))))
  for width in [each(3, 4, 5, 9), 16] {
    alone.resize(width, 20)
    display.resize_pane(edit pane, width, 20)
    expect appearance(pane) == appearance(alone)
    _ = pane.push(display.update([], '한', list_of(1)))
  }
}
