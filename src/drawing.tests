// Generated output of an editor, and a terminal that this project didn't write to show it on.
import extra/tui
import ./screen { Screen }

pub const columns = 7
pub const rows = 4

// The sizes that the terminal may be given later.
pub type Width = Int where 2 <= it <= 16
pub type Height = Int where 1 <= it <= 20

type Count = Int where 0 <= it <= 8

table Glyph | text: Str {
  letter    | "a"
  word      | "word"
  space     | " "
  syllable  | "글"
  sentence  | "안녕하"
  accented  | "e\u{301}"
  emoji     | "😀"
  repeated  | "x\u{1b}[2b"
}

// ^ stands for Escape.
pub table Fixed       | text: Str {
  carriage_return     | "\r"
  line_feed           | "\n"
  backspace           | "\u{8}"
  tab                 | "\t"
  reverse_line_feed   | "^M"
  next_line           | "^E"
  index               | "^D"
  clear_tab           | "^[g"
  save_by_sequence    | "^[s"
  restore_by_sequence | "^[u"
  save                | "^7"
  restore             | "^8"
  set_tab             | "^H"
  plain               | "^[m"
  bold_red            | "^[1;31m"
  on_blue             | "^[48;5;21m"
  true_color          | "^[38;2;1;0;7m"
  on_true_color       | "^[48;2;5;4;0;3m"
  on_with_colons      | "^[48:2::250:128:0m"
  reverse             | "^[7m"
  link                | "^]8;;https://example.com/^\\"
  no_link             | "^]8;;^\\"
  title               | "^]0;제목\u{7}"
  insert              | "^[4h"
  overwrite           | "^[4l"
  wrap                | "^[?7h"
  no_wrap             | "^[?7l"
  from_region         | "^[?6h"
  from_screen         | "^[?6l"
  alternate           | "^[?1049h"
  normal              | "^[?1049l"
  hide_cursor         | "^[?25l"
  show_cursor         | "^[?25h"
  lines               | "^(0"
  ascii               | "^(B"
  second_lines        | "^)0"
  shift_out           | "\u{e}"
  shift_in            | "\u{f}"
  reset               | "^c"
  soft_reset          | "^[!p"
}

table Final    | letter: Str {
  up           | "A"
  down         | "B"
  right        | "C"
  left         | "D"
  next         | "E"
  previous     | "F"
  column       | "G"
  row          | "d"
  erase_screen | "J"
  erase_line   | "K"
  erase_cells  | "X"
  insert_cells | "@"
  delete_cells | "P"
  insert_lines | "L"
  delete_lines | "M"
  scroll_up    | "S"
  scroll_down  | "T"
  tab          | "I"
  right_too    | "a"
  down_too     | "e"
  column_too   | "`"
  back_tab     | "Z"
}

// One piece of the editor's output.
pub type Stroke =
  | print(Glyph, Glyph)
  | fixed(Fixed)
  | counted(Final, Count)
  | move(Count, Count)
  | region(Count, Count)

pub fn output_of(strokes: [Stroke]) -> Text {
  strokes
    .map(stroke => match stroke {
      :print(first, second) => "{first.text}{second.text}"
      :fixed(fixed) => "{fixed.text}"
      :counted(final, count) => "^[{count}{final.letter}"
      :move(row, column) => "^[{row};{column}H"
      :region(top, bottom) => "^[{top};{bottom}r"
    })
    .join("")
    .replace("^", "\u{1b}")
}

pub fn pane_after(output: [u8]) -> tui.Pane {
  var pane = tui.Pane.new(columns, rows, 0)
  _ = pane.push(output)
  pane
}

// Whether the cursor waits to wrap after a cell that a wide character skipped. At a resize it has
// no text to stay with, and this terminal may put it in the middle of a character.
pub fn is_past_gap(screen: Screen) -> Bool {
  row = screen.cursor.row
  screen.grid.is_continued(row) and screen.cursor.next_column() > screen.grid.text_of(row).size
}
