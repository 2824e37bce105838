fn pen_after(parameters: Str) -> Pen {
  var pen = Pen.plain()
  pen.set_attributes(parameters)
  pen
}

fn change(from: Pen, to: Pen) -> Text { from.change_to(to).utf8_lossy().replace("\u{1b}", "^") }

fn setting(parameters: Str) -> Text { change(Pen.plain(), pen_after(parameters)) }

expect setting("31;01") == "^[0m^[01m^[31m"
expect setting("31;92") == "^[0m^[92m"
expect setting("1;;3") == "^[0m^[3m"
expect setting("38;5;0;48;2;1;0;7;5") == "^[0m^[5m^[38;5;0m^[48;2;1;0;7m"
expect setting("4:3;58:2::255:0:0;8") == "^[0m^[4:3m^[8m^[58:2::255:0:0m"
expect setting("1;38;2;1") == "^[0m^[1m"
expect setting("1;2;3;4;5;7;8;9;53;11;31;41;58;5;1;22;23;24;25;27;28;29;55;10;39;49;59") == ""
expect change(pen_after("7"), pen_after("")) == "^[0m"
expect change(Pen.plain(), pen_after("1;31;44").as_eraser()) == "^[0m^[31m^[44m"
expect change(Pen.plain(), pen_after("8;4:3;31;44").underlined()) == "^[0m^[4m^[31m^[44m"

table Setting     | parameters: Str {
  bold            | "1"
  italic          | "3"
  curly           | "4:3"
  reverse         | "7"
  red             | "31"
  color           | "38;2;250;250;250"
  background      | "48:2::100:100:100"
  underline_color | "58;5;200"
}

// Each terminal has its own limit on a sequence's bytes and parameters.
test "no sequence is longer than one that the editor wrote" (settings: List<Setting>) {
  var pen = Pen.plain(), longest = 0
  for each in settings {
    pen.set_attributes(each.parameters)
    longest = max(longest, "[{each.parameters}m".size)
  }

  expect change(Pen.plain(), pen).split('^').all(sequence => sequence.size <= longest)
}

test "a hyperlink outlasts a reset of the attributes" {
  var pen = Pen.plain()
  pen.set_link("8;id=1;file:///a;b")
  pen.set_link("0;a title")
  pen.set_attributes("0")
  expect change(Pen.plain(), pen) == "^]8;id=1;file:///a;b^\\"
  expect change(pen, Pen.plain()) == "^]8;;^\\"
  pen.set_link("8;;")
  expect pen == Pen.plain()
}
