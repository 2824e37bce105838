fn kind_of_sequence(rest: Str) -> Kind { kind_of("\u{1b}[{rest}") }

test "xterm's extended keys are the keys that they stand for" {
  expect kind_of_sequence("27;2;82~") == :character('R')
  expect kind_of_sequence("27;5;32~") == :control(0)
  expect kind_of_sequence("27;5;115~") == :control(19)
  expect kind_of_sequence("27;5;91~") == :escape
  expect kind_of_sequence("27;3;120~") == :alt
  expect kind_of_sequence("27;2;127~") == :backspace
}

test "kitty's extended keys are the keys that they stand for" {
  expect kind_of_sequence("114u") == :character('r')
  expect kind_of_sequence("114;65:2u") == :character('r')
  expect kind_of_sequence(each("114;2u", "114:82;2;82u", "114::114;2u")) == :character('R')
  expect kind_of_sequence("49:33;2u") == :character('!')
  expect kind_of_sequence(each("32;5u", "32;133:1u")) == :control(0)
  expect kind_of_sequence("27u") == :escape
  expect kind_of_sequence("127u") == :backspace
  expect kind_of_sequence("233u") == :character('é')
  expect kind_of_sequence("54620u") == :character('한')
  expect kind_of_sequence(each("114;9u", "114;0u", "233;5u", "57376u", "55296u", "3;5~"))
    == :other_key
}

test "a release, or Shift by itself, isn't a key" {
  expect kind_of_sequence(each("114;1:3u", "1;1:3A", "3;1:3~", "57441;2u", "?1u")) == :report
}

fn position_in(rest: Str) -> Position? {
  Input { kind: kind_of_sequence(rest), bytes: concat(["\u{1b}[", rest]) }.cursor_position()
}

test "a cursor position is read, even if it looks like F3" {
  expect position_in("12;40R") == Position { row: 11, column: 39 }
  expect position_in("1;2R") == Position { row: 0, column: 1 }
  expect position_in(each("R", "1R", "0;1R", "1;R", "1;2;3R", "?1;2R", "1;2A")) is none
}

expect kind_of_sequence("27;6;94~") == :control(0x1e)  // Ctrl-^, which takes Shift

test "the list's keys are known in each form that a terminal sends them in" {
  expect kind_of_sequence(each("20~", "20;1:2~", "20;129~")) == :f9
  expect kind_of_sequence(each("A", "1;1:1A", "1;65A", "57419u")) == :arrow(:up)
  expect kind_of_sequence(each("B", "57420u")) == :arrow(:down)
  expect kind_of_sequence(each("C", "57418u")) == :arrow(:right)
  expect kind_of_sequence(each("D", "57417u")) == :arrow(:left)
  expect kind_of("\u{1b}OD") == :arrow(:left)
  expect kind_of_sequence(each("32u", "27;2;32~")) == :space
  expect kind_of("\u{1b}{each("Op", "[57399;129u")}") == :keypad('0')
  expect kind_of("\u{1b}{each("Oy", "[57408;129u")}") == :keypad('9')
  expect kind_of("\u{1b}{each("OM", "[57414u")}") == :keypad('\r')
}

test "with Shift, Alt or Ctrl, the list's keys are other keys" {
  expect kind_of_sequence(each("20;2~", "20;0~", "1;3A", "1;5D", "57400;5u")) == :other_key
}
