import ./input { kind_of }

expect ControlKey.read("ctrl-space")?.code == 0
expect ControlKey.read("Ctrl-T")?.code == 20
expect ControlKey.read("ctrl-\\")?.code == 28

test "a key that's needed for something else is refused" {
  expect ControlKey.read(each("t", "ctrl-", "ctrl-1", "ctrl-tt", "ctrl-h", "ctrl-m", "ctrl-["))
    is none
}

test "a key's name reads back" (toggle: ControlKey) { expect ControlKey.read("{toggle}") == toggle }

test "every toggle is known in each form that a terminal sends it in" (toggle: ControlKey) {
  char = (toggle.code + 0x40).lower_ascii()

  // On a Korean or American keyboard, these are Shift with another key.
  key: u8 = match char {
    '@' => '2'
    '^' => '6'
    '_' => '-'
    else => char
  }

  modifiers = if key == char { 5 } else { 6 }
  form = each("27;{modifiers};{char}~", "{key};{modifiers}u", "{key}:{char};{modifiers}u")
  expect kind_of("\u{1b}[{form}") == :control(toggle.code)
}
