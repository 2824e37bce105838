// In the default modes, Ctrl-C is 0x03, Ctrl-\ is 0x1c and Ctrl-Z is 0x1a.
const usual = TerminalModes {}

test "the key that stops the editor begins a write" {
  keys = SignalKeys.of(usual)
  expect keys.write_size("ab\u{1a}c") == 2
  expect keys.write_size("\u{1a}c\u{1a}") == 2
  expect keys.write_size("a\u{3}\u{1c}b") == 4
}

test "signal keys that are off count for a pause, but not for a write" {
  var modes = usual, noflsh = NoflshSwitch()
  modes.set([:isig], false)
  expect SignalKeys.of(modes).all() == [0x03, 0x1c, 0x1a]
  expect SignalKeys.of(modes).write_size("a\u{1a}") == 2
  expect noflsh.before_write("\u{1a}", modes) is none
}

test "a zero byte isn't the key of a signal that has none" {
  var modes = usual
  modes.set_character(:susp, 0)
  expect SignalKeys.of(modes).all() == [0x03, 0x1c]
  expect SignalKeys.of(modes).write_size("a\u{0}") == 2
}

test "noflsh is set for Ctrl-Z, and cleared for an interrupt" {
  var noflsh = NoflshSwitch()
  kept = with_noflsh(usual, true)
  expect noflsh.before_write("\u{1a}", usual) == kept
  expect noflsh.before_write("a", kept) is none
  expect noflsh.before_write(each("a\u{3}", "a\u{1c}"), kept) == usual
}

test "noflsh is left alone if only the editor has set it" {
  var noflsh = NoflshSwitch()
  for key in "\u{1a}\u{3}\u{1c}".bytes {
    expect noflsh.before_write([key], with_noflsh(usual, true)) is none
  }
}
