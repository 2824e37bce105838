test "bracketed paste stays on, and the editor's wish is remembered" {
  var display = Display()
  expect not display.wants_markers
  expect display.pass_on("\u{1b}[?1;2004hone") == "\u{1b}[?1;2004hone".bytes
  expect display.wants_markers

  off = each("\u{1b}[?2004l", "\u{1b}[?2004;1l", "\u{1b}c")
  expect display.pass_on(off[..1]) + display.pass_on("{off[1..]}two")
    == "{off}\u{1b}[?2004htwo".bytes
  expect not display.wants_markers
}
