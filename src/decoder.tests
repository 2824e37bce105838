import ./input { Kind }

// In these tests, ^ stands for Escape.
fn feed(edit decoder: Decoder, text: Str) -> List<Kind> {
  var kinds = List<Kind>()
  for byte in text.replace("^", "\u{1b}").bytes {
    for each in decoder.push(byte) { kinds.push(each.kind) }
  }

  kinds
}

fn kinds(text: Str) -> List<Kind> {
  var decoder = Decoder()
  feed(edit decoder, text)
}

expect kinds("a\r\u{7f}\u{8} é")
  == [:character('a'), :control(13), :backspace, :backspace, :space, :text_byte, :text_byte]

test "the letters in a key's sequence aren't keystrokes" {
  key = each("^OP", "^[1;5C", "^[15~", "^[[A", "^[3$", "^[23$", "^[c", "^O2P")
  expect kinds("{key}k") == [:other_key, :character('k')]
  expect kinds("^[1;2Rk") == [:f3_or_position, :character('k')]
  expect kinds("^[Ok") == [:focus_lost, :character('k')]
  expect kinds("^[Ak") == [:arrow(:up), :character('k')]
}

test "the letters in a click's sequence aren't keystrokes" {
  expect kinds("{each("^[M rk", "^[<0;10;5M", "^[<0;10;5m", "^[<32;1;1M", "^[<99;1;1M")}k")
    == [:other_key, :character('k')]
}

test "a report isn't a key" {
  report = each(
    "^[12;40R",
    "^[1;1R",
    "^[?62;4c",
    "^[>0;95;0c",
    "^[?2026;2$y",
    "^[4;2$y",
    "^[0n",
    "^[8;24;80t",
    "^[I",
    "^[<35;3;4M",
    "^[MCrk",
    "^]11;rgb:ffff/ffff/dddd\u{7}",
    "^]10;rgb:0/0/0^\\",
    "^P>|tmux 3.3a^\\",
    "^_Gi=1;OK^\\",
  )
  expect kinds("{report}k") == [:report, :character('k')]
}

test "Alt with a key is one input" {
  expect kinds("^bk") == [:alt, :character('k')]
  expect kinds("^\u{7f}") == [:alt]
  expect kinds("^Pk") == [:alt, :character('k')]
  expect kinds("^^[A") == [:escape, :arrow(:up)]
}

test "a sequence that's cut off doesn't swallow the next key" {
  expect kinds("^[1;\r") == [:other_key, :control(13)]
  expect kinds("^]11;rgb\u{3}") == [:other_key, :control(3)]
  expect kinds("^[1^[A") == [:other_key, :arrow(:up)]
}

test "Escape by itself is a key after a short wait" {
  var decoder = Decoder()
  expect decoder.patience() is none
  expect feed(edit decoder, "^") == []
  expect decoder.patience() == 50ms
  expect decoder.flush() == [Input { kind: :escape, bytes: [escape] }]
  expect feed(edit decoder, "k^[20") == [:character('k')]
  expect decoder.patience() == 1s
}

test "a paste lasts until its end marker, however long that takes" {
  var decoder = Decoder()
  expect feed(edit decoder, "^[200~r\u{7f}^[20") == [:paste_start, :pasted, :pasted]
  expect decoder.patience() is none
  expect feed(edit decoder, "0~^^[201~k")
    == [:pasted, :pasted, :pasted, :pasted, :paste_end, :character('k')]
}

// The bytes that decide where a sequence ends.
type Piece = Int where 0 <= it < 12

test "Escape begins a new input, whatever is unfinished before it" (before: List<Piece>) {
  start = each("^", "^[", "^[M", "^O", "^]1", "^Pl", "^_G")
  unfinished = start + Text.from_chars(before.map(piece => Char("^[]PMO1;l$\\a"[piece])))
  next = each("^", "^x", "^[A", "^OP", "^]10;a\u{7}")
  expect inputs_of(unfinished + next) == inputs_of(unfinished) + inputs_of(next)
}

fn inputs_of(text: Str) -> List<Input> {
  var decoder = Decoder()
  inputs = decoder.push_all(text.replace("^", "\u{1b}"))
  inputs + decoder.flush()
}
