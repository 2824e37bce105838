// Keys reach the keyboard through a session here, as they do in the program.
import ./session { Session }

const hanja: Choices = choices.parse("검:劍:\n검:檢:\n기:氣:\nㄱ:……:") catch _ {
  panic("these choices are valid")
}

// Types the keys, in which ^ is Escape, < is Backspace, _ is Ctrl-Space and # is F9. Returns what
// the editor gets, and then a bar and the unfinished syllable, if there is one.
fn sent(
  keys: Str,
  wants_markers: Bool = false,
  is_modal: Bool = false,
  curls_quotes: Bool = false,
) -> Text {
  settings = Settings { tables: tables.dubeolsik, choices: hanja, is_modal, curls_quotes }
  var session = Session(settings, 80, 24), bytes = List<u8>()
  if wants_markers { _ = session.draw("\u{1b}[?2004h") }
  typed = keys.replace("#", "^[20~").replace("^", "\u{1b}")
  for byte in typed.replace("<", "\u{7f}").replace("_", "\u{0}").bytes {
    bytes.extend(session.type_bytes([byte], []).bytes)
  }

  bytes.extend(session.time_out([]).bytes)
  text = bytes.utf8_lossy().replace("\u{1b}", "^").replace("\u{7f}", "<").replace("^[20~", "#")
  unfinished = session.finish().bytes.utf8_lossy()
  if unfinished.is_empty() { text } else { "{text}|{unfinished}" }
}

expect sent("dkssud, tptkd 2!") == "안녕, 세상 2!"
expect sent("gksrmf") == "한|글"
expect sent("gks…") == "한…"

test "Backspace touches finished text only when the syllable is gone" {
  expect sent("gksrmf<") == "한|그"
  expect sent("gksrmf<<<") == "한"
  expect sent("gksrmf<<<<") == "한<"
}

test "a command key sends the syllable first, and once" {
  key = each("\r", "\t", "\u{13}", "\u{3}", "^", "^[D", "^OP", "^x", "^[3~", "^[M rk")
  expect sent("gks{key}{key}") == "한{key}{key}"
}

test "a vowel can't pull a consonant from a syllable that was sent" {
  expect sent("gks\u{13}k") == "한\u{13}|ㅏ"
}

test "a report leaves the syllable unfinished" { expect sent("gk^[5;9Rs") == "^[5;9R|한" }

test "the toggle sends the syllable, and switches between Korean and Latin" {
  expect sent("gks_gks<_rmf") == "한gks<|글"
}

test "for a modal editor, typing starts in Latin, and Escape goes back to it" {
  expect sent("i_gks^:wq", is_modal: true) == "i한^:wq"
  expect sent("_gks^[Drmf", is_modal: true) == "한^[D|글"
  expect sent("gks^:wq") == "한^:ㅈ|ㅂ"
}

test "a paste bypasses composition, and keeps its markers only for an editor that wants them" {
  expect sent("gks^[200~rmf<_글^[A^[201~k") == "한rmf<\u{0}글^[A|ㅏ"
  expect sent("gks^[200~rmf^[201~k", wants_markers: true) == "한^[200~rmf^[201~|ㅏ"
}

test "the editor gets a paste's end marker if it got its start" (wanted_at_start: Bool) {
  var keyboard = Keyboard(Settings { tables: tables.dubeolsik })
  start = keyboard.press(Input { kind: :paste_start, bytes: [1] }, wanted_at_start)
  end = keyboard.press(Input { kind: :paste_end, bytes: [2] }, not wanted_at_start)
  expect start + end == if wanted_at_start { [1, 2] } else { [] }
}

test "any pasted bytes arrive as they were" (pieces: List<(List<u8>, u8)>) {
  // Each piece ends in a part of the end marker, since that's what the decoder has to hold back.
  text = pieces.flat_map(((bytes, cut)) => concat([bytes, input.paste_end[..cut % 6]]))
  if text.contains(input.paste_end) { return }

  var session = Session(Settings { tables: tables.dubeolsik }, 80, 24), got = List<u8>()
  for byte in concat(["gks", input.paste_start, text, input.paste_end, "rmf "]) {
    got.extend(session.type_bytes([byte], []).bytes)
  }

  expect got == concat(["한", text, "글 "])
}

test "a syllable survives the key releases and extended keys of a modern terminal" {
  expect sent("^[114;2u^[114;2:3uhc^[32;5uok") == "^[114;2:3u꽃ok"
}

test "a sequence that's cut off doesn't take the next one's Escape" {
  cut_off = each("^]11;rgb", "^Pl", "^[M")
  expect sent("{cut_off}^[200~hello^[201~") == "{cut_off}hello"
  expect sent("{cut_off}^[A") == "{cut_off}^[A"
  expect sent("_{cut_off}^:wq", is_modal: true) == "{cut_off}^:wq"
}

test "the pick key is passed on only with no unfinished syllable" {
  expect sent("#1") == "#1"
  expect sent("_r#1") == "r#1"
  expect sent("gk#") == "|하"
  expect sent("gk#1") == "하1"
}

test "a digit or Enter picks, and closes the list" {
  expect sent("s#22") == "”2"
  expect sent("s#\r\r") == "“\r"
  expect sent("s#^Ors#^OM^OM") == "”“^OM"
  expect sent("s# 903") == "《"
}

test "the last consonant's choices come first, and picking one pulls it off" {
  expect sent("dksldir#1rkfr#2") == "아니야…갈―"
  expect sent("rja#1") == "거※"
  expect sent("rja# 1rl#\rr##1") == "劍氣……"
  expect sent("qkR#1") == "밖1"
}

test "the arrows move across the list's pages, and round its ends" {
  (next, previous) = each(("^[C", "^[D"), ("^OB", "^OA"))
  expect sent("s#{next}{next}{previous}\r") == "”"
  expect sent("s#{next.repeat(9)}2") == "〉"
  expect sent("s#{previous}\r") == "〕"
  expect sent("s#{previous}{next}\r") == "“"
}

test "Space and the pick key go to the start of the next page, and round the end" {
  key = each(" ", "#")
  expect sent("s#^[C{key}\r") == "〈"
  expect sent("s#{key}{key}\r") == "“"
  expect sent("a#^[C{key}\r") == "※"
}

test "Escape and Backspace only close the list" {
  expect sent("gks#{each("^", "<")}") == "|한"
  expect sent("gks#<<") == "|하"
  expect sent("_gks#^[27uk", is_modal: true) == "하|나"
}

// Checks that `keys` do with 약's list open just what `plain_keys` do with no list.
fn expect_as_with_no_list(keys: Str, plain_keys: Str) {
  is_modal = each(true, false)
  start = if is_modal { "_dir" } else { "dir" }
  expect sent("{start}#{keys}1r", is_modal: is_modal)
    == sent("{start}{plain_keys}1r", is_modal: is_modal)
}

test "a key that isn't the list's, or a paste, does what it would have done with no list" {
  key = each("k", "r", ".", "é", "_", "\u{13}", "^[1;5C", "^[O", "^[200~12^[201~")
  expect_as_with_no_list(key, key)
}

test "a key with Alt that comes as one sequence does what it would have done with no list" {
  key = each("^[120;3u", "^[49;3u", "^[27;3;120~", "^[1;3A")
  expect_as_with_no_list(key, key)
}

test "a key with Alt that comes as two bytes closes the list, and then counts without Alt" {
  key = each("x", "1")
  expect_as_with_no_list("^{key}", key)
}

test "a report leaves the list open" { expect sent("s#^[C^[5;9R\r") == "^[5;9R”" }

// Checks that each kind of quote, typed after these keys, adds just itself to what they send.
fn expect_quotes(keys: Str, double: Str, single: Str) {
  wants_markers = each(false, true)
  before = sent(keys, wants_markers).replace("|", "")
  expect sent("{keys}\"", wants_markers, curls_quotes: true) == before + double
  expect sent("{keys}'", wants_markers, curls_quotes: true) == before + single
}

fn expect_opening(keys: Str) { expect_quotes(keys, "“", "‘") }

fn expect_closing(keys: Str) { expect_quotes(keys, "”", "’") }

fn typed_or_pasted(characters: Str) -> Text {
  char = each(characters.char_list())
  each("rk{char}", "rk^[200~x{char}^[201~")
}

test "a quote opens after a blank or an opening mark" {
  expect_opening(typed_or_pasted(" \u{a0}\u{3000}\t\r\n([\{“‘「『〈《【〔"))
}

test "a quote closes after text that's neither a blank nor an opening mark" {
  // 갌 ends in the same byte as 「, à as U+00A0, and 가 as U+3000.
  expect_closing(typed_or_pasted(")]}”’」』〉》】〕.?1r…é갌à가👍"))
}

test "a quote opens after a key that types no text" {
  key = each("\u{13}", "^[D", "^[3~", "^OP", "^OM", "^x", "^[27u", ".#", "^[M rk", "__")
  expect_opening("rk{key}")
}

test "a quote closes after Backspace, in any form" {
  expect_closing(" {each("<", "\u{8}", "^[127u", "r<<")}")
}

test "a quote doesn't go by a report, an empty paste or what the editor isn't sent" {
  unseen = each("", "rk<<", "r#<<", "s# ^[C^[27u<", "^[5;9R", "^[32;1:3u", "^[MCrk", "^[200~^[201~")
  expect_opening(unseen)
  expect_opening("({unseen}")
  expect_closing(".{unseen}")
}

test "a quote goes by a syllable that was sent, even if the next is erased" {
  expect_closing(" rksk<<")
}

test "a quote goes by a choice's last character" {
  expect_opening("rks#1")
  expect_closing(each(" s#2", " rl#1"))
}

test "a quote stays straight in a paste, with Alt, and after a modal editor's Escape" {
  expect sent(`^[200~"a'^[201~"`, curls_quotes: true) == `"a'”`
  expect sent(`^"^'`, curls_quotes: true) == `^"^'`
  expect sent(`"_"^[27u"a'a`, is_modal: true, curls_quotes: true) == `"“^[27u"a'a`
}

test "a quote key that comes as a sequence is sent as one quote of its kind" {
  double = each("^[27;2;34~", "^[34;2u", "^[39:34;2u", "^[39;2u", "^[39;66:2;34u")
  single = each("^[39u", "^[39;65:2u", "^[27;2;39~", "^[35:39;2u")
  expect sent("{double}{single}rk{single}{double}", curls_quotes: true) == "“‘가’”"
  expect sent("{double}{single}") == "{double}{single}"
}

test "a quote goes by the character of a key that comes as a sequence" {
  expect_opening(".{each("^[32u", "^[91u", "^[57;2u", "^[27;2;40~", "^[12300u", "^[91:12300;2u")}")
  expect_closing(each("^[57u", "^[233u", "^[27;2;201~", "^Oq", "^On", "^OX", "^[57409u"))
}

test "looking at another window doesn't change the next quote" {
  expect_closing("rk^[O^[I")
  expect_opening("rk ^[O^[I")
}
