import unicode
import extra/tui
import ./choices
import ./drawing { columns, pane_after, rows }
import ./tables

fn new_session() -> Session {
  Session(Settings { tables: tables.dubeolsik }, columns, rows)
}

fn Session.sent_for(edit self, keys: [u8]) -> List<u8> { @type_bytes(keys, []).bytes }

fn Session.sent_at_timeout(edit self) -> List<u8> { @time_out([]).bytes }

// Few letters, so that they often combine.
table Key   | bytes: Str | letter: Str = "" {
  g         | "r"        | "ㄱ"
  l         | "f"        | "ㄹ"
  s         | "t"        | "ㅅ"
  dd        | "E"        | "ㄸ"
  a         | "k"        | "ㅏ"
  o         | "h"        | "ㅗ"
  i         | "l"        | "ㅣ"
  backspace | "\u{7f}"
  enter     | "\r"
  left      | "\u{1b}[D"
}

// Takes text apart into the letters that type it, by Unicode's data and not by the program's.
fn letters_of(text: Str) -> Text {
  var letters = unicode.nfkd(text)
  endings = [
    ("\u{11a8}", "ㄱ"),
    ("\u{11af}", "ㄹ"),
    ("\u{11ba}", "ㅅ"),
    ("\u{11aa}", "ㄱㅅ"),
    ("\u{11b0}", "ㄹㄱ"),
    ("\u{11b3}", "ㄹㅅ"),
  ]
  vowels = [("\u{116a}", "ㅗㅏ"), ("\u{116c}", "ㅗㅣ")]
  for (joined, parts) in endings[..] + vowels {
    letters = letters.replace(joined, unicode.nfkd(parts))
  }

  letters
}

// The editor here deletes nothing, so each Backspace that reaches it is kept as a key.
test "the editor gets every letter once and in order, unless it was erased" (keys: List<Key>) {
  var session = new_session(), got = List<u8>(), expected = ""
  for key in keys {
    is_unfinished = letters_of(got.utf8_lossy()) != letters_of(expected)
    got.append(session.sent_for(key.bytes))
    if key == :backspace and is_unfinished {
      _ = expected.pop()
    } else if key.letter.is_empty() {
      expected.add(key.bytes)
      expect letters_of(got.utf8_lossy()) == letters_of(expected)
    } else {
      expected.add(key.letter)
    }
  }

  got.append(session.finish().bytes)
  expect letters_of(got.utf8_lossy()) == letters_of(expected)
}

test "in Latin, the editor gets whatever the terminal sent" (typed: List<u8>) {
  var keys = Decoder()
  has_toggle = typed.flat_map(byte => keys.push(byte)).any(key => key.kind == :control(0))
  if has_toggle { return }

  var session = Session(Settings { tables: tables.dubeolsik, is_modal: true }, columns, rows)
  _ = session.draw("\u{1b}[?2004h")
  expect session.sent_for(typed) + session.sent_at_timeout() == typed
}

test "the preview follows the cursor as the editor echoes" {
  var session = new_session(), pane = pane_after(""), seen = List<Text>()
  for key in "ekfrk\u{7f}\u{7f}".bytes {
    echo = session.sent_for([key])
    _ = pane.push(session.draw([]))
    _ = pane.push(session.draw(echo))
    seen.push(copy pane.frame(0).text().trim())
  }

  expect seen == ["ㄷ", "다", "달", "닭", "달가", "달ㄱ", "달"]
}

const f9: Str = "\u{1b}[20~"

table ListKey | bytes: Str {
  pick        | "\u{1b}[20~"
  space       | " "
  right       | "\u{1b}[C"
  up          | "\u{1b}OA"
  zero        | "0"
}

type Exit = pick_first | pick_current | escape | backspace | next_letter

// Each added choice is its own reading in brackets, so the editor's text shows what it stood for.
const bracketed: choices.Choices = choices.parse(
  "ㄱㄹㅅㄸㅏ가각갈갓갃갉갌고라로사소따".char_list()
    .map(char => "{char}:({char}):\n".repeat(5))
    .join("")
) catch _ {
  panic("these choices are valid")
}

test "a choice comes once for each pick, in place of just its letters" (
  turns: List<(Key, Key, List<ListKey>, Exit)>,
) {
  var session = Session(Settings { tables: tables.dubeolsik, choices: bracketed }, columns, rows)
  var got = List<u8>(), letters = "", picks = 0
  for (first, second, list_keys, exit) in turns {
    for key in [Key.g, Key.a, first, second].filter(key => not key.letter.is_empty()) {
      got.append(session.sent_for(key.bytes))
      letters.add(key.letter)
    }

    expect session.sent_for(f9) == []
    if session.keyboard.menu is none { continue }
    for key in list_keys {
      _ = session.draw("output") + session.resize(5, 2) + session.resize(columns, rows)
      expect session.sent_for(key.bytes) == []
    }

    if exit is :pick_first | :pick_current { picks += 1 }
    last_key: Str = match exit {
      :pick_first => "1"
      :pick_current => "\r"
      :escape => "\u{1b}"
      :backspace => "\u{7f}"
      :next_letter => ""
    }

    got.append(session.sent_for(last_key) + session.sent_at_timeout())
  }

  var text = (got + session.finish().bytes).utf8_lossy()
  for mark in "…―·‥～！？、。".chars { text = text.replace("{mark}", "(ㄱ)") }
  expect text.count("(") == picks
  expect letters_of(text.replace("(", "").replace(")", "")) == letters_of(letters)
}

// Opens ㄴ's list in a modal editor. Returns what that's sent for these reads, and then for ㅏ.
fn sent_from_list(reads: [List<u8>]) -> List<u8> {
  var session = Session(Settings { tables: tables.dubeolsik, is_modal: true }, columns, rows)
  var got = session.sent_for(concat(["\u{0}s{f9}", reads[0]]))
  for keys in reads[1..] { got.append(session.sent_for(keys)) }
  got + session.sent_at_timeout() + session.sent_for("k") + session.finish().bytes
}

// Backspace only closes the list too, and can't be mistaken for the start of anything.
fn expect_escape_only_closes(keys: [u8]) {
  typed = concat(["\u{1b}", keys])
  for cut in 0..=typed.size {
    expect sent_from_list([typed[..cut], typed[cut..]])
      == sent_from_list([concat(["\u{7f}", keys])])
  }
}

test "Escape only closes the list, whichever key comes with it" {
  for key in 0..256 { expect_escape_only_closes([u8(key)]) }
}

test "Escape only closes the list, however many keys come with it" (
  first: SampleInput,
  rest: List<u8>,
) {
  expect_escape_only_closes(concat([first.bytes, rest]))
}

test "Escape only closes the list, even if the keys after it look like the start of a sequence" {
  start = each("[", "O", "]", "P", "_", "[1;", "[ ", "[[", "[M", "O2", "]1rk", "Plrk", "_Grk")
  next = each("", "\r", "\u{7f}", "é", "\u{1b}", "\u{1b}x", "\u{1b}[A", "\u{1b}[200~a\u{1b}[201~")
  expect_escape_only_closes(start + next)
}

test "with the list open, a whole sequence is still that sequence, however it's cut" {
  key = "\u{1b}{each("OP", "[3~", "[1;3A", "[[A", "[3$", "[M rk")}"
  cut = each(0..key.size)
  expect sent_from_list([key.bytes[..cut], key.bytes[cut..]]) == "ㄴ{key}ㅏ".bytes
}

// Returns the first row after each group of keys, with an editor that echoes.
fn rows_after(groups: [Str]) -> List<Text> {
  hanja = choices.parse("검:劍:칼 검\n검:檢:검사할 검\n기:氣:기운 기")
  var session = Session(Settings { tables: tables.dubeolsik, choices: hanja }, 80, 1)
  var pane = tui.Pane.new(80, 1, 0)
  groups.map(keys => {
    _ = pane.push(session.draw(session.sent_for(keys)))
    pane.frame(0).text()
  })
}

test "the list shows one page of marks at a time" {
  first = "ㄴ1“ 2” 3‘ 4’ 5「 6」 7『 8』 9\u{ff02} 1/2"
  second = "ㄴ1〈 2〉 3《 4》 5【 6】 7〔 8〕 2/2"
  expect rows_after(["s{f9}", " ", "90", "3", "s{f9}\u{1b}[D", "\r"])
    == [first, second, second, "《", "《{second}", "《〕"]
}

test "the list shows the meaning of the current Hanja" {
  expect rows_after(["rja{f9}", " ", "\u{1b}[C", "1rl{f9}"]) == [
    "검1※ 2★ 3☆ 4○ 5● 6◆ 7■ 8♡ 9♪ 1/2",
    "검1劍 2檢 2/2 칼 검",
    "검1劍 2檢 2/2 검사할 검",
    "劍기1氣 기운 기",
  ]
}

test "the answer to the relay's question reaches neither the editor nor the syllable" {
  var session = new_session()
  expect session.sent_for("gk") == []
  expect session.ask(5, rows) == "\u{1b}[6n".bytes
  is_late = each(true, false)
  if is_late { _ = session.resize(5, rows) }
  expect session.awaits_answer() == not is_late

  // One question has one answer, so the next is the editor's.
  answer = each("\u{1b}[2;3R", "\u{1b}[1;3R")
  expect session.sent_for("{answer}s\u{1b}[4;1R\r") == "\u{1b}[4;1R한\r".bytes
  expect not session.awaits_answer()
}

test "the editor gets the answer to its own question, even if a resize comes first" {
  var session = new_session(), pane = pane_after("")
  var answers = pane.push(session.draw("\u{1b}[6nabc"))
  answers += pane.push(session.ask(5, rows))
  expect session.sent_for(answers) == "\u{1b}[1;1R".bytes
}

test "an editor that asks where the cursor is after each echo gets whole syllables" {
  var session = Session(Settings { tables: tables.dubeolsik }, 80, 2)
  var pane = tui.Pane.new(80, 2, 0), got = ""
  _ = pane.push(session.draw(each("> ", "\r\n> ")))
  for key in "dkssudgktpdy.".bytes {
    echo = session.sent_for([key]).utf8_lossy()
    if echo.is_empty() { continue }
    answer = pane.push(session.draw("{echo}\u{1b}[6n"))
    got += echo + session.sent_for(answer).utf8_lossy().trim_suffix(answer)
  }

  expect got == "안녕하세요."
}

test "each question takes one answer, and what looks like another is Ctrl-F3" {
  var session = new_session()
  _ = session.draw("\u{1b}[6n")
  expect session.sent_for("rk\u{1b}[1;5Rs\u{1b}[1;5R") == "\u{1b}[1;5R간\u{1b}[1;5R".bytes
}

test "an answer that looks like Shift-F3 leaves the list open" {
  var session = new_session()
  _ = session.draw("\u{1b}[6n")
  expect session.sent_for("s{f9}\u{1b}[1;2R1") == "\u{1b}[1;2R“".bytes
}

type Place = Int where 1 <= it <= 30

test "answers change nothing that's typed, wherever the cursor is" (
  turns: List<(SampleInput, List<(Place, Place)>)>,
) {
  var asking = curling_session(), quiet = curling_session()
  for (sample, places) in turns {
    _ = asking.draw("\u{1b}[6n".repeat(places.size))
    expect asking.sent_for(sample.bytes) == quiet.sent_for(sample.bytes)
    for (row, column) in places {
      answer = "\u{1b}[{row};{column}R"
      expect asking.sent_for(answer) == answer.bytes
    }
  }

  // No question is left, so this is a key.
  expect asking.sent_for("s\u{1b}[1;2R") == quiet.sent_for("s\u{1b}[1;2R")
}

type Event = editor_asks | editor_prints | relay_asks | relay_resizes | answer_arrives

test "however questions and slow answers cross, the editor gets just its own" (
  events: List<Event>,
) {
  var session = Session(Settings { tables: tables.dubeolsik }, 200, 1)
  var pane = tui.Pane.new(200, 1, 0), alone = copy pane
  var on_the_way = Deque<Text>(), expected = "", got = List<u8>()
  for event in events {
    printed = if event is :editor_asks { "\u{1b}[6n" } else { "a" }
    var shown = List<u8>()
    match event {
      :editor_asks | :editor_prints => {
        expected += alone.push(printed)
        shown = session.draw(printed)
      }
      :relay_asks => shown = session.ask(201, 1)
      :relay_resizes => shown = session.resize(200, 1)
      :answer_arrives => got.append(session.sent_for(on_the_way.pop_front() else ""))
    }

    answer = pane.push(shown)
    if not answer.is_empty() { on_the_way.push_back(answer) }
  }

  for answer in on_the_way { got.append(session.sent_for(answer)) }
  expect got == expected.bytes

  // Once nothing is on its way, the relay can ask again.
  _ = session.resize(200, 1)
  expect not session.ask(201, 1).is_empty()
}

test "what looks like an answer in a paste is pasted" {
  var session = new_session()
  _ = session.ask(5, rows)
  expect session.sent_for("\u{1b}[200~\u{1b}[2;3R\u{1b}[201~") == "\u{1b}[2;3R".bytes
  expect session.awaits_answer()
}

test "the terminal is asked only when its answer could help" {
  var session = new_session()
  _ = session.resize(columns, rows)  // as the relay does when it takes the terminal
  expect session.ask(columns, rows) == []
  _ = session.draw(each("\u{1b}[?1049h", "\u{1b}[3"))
  expect session.ask(5, rows) == []
}

test "a terminal that doesn't answer is asked only once" {
  var session = new_session()
  _ = session.ask(5, rows) + session.resize(5, rows)
  expect session.ask(6, rows) == [] and not session.awaits_answer()
}

fn curling_session() -> Session {
  Session(Settings { tables: tables.dubeolsik, curls_quotes: true }, columns, rows)
}

test "a quote opens after Shift-F3, but an answer that looks the same doesn't count" {
  var session = curling_session()
  keys = ".\u{1b}[1;2R\""
  _ = session.ask(5, rows)
  expect session.sent_for(keys) == ".”".bytes
  _ = session.draw("\u{1b}[6n")
  expect session.sent_for(keys) == ".\u{1b}[1;2R”".bytes
  expect session.sent_for(keys) == ".\u{1b}[1;2R“".bytes
}

// Some of each kind of input that the terminal sends.
table SampleInput | bytes: Str {
  double          | "\""
  single          | "'"
  consonant       | "s"
  vowel           | "k"
  digit           | "5"
  space           | " "
  bracket         | "《"
  backspace       | "\u{7f}"
  enter           | "\r"
  left            | "\u{1b}[D"
  pick            | "\u{1b}[20~"
  hover           | "\u{1b}[<35;3;4M"
  paste           | "\u{1b}[200~(\"\u{1b}[201~"
}

test "curling changes only quote keys, each by what the editor has had" (
  samples: List<SampleInput>,
) {
  var curling = curling_session(), plain = new_session(), had = ""
  for sample in samples {
    var expected = plain.sent_for(sample.bytes).utf8_lossy()
    if sample is :double | :single {
      _ = expected.pop()
      before = (had + expected).replace(SampleInput.hover.bytes, "")
      opens = before.is_empty()
        or " \r“‘「『〈《【〔".chars.any(char => before.ends_with("{char}"))
        or [SampleInput.left, SampleInput.pick].any(key => before.ends_with(key.bytes))
      (opening, closing) = if sample is :double { ('“', '”') } else { ('‘', '’') }
      expected.push_char(if opens { opening } else { closing })
    }

    expect curling.sent_for(sample.bytes) == expected.bytes
    had.add(expected)
  }
}

// Returns what the editor is sent, with a bar at each pause. Its terminal makes a signal of ~.
fn with_pauses(keys: Str) -> Text {
  var session = new_session()
  sent = session.type_bytes(keys, "~")
  var bytes = copy sent.bytes
  for pause in reverse sent.pauses { bytes.insert(pause, '|') }
  bytes.utf8_lossy()
}

test "only the first key after a syllable that may interrupt waits for the editor" {
  key = each("\u{3}", "\u{7}", "\u{1b}\u{3}", "\u{1b}[99;5u", "~")
  expect with_pauses("{key}gks{key}{key}rk {key}") == "{key}한|{key}{key}가 |{key}"
}

test "ordinary typing never waits" {
  expect not with_pauses("rk rk\rrk\trk\nrk\u{1b}[Drk\u{1b}xrk\u{0}a\u{8}").contains("|")
}

test "a paste never waits, unless it would throw away the syllable that it finishes" {
  paste = "\u{1b}[200~a\u{3}~~\u{1b}[201~"
  expect with_pauses("rk.{paste}rk{paste}") == "가.a\u{3}~~가a\u{3}|~~"
}

// Each word is what a key of a Korean keyboard types, without Shift and then with it.
const key_caps: Str = """
  `~ 1! 2@ 3# 4$ 5% 6^ 7& 8* 9( 0) -_ =+
  qQ wW eE rR tT yY uU iI oO pP [\{ ]} \\|
  aA sS dD fF gG hH jJ kK lL ;: '"
  zZ xX cC vV bB nN mM ,< .> /?
  """

test "a key with Shift does just what its character would, in any form and any place" {
  cap = each(key_caps.words().list())
  (key, shifted) = (cap[0], cap[1])
  letters = each("", "key {Char(key)} ㅗ", "key {Char(shifted)} ㅜ")
  nieun = if key == 's' { "d" } else { "s" }
  settings = Settings { tables: tables.parse("key {nieun} ㄴ\n{letters}"), curls_quotes: true }
  short_forms = ["{key};2u", "{key};130:2u", "{key}::{key};2u", "{key};2;{shifted}u"]
  for form in short_forms[..] + ["{key}:{shifted};2u", "{shifted};2u", "27;2;{shifted}~"] {
    for before in ["", "{nieun}", "{nieun}{f9}"] {
      var extended = Session(settings, columns, rows), plain = copy extended
      got = extended.sent_for("{before}\u{1b}[{form}'\"")
      expect got.replace("\u{1b}[{form}", [shifted]) == plain.sent_for("{before}{Char(shifted)}'\"")
    }
  }
}
