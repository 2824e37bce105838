import unicode
import ./drawing { columns, pane_after, rows }
import ./tables

fn new_session() -> Session {
  Session(Settings { tables: tables.dubeolsik }, columns, rows)
}

// Few letters, so that they often combine.
table Key   | bytes: Str | letter: Str = "" {
  g         | "r"        | "ㄱ"
  l         | "f"        | "ㄹ"
  s         | "t"        | "ㅅ"
  dd        | "E"        | "ㄸ"
  a         | "k"        | "ㅏ"
  o         | "h"        | "ㅗ"
  i         | "l"        | "ㅣ"
  backspace | "\u{7f}"
  enter     | "\r"
  left      | "\u{1b}[D"
}

// Takes text apart into the letters that type it, by Unicode's data and not by the program's.
fn letters_of(text: Str) -> Text {
  var letters = unicode.nfkd(text)
  endings = [
    ("\u{11a8}", "ㄱ"),
    ("\u{11af}", "ㄹ"),
    ("\u{11ba}", "ㅅ"),
    ("\u{11aa}", "ㄱㅅ"),
    ("\u{11b0}", "ㄹㄱ"),
    ("\u{11b3}", "ㄹㅅ"),
  ]
  vowels = [("\u{116a}", "ㅗㅏ"), ("\u{116c}", "ㅗㅣ")]
  for (joined, parts) in endings[..] + vowels {
    letters = letters.replace(joined, unicode.nfkd(parts))
  }

  letters
}

// The editor here deletes nothing, so each Backspace that reaches it is kept as a key.
test "the editor gets every letter once and in order, unless it was erased" (keys: List<Key>) {
  var session = new_session(), got = List<u8>(), expected = ""
  for key in keys {
    is_unfinished = letters_of(got.utf8_lossy()) != letters_of(expected)
    got.append(session.type_bytes(key.bytes))
    if key == :backspace and is_unfinished {
      _ = expected.pop()
    } else if key.letter.is_empty() {
      expected.add(key.bytes)
      expect letters_of(got.utf8_lossy()) == letters_of(expected)
    } else {
      expected.add(key.letter)
    }
  }

  got.append(session.finish())
  expect letters_of(got.utf8_lossy()) == letters_of(expected)
}

test "in Latin, the editor gets whatever the terminal sent" (typed: List<u8>) {
  var keys = Decoder()
  has_toggle = typed.flat_map(byte => keys.push(byte)).any(key => key.kind == :control(0))
  if has_toggle { return }

  var session = Session(Settings { tables: tables.dubeolsik, is_modal: true }, columns, rows)
  _ = session.draw("\u{1b}[?2004h")
  expect session.type_bytes(typed) + session.time_out() == typed
}

test "the preview follows the cursor as the editor echoes" {
  var session = new_session(), pane = pane_after(""), seen = List<Text>()
  for key in "ekfrk\u{7f}\u{7f}".bytes {
    echo = session.type_bytes([key])
    _ = pane.push(session.draw([]))
    _ = pane.push(session.draw(echo))
    seen.push(copy pane.frame(0).text().trim())
  }

  expect seen == ["ㄷ", "다", "달", "닭", "달가", "달ㄱ", "달"]
}
