import ./hangul { Consonant, Ending, Vowel }

// Types the keys, where < is Backspace. Returns the finished text, a bar and the unfinished one.
fn typed(keys: Str) -> Text {
  var composer = Composer(tables.dubeolsik), text = ""
  for key in keys.chars {
    if key == '<' {
      if not composer.remove_letter() { text.add("<") }
    } else if composer.add(tables.dubeolsik.letter(key) else panic("it's a letter")) is some(done) {
      text.push_char(done.char())
    }
  }

  if composer.pending() is some(pending) { "{text}|{pending.char()}" } else { "{text}|" }
}

expect typed("gksrmf") == "한|글"
expect typed("dkssudgktpdy") == "안녕하세|요"
expect typed("Rhc") == "|꽃"
expect typed("qnpfr") == "|뷁"

test "a vowel pulls the last consonant into a new syllable" {
  expect typed("rks") == "|간"
  expect typed("rksk") == "가|나"
  expect typed("ekfrk") == "달|가"
  expect typed("djqtj") == "업|서"
  expect typed("dlTj") == "이|써"
  expect typed("dlTdj") == "있|어"
}

test "letters that make no syllable stand alone" {
  expect typed("zzz") == "ㅋㅋ|ㅋ"
  expect typed("bb") == "ㅠ|ㅠ"
  expect typed("hk") == "|ㅘ"
  expect typed("krk") == "ㅏ|가"
  expect typed("rkk") == "가|ㅏ"
  expect typed("rkE") == "가|ㄸ"
}

test "Backspace takes back one letter at a time" {
  expect List.filled_by(7, count => typed("qnpfr" + "<".repeat(count)))
    == ["|뷁", "|뷀", "|붸", "|부", "|ㅂ", "|", "<|"]
  expect typed("R<") == "|"
  expect typed("rksk<") == "가|ㄴ"
  expect typed("rksk<<<") == "가<|"
  expect typed("ekfr<a") == "|닮"
}

// How a Korean typist spells a letter that has no key of its own.
fn spelling(letter: Char) -> Text {
  pairs: Str = "ㅘㅗㅏ ㅙㅗㅐ ㅚㅗㅣ ㅝㅜㅓ ㅞㅜㅔ ㅟㅜㅣ ㅢㅡㅣ ㄳㄱㅅ ㄵㄴㅈ ㄶㄴㅎ ㄺㄹㄱ ㄻㄹㅁ ㄼㄹㅂ ㄽㄹㅅ ㄾㄹㅌ ㄿㄹㅍ ㅀㄹㅎ ㅄㅂㅅ"
  for pair in pairs.words() {
    if pair.strip_prefix("{letter}") is some(parts) { return parts }
  }

  "{letter}"
}

fn keys_for(opening: Consonant, vowel: Vowel, ending: Ending?) -> Text {
  letters = "ㅂㅈㄷㄱㅅㅛㅕㅑㅐㅔㅁㄴㅇㄹㅎㅗㅓㅏㅣㅋㅌㅊㅍㅠㅜㅡㅃㅉㄸㄲㅆㅒㅖ".char_list()
  keys = "qwertyuiopasdfghjklzxcvbnmQWERTOP".char_list()
  spelled = "{opening.char}{spelling(vowel.char)}{ending.map(last => spelling(last.char)) else ""}"
  Text.from_chars(
    spelled.char_list().map(letter => keys[letters.find(letter) else panic("it has a key")])
  )
}

test "all 11,172 syllables can be typed" {
  endings: List<Ending?> = [none] + Ending.all.map(ending => some(ending))
  var code: u32 = 0xac00
  for opening in Consonant.all {
    for vowel in Vowel.all {
      for ending in endings {
        expect typed(keys_for(opening, vowel, ending)) == "|{Char.of(code) else '?'}"
        code += 1
      }
    }
  }

  expect code == 0xac00 + 11_172
}

test "any word comes out as it was spelled" (word: List<(Consonant, Vowel, Ending?)>) {
  var keys = "", expected = ""
  for (opening, vowel, ending) in word {
    keys.add(keys_for(opening, vowel, ending))
    syllable: Syllable = if ending is some(last) {
      :closed(opening, vowel, last)
    } else {
      :open(opening, vowel)
    }

    expected.push_char(syllable.char())
  }

  expect typed(keys).replace("|", "") == expected
}
