fn letters_of(keys: Str) -> Text {
  letters = keys.char_list().filter_map(key => dubeolsik.letter(key))
  Text.from_chars(letters.map(letter => Syllable.lone(letter).char()))
}

test "the built-in keys are those of a Korean keyboard" {
  expect letters_of("abcdefghijklmnopqrstuvwxyz")
    == "ㅁㅠㅊㅇㄷㄹㅎㅗㅑㅓㅏㅣㅡㅜㅐㅔㅂㄱㄴㅅㅕㅍㅈㅌㅛㅋ"
  expect letters_of("ABCDEFGHIJKLMNOPQRSTUVWXYZ")
    == "ㅁㅠㅊㅇㄸㄹㅎㅗㅑㅓㅏㅣㅡㅜㅒㅖㅃㄲㄴㅆㅕㅍㅉㅌㅛㅋ"
  expect letters_of("1 ;.é") == ""
}

test "letters combine only as the tables say" {
  expect dubeolsik.extended(:open(:g, :o), :vowel(:a)) == :open(:g, :wa)
  expect dubeolsik.extended(:open(:g, :a), :vowel(:o)) is none
  expect dubeolsik.extended(:closed(:d, :a, :l), :consonant(:g)) == :closed(:d, :a, :lg)
  expect dubeolsik.extended(:closed(:d, :a, :g), :consonant(:r)) is none
  expect dubeolsik.extended(:lone(:consonant(:g)), :consonant(:g)) is none
  expect dubeolsik.extended(:open(:g, :a), :consonant(each(:dd, :bb, :jj))) is none
}

test "supplied tables take the place of the built-in ones" {
  tables = parse("\u{feff}# Mine\r\n\r\nkey # ㄱ\r\n  opening\tㄱ ㄱ ㄲ\r\n")
  expect tables.letter('#') == :consonant(:g)
  expect tables.letter('r') is none
  expect tables.extended(:lone(:consonant(:g)), :consonant(:g)) == :lone(:consonant(:gg))
  expect tables.extended(:open(:g, :o), :vowel(:a)) is none
}

expect parse("# nothing\n") fails :no_keys
expect parse("key r") fails :at_line(1, :bad_line)
expect parse("\nkey rr ㄱ") fails :at_line(2, :bad_key)
expect parse("key \u{1b} ㄱ") fails :at_line(1, :bad_key)
expect parse("key r ㄳ") fails :at_line(1, :not_letter)
expect parse("key r ㄱ\nkey r ㄴ") fails :at_line(2, :repeated)
expect parse("opening ㄱ ㅅ ㄳ") fails :at_line(1, :not_opening)
expect parse("vowel ㅗ ㅏ 와") fails :at_line(1, :not_vowel)
expect parse("ending ㄷ ㄷ ㄸ") fails :at_line(1, :not_ending)
