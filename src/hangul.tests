import unicode

expect Syllable.open(:g, :a).char() == '가'
expect Syllable.closed(:h, :a, :n).char() == '한'
expect Syllable.closed(:d, :a, :lg).char() == '닭'
expect Syllable.closed(:h, :i, :h).char() == '힣'
expect Syllable.lone(:consonant(:k)).char() == 'ㅋ'
expect Syllable.lone(:vowel(:yu)).char() == 'ㅠ'

// Unicode's own data joins an opening consonant and a vowel that are written apart.
test "each consonant and vowel is in Unicode's place" {
  for opening in Consonant.all {
    for vowel in Vowel.all {
      expect "{Syllable.open(opening, vowel).char()}" == unicode.nfkc("{opening.char}{vowel.char}")
    }
  }
}

test "each ending is in Unicode's place" {
  syllables = Ending.all.map(ending => Syllable.closed(:g, :a, ending).char())
  expect Text.from_chars(syllables) == "각갂갃간갅갆갇갈갉갊갋갌갍갎갏감갑값갓갔강갖갗갘같갚갛"
  expect Text.from_chars(Ending.all.map(ending => ending.char))
    == "ㄱㄲㄳㄴㄵㄶㄷㄹㄺㄻㄼㄽㄾㄿㅀㅁㅂㅄㅅㅆㅇㅈㅊㅋㅌㅍㅎ"
}
