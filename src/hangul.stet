// The letters of Korean, and the syllables that Unicode makes of them.

// The consonants that can end a syllable, in Unicode's order.
pub table Ending | char: Char {
  g              | 'ㄱ'
  gg             | 'ㄲ'
  gs             | 'ㄳ'
  n              | 'ㄴ'
  nj             | 'ㄵ'
  nh             | 'ㄶ'
  d              | 'ㄷ'
  l              | 'ㄹ'
  lg             | 'ㄺ'
  lm             | 'ㄻ'
  lb             | 'ㄼ'
  ls             | 'ㄽ'
  lt             | 'ㄾ'
  lp             | 'ㄿ'
  lh             | 'ㅀ'
  m              | 'ㅁ'
  b              | 'ㅂ'
  bs             | 'ㅄ'
  s              | 'ㅅ'
  ss             | 'ㅆ'
  ng             | 'ㅇ'
  j              | 'ㅈ'
  ch             | 'ㅊ'
  k              | 'ㅋ'
  t              | 'ㅌ'
  p              | 'ㅍ'
  h              | 'ㅎ'
}

// The consonants that can open a syllable, in Unicode's order. Three of them can't end one.
pub table Consonant | char: Char | ending: Ending? {
  g                 | 'ㄱ'       | :g
  gg                | 'ㄲ'       | :gg
  n                 | 'ㄴ'       | :n
  d                 | 'ㄷ'       | :d
  dd                | 'ㄸ'       | none
  r                 | 'ㄹ'       | :l
  m                 | 'ㅁ'       | :m
  b                 | 'ㅂ'       | :b
  bb                | 'ㅃ'       | none
  s                 | 'ㅅ'       | :s
  ss                | 'ㅆ'       | :ss
  ng                | 'ㅇ'       | :ng
  j                 | 'ㅈ'       | :j
  jj                | 'ㅉ'       | none
  ch                | 'ㅊ'       | :ch
  k                 | 'ㅋ'       | :k
  t                 | 'ㅌ'       | :t
  p                 | 'ㅍ'       | :p
  h                 | 'ㅎ'       | :h
}

// A consonant is the same letter at either end of a syllable.
claim every consonant: Consonant {
  if consonant.ending is some(ending) { ending.char == consonant.char }
}

// The vowels, in Unicode's order.
pub table Vowel | char: Char {
  a             | 'ㅏ'
  ae            | 'ㅐ'
  ya            | 'ㅑ'
  yae           | 'ㅒ'
  eo            | 'ㅓ'
  e             | 'ㅔ'
  yeo           | 'ㅕ'
  ye            | 'ㅖ'
  o             | 'ㅗ'
  wa            | 'ㅘ'
  wae           | 'ㅙ'
  oe            | 'ㅚ'
  yo            | 'ㅛ'
  u             | 'ㅜ'
  wo            | 'ㅝ'
  we            | 'ㅞ'
  wi            | 'ㅟ'
  yu            | 'ㅠ'
  eu            | 'ㅡ'
  ui            | 'ㅢ'
  i             | 'ㅣ'
}

// What one key types.
pub type Letter = consonant(Consonant) | vowel(Vowel)

// A syllable, or a letter that isn't part of one yet. A closed syllable has an ending.
pub type Syllable = lone(Letter) | open(Consonant, Vowel) | closed(Consonant, Vowel, Ending)

// One of the three places in a syllable, and what's in it.
pub type Part = opening(Consonant) | vowel(Vowel) | ending(Ending)

pub spec fn Syllable.parts(self) -> [Part] {
  match self {
    :lone(:consonant(opening)) => [:opening(opening)]
    :lone(:vowel(vowel)) => [:vowel(vowel)]
    :open(opening, vowel) => [:opening(opening), :vowel(vowel)]
    :closed(opening, vowel, ending) => [:opening(opening), :vowel(vowel), :ending(ending)]
  }
}

// No part of a syllable is lost in its character.
pub proof fn syllables_differ(one: Syllable, other: Syllable) {
  claim if one != other { one.char() != other.char() }
}

// Each vowel has a code point with no ending, and then one for each ending.
const codes_per_vowel = 28
const codes_per_opening = 21 * codes_per_vowel

pub fn Syllable.char(self) -> Char {
  claim result is 'ㄱ'..='ㅣ' | '가'..='힣'

  match self {
    :lone(:consonant(consonant)) => consonant.char
    :lone(:vowel(vowel)) => vowel.char
    :open(opening, vowel) => precomposed(opening, vowel, none)
    :closed(opening, vowel, ending) => precomposed(opening, vowel, ending)
  }
}

fn precomposed(opening: Consonant, vowel: Vowel, ending: Ending?) -> Char {
  ending_offset = if ending is some(last) { Int(last) + 1 } else { 0 }
  code = Int('가') + Int(opening) * codes_per_opening + Int(vowel) * codes_per_vowel + ending_offset
  Char.of(u32(code)) else never
}
