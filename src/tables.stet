// Which letter each key types, and which letters combine. tables/dubeolsik.txt shows the format.
import ./hangul { Consonant, Ending, Letter, Part, Syllable, Vowel }

// Only a visible ASCII character can type a letter, so tables can't take away a command key.
pub type Tables {
  keys: Map<Char, Letter> = Map(),
  openings: Map<(Consonant, Consonant), Consonant> = Map(),
  vowels: Map<(Vowel, Vowel), Vowel> = Map(),
  endings: Map<(Ending, Consonant), Ending> = Map(),
}

pub table Problem | message: LogLine {
  bad_line        | "expected `key KEY LETTER`, or `opening`, `vowel` or `ending` and three letters"
  bad_key         | "a key has to be one visible ASCII character"
  not_letter      | "a key has to type a vowel, or a consonant that can open a syllable"
  not_opening     | "expected a consonant that can open a syllable"
  not_vowel       | "expected a vowel"
  not_ending      | "expected a consonant that can end a syllable"
  repeated        | "an earlier line already has this key or pair"
}

pub type InvalidTables = at_line(Int, Problem) | no_keys

const dubeolsik_file: Str = embed "../tables/dubeolsik.txt"

pub const dubeolsik: Tables = parse(dubeolsik_file) catch _ {
  panic("the built-in tables are valid")
}

pub fn parse(text: Str) -> Tables {
  var tables = Tables {}
  for index, line in text.trim_prefix("\u{feff}").lines() {
    if line.is_blank() or line.trim_start().starts_with("#") { continue }
    tables.add_line(line) catch problem { fail InvalidTables.at_line(index + 1, problem) }
  }

  if tables.keys.is_empty() { fail InvalidTables.no_keys }
  tables
}

pub fn Tables.letter(self, key: Char) -> Letter? {
  claim result == @keys.get(key)

  @keys.get(key)
}

// Returns the part that a letter starts after these, if it can.
spec fn next_part(parts: [Part], letter: Letter) -> Part? {
  match (parts, letter) {
    ([:opening(_)], :vowel(vowel)) => :vowel(vowel)
    ([:opening(_), :vowel(_)], :consonant(consonant)) => :ending(try consonant.ending)
    else => none
  }
}

// Returns what the tables say that a part becomes with one more letter, if they say.
spec fn Tables.combined(self, part: Part, letter: Letter) -> Part? {
  match (part, letter) {
    (:opening(first), :consonant(next)) => :opening(try @openings.get((first, next)))
    (:vowel(first), :vowel(next)) => :vowel(try @vowels.get((first, next)))
    (:ending(first), :consonant(next)) => :ending(try @endings.get((first, next)))
    else => none
  }
}

// Returns the syllable with one more letter, or none if the letter doesn't fit in it.
pub fn Tables.extended(self, syllable: Syllable, letter: Letter) -> Syllable? {
  spec parts = syllable.parts()
  spec last = parts.size - 1

  // The letter becomes the next part, or joins the last one as the tables say. The rest stay.
  claim if next_part(parts, letter) is some(part) {
    result is some(longer) and longer.parts() == parts + [part]
  } else if @combined(parts[last], letter) is some(part) {
    result is some(longer) and longer.parts() == parts[..last] + [part]
  } else {
    result is none
  }

  match (syllable, letter) {
    (:lone(:consonant(first)), :consonant(next)) =>
      :lone(:consonant(try @openings.get((first, next))))
    (:lone(:consonant(opening)), :vowel(vowel)) => :open(opening, vowel)
    (:lone(:vowel(first)), :vowel(next)) => :lone(:vowel(try @vowels.get((first, next))))
    (:lone(:vowel(_)), :consonant(_)) => none
    (:open(opening, first), :vowel(next)) => :open(opening, try @vowels.get((first, next)))
    (:open(opening, vowel), :consonant(last)) => :closed(opening, vowel, try last.ending)
    (:closed(opening, vowel, first), :consonant(next)) =>
      :closed(opening, vowel, try @endings.get((first, next)))
    (:closed(..), :vowel(_)) => none
  }
}

fn Tables.add_line(edit self, line: Str) {
  match line.words().list() {
    ["key", key, letter] => add_new(edit @keys, parse_key(key), parse_letter(letter))
    ["opening", first, next, both] =>
      add_new(edit @openings, (parse_opening(first), parse_opening(next)), parse_opening(both))
    ["vowel", first, next, both] =>
      add_new(edit @vowels, (parse_vowel(first), parse_vowel(next)), parse_vowel(both))
    ["ending", first, next, both] =>
      add_new(edit @endings, (parse_ending(first), parse_opening(next)), parse_ending(both))
    else => fail Problem.bad_line
  }
}

fn add_new<K: Key + Plain, V: Plain>(edit entries: Map<K, V>, key: K, value: V) {
  if entries.has(key) { fail Problem.repeated }
  entries[key] = value
}

fn parse_key(word: Str) -> Char {
  [key] = word.char_list() else fail Problem.bad_key
  if key is not '!'..='~' { fail Problem.bad_key }
  key
}

fn parse_letter(word: Str) -> Letter {
  if Vowel.all.first_where(vowel => "{vowel.char}" == word) is some(vowel) { return :vowel(vowel) }
  :consonant(parse_opening(word) catch _ { fail Problem.not_letter })
}

fn parse_opening(word: Str) -> Consonant {
  Consonant.all.first_where(consonant => "{consonant.char}" == word) else fail Problem.not_opening
}

fn parse_vowel(word: Str) -> Vowel {
  Vowel.all.first_where(vowel => "{vowel.char}" == word) else fail Problem.not_vowel
}

fn parse_ending(word: Str) -> Ending {
  Ending.all.first_where(ending => "{ending.char}" == word) else fail Problem.not_ending
}
