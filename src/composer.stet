// Assembles letters into syllables.
import ./hangul { Letter, Syllable }
import ./tables { Tables }

// A letter that was typed, and what the syllable became with it.
pub data Step { letter: Letter, syllable: Syllable }

// The unfinished syllable. It keeps a step for each letter, so that the last can be taken back.
pub type Composer { pub readonly tables: Tables, pub readonly steps: List<Step> = [] }
  // The syllable is made of exactly these letters, in this order.
  claim if @steps.size > 0 { @steps[0].syllable == :lone(@steps[0].letter) }
  claim every at in 1..@steps.size {
    @tables.extended(@steps[at - 1].syllable, @steps[at].letter) == @steps[at].syllable
  }

pub fn Composer.new(take tables: Tables) -> Composer { Composer { tables } }

pub fn Composer.pending(self) -> Syllable? {
  claim if @steps.is_empty() { result is none } else { result == @steps[@steps.size - 1].syllable }

  @steps.last()?.syllable
}

// Whether the letters of `before` and then `letter` are just those of `finished` and then `after`.
pub spec fn is_handed_on(
  before: [Step],
  letter: Letter,
  finished: Syllable?,
  after: [Step],
) -> Bool {
  count = before.size + 1 - after.size
  0 <= count <= before.size
    and (if count == 0 { finished is none } else { finished == before[count - 1].syllable })
    and (every at in 0..after.size - 1 { after[at].letter == before[count + at].letter })
    and after[after.size - 1].letter == letter
}

// A syllable is finished only by a letter that doesn't fit in it. A vowel after an ending then
// takes the last consonant along, and nothing else moves a letter.
pub spec fn is_split_rightly(
  tables: Tables,
  before: [Step],
  letter: Letter,
  finished: Syllable?,
  after: [Step],
) -> Bool {
  last = before.last() else return finished is none
  if tables.extended(last.syllable, letter) is not none {
    finished is none
  } else if last.syllable is :closed(..) and letter is :vowel(_) {
    finished is not none and after.size == 2 and after[1].syllable is :open(..)
  } else {
    finished is not none and after.size == 1
  }
}

// Adds a letter, and returns the syllable that this finishes, if it does.
pub fn Composer.add(edit self, letter: Letter) -> Syllable? {
  // No letter is lost, doubled or moved past another.
  claim is_handed_on(old @steps, letter, result, @steps)

  claim is_split_rightly(@tables, old @steps, letter, result, @steps)

  last = @steps.last() else {
    @steps = [first_step(letter)]
    return none
  }

  if @tables.extended(last.syllable, letter) is some(syllable) {
    @steps.push(Step { letter, syllable })
    return none
  }

  if (last.syllable, last.letter, letter) is (:closed(..), :consonant(pulled), :vowel(vowel)) {
    without_last = @steps[@steps.size - 2].syllable
    @steps = [first_step(last.letter), Step { letter, syllable: :open(pulled, vowel) }]
    return without_last
  }

  @steps = [first_step(letter)]
  last.syllable
}

// Returns the syllable without the consonant that a vowel would pull off, and that consonant.
pub fn Composer.split_ending(self) -> (Syllable, Letter)? {
  claim (result is not none) == (@pending() is some(:closed(..)))

  // The two are the whole syllable, so no letter is lost or doubled.
  claim if result is some((rest, last)) {
    last is :consonant(_)
      and last == @steps.last()?.letter
      and @tables.extended(rest, last) == @pending()
  }

  [.., before, last] = @steps else return none
  if last.syllable is :closed(..) { (before.syllable, last.letter) } else { none }
}

// Takes back the last letter. Returns false if there's none.
pub fn Composer.remove_letter(edit self) -> Bool {
  claim result == ((old @steps).size > 0)
  claim @steps == (old @steps)[..max((old @steps).size - 1, 0)]

  @steps.pop() is not none
}

// Returns the unfinished syllable as it stands, and forgets it.
pub fn Composer.finish(edit self) -> Syllable? {
  claim result == (old self).pending() and @pending() is none

  syllable = @pending()
  @steps.clear()
  syllable
}

fn first_step(letter: Letter) -> Step { Step { letter, syllable: :lone(letter) } }
