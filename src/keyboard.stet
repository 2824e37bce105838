// Decides what the editor is sent for each key.
import ./composer { Composer, is_handed_on }
import ./hangul { Letter, Syllable }
import ./input { Input }
import ./tables { Tables }
import ./toggle { Toggle, ctrl_space }

pub data Settings {
  tables: Tables,
  toggle: Toggle = ctrl_space,
  // whether Escape switches to Latin, for an editor whose commands are letters
  is_modal: Bool = false,
}

pub type Keyboard {
  pub readonly composer: Composer,
  pub readonly is_korean: Bool,
  toggle: Toggle,
  is_modal: Bool,

  // Fixed when a paste starts, so that the editor gets both of its markers or neither.
  marks_paste: Bool = false,
}

pub fn Keyboard.new(take settings: Settings) -> Keyboard {
  claim result.pending() is none and result.is_korean == not (old settings).is_modal
  claim identical(result.settings(), old settings)

  Settings { tables, toggle, is_modal } = take settings
  Keyboard { composer: Composer(tables), is_korean: not is_modal, toggle, is_modal }
}

pub spec fn Keyboard.settings(self) -> Settings {
  Settings { tables: @composer.tables, toggle: @toggle, is_modal: @is_modal }
}

pub fn Keyboard.pending(self) -> Syllable? { @composer.pending() }

// Returns the bytes for the editor. `wants_markers` is whether it has asked for bracketed paste.
pub fn Keyboard.press(edit self, input: Input, wants_markers: Bool) -> List<u8> {
  spec unfinished = (old self).pending()
  spec letter = (old self).letter_for(input)
  spec steps = old @composer.steps

  // A letter joins the syllable, and the editor gets only what that finishes.
  claim if letter is some(typed) {
    any finished: Syllable? {
      result == encoded(finished) and is_handed_on(steps, typed, finished, @composer.steps)
    }
  }

  // Backspace takes one letter and sends nothing, or else there's no letter and it's sent.
  claim if input.kind is :backspace {
    if unfinished is none {
      result == input.bytes and @pending() is none
    } else {
      result.is_empty() and @composer.steps == steps[..steps.size - 1]
    }
  }

  // Any other key, and a paste's text, goes unchanged, after the syllable.
  claim if letter is none
      and input.kind is :character(_) | :escape | :control(_) | :other | :pasted {
    result
      == encoded(unfinished) + if input.kind == :control(@toggle.code) { [] } else { input.bytes }
  }

  // So does a paste's marker, if the editor wants it.
  claim if input.kind is :paste_start {
    @marks_paste == wants_markers
  } else {
    @marks_paste == old @marks_paste
  }

  claim if input.kind is :paste_start | :paste_end {
    result == encoded(unfinished) + if @marks_paste { input.bytes } else { [] }
  }

  // A syllable that has been sent is gone, so it can't be sent again.
  claim if letter is none and input.kind is not :backspace | :report { @pending() is none }

  // The terminal's answers don't cut a syllable short.
  claim if input.kind is :report { result == input.bytes and @composer.steps == steps }

  // Only the toggle changes the mode, and for a modal editor, Escape.
  claim @is_korean
    == if input.kind == :control(@toggle.code) {
      not old @is_korean
    } else {
      old @is_korean and not (@is_modal and input.kind is :escape)
    }

  claim identical(@settings(), (old self).settings())

  if @letter_for(input) is some(typed) { return encoded(@composer.add(typed)) }
  is_passed_on = match input.kind {
    :report => return input.bytes
    :backspace => return if @composer.remove_letter() { [] } else { input.bytes }
    :control(code) if code == @toggle.code => {
      @is_korean = not @is_korean
      false
    }
    :escape => {
      if @is_modal { @is_korean = false }
      true
    }
    :paste_start => {
      @marks_paste = wants_markers
      @marks_paste
    }
    :paste_end => @marks_paste
    :character(_) | :control(_) | :other | :pasted => true
  }

  var bytes = @finish()
  if is_passed_on { bytes.extend(input.bytes) }
  bytes
}

// Returns the bytes of the unfinished syllable, and forgets it.
pub fn Keyboard.finish(edit self) -> List<u8> {
  claim result == encoded((old self).pending()) and @pending() is none

  encoded(@composer.finish())
}

fn Keyboard.letter_for(self, input: Input) -> Letter? {
  // No command key and no pasted text is ever composed, and nor is anything in Latin.
  claim if result is not none { input.kind is :character(_) and @is_korean }

  // In Korean, every key that the tables have is.
  claim if @is_korean and input.kind is :character(key) { result == @composer.tables.letter(key) }

  if @is_korean and input.kind is :character(key) { @composer.tables.letter(key) } else { none }
}

// Returns a syllable in UTF-8, in which all Korean letters and syllables take three bytes.
fn encoded(syllable: Syllable?) -> List<u8> {
  // What's composed can't be taken for one of the editor's commands, which are ASCII.
  claim result.size == (if syllable is none { 0 } else { 3 }) and result.all(byte => byte >= 0x80)
  claim if syllable is some(whole) { result.decode_char(0) == (whole.char(), 3) }

  whole = syllable else return []
  copy "{whole.char()}".bytes
}
