// Decides what the editor is sent for each key.
import ./choices { Choices }
import ./composer { Composer, is_handed_on, is_split_rightly }
import ./hangul { Letter, Syllable }
import ./input { Input }
import ./menu { Action, Entry, Menu, action_for }
import ./quotes { Context, opens_after }
import ./tables { Tables }
import ./control_key { ControlKey, ctrl_space }

pub data Settings {
  tables: Tables,
  choices: Choices = choices.built_in,
  toggle: ControlKey = ctrl_space,
  pick: ControlKey? = none,  // the key that opens the list in place of F9
  // whether Escape switches to Latin, for an editor whose commands are letters
  is_modal: Bool = false,
  curls_quotes: Bool = false,
}

pub type Keyboard {
  pub readonly composer: Composer,
  pub readonly is_korean: Bool,
  pub readonly menu: Menu? = none,
  choices: Choices,
  toggle: ControlKey,
  pick: ControlKey?,
  is_modal: Bool,
  curls_quotes: Bool,
  context: Context = Context(),  // only kept up to date if quotes are curled

  // Fixed when a paste starts, so that the editor gets both of its markers or neither.
  passes_markers: Bool = false,
}
  // A list never outlives its syllable.
  claim if @menu is not none { @composer.steps.size > 0 }

pub fn Keyboard.new(take settings: Settings) -> Keyboard {
  claim result.pending() is none and result.is_korean == not (old settings).is_modal
  claim identical(result.settings(), old settings)
  claim result.context.text.is_empty()

  Settings { tables, choices, toggle, pick, is_modal, curls_quotes } = take settings
  Keyboard {
    composer: Composer(tables),
    is_korean: not is_modal,
    choices,
    toggle,
    pick,
    is_modal,
    curls_quotes,
  }
}

pub spec fn Keyboard.settings(self) -> Settings {
  Settings {
    tables: @composer.tables,
    choices: @choices,
    toggle: @toggle,
    pick: @pick,
    is_modal: @is_modal,
    curls_quotes: @curls_quotes,
  }
}

pub fn Keyboard.pending(self) -> Syllable? { @composer.pending() }

// One input, the keyboard before and after it, and what the editor was sent for it.
pub spec data Press {
  before: Keyboard,
  input: Input,
  wants_markers: Bool,
  sent: List<u8>,
  after: Keyboard,
}

// All the rules of typing.
pub spec fn Press.keeps_rules(self) -> Bool {
  opaque

  (if @is_for_list() {
    @works_list_rightly() and @after.is_korean == @before.is_korean
  } else {
    // Any other key closes the list, and then does what it would have done with none.
    @after.menu == (if @input.kind is :report { @before.menu } else { none })
      and @sends_rightly()
      and @switches_rightly()
  })
    and (if @before.curls_quotes { @after.context.text == @text_for_next_quote() })
    and identical(@after.settings(), @before.settings())
    // The editor gets both of a paste's markers or neither.
    and @after.passes_markers
      == if @input.kind is :paste_start { @wants_markers } else { @before.passes_markers }
}

spec fn Press.is_pick_key(self) -> Bool {
  if @before.pick is some(key) { @input.kind == :control(key.code) } else { @input.kind is :f9 }
}

// Whether the key opens the list or works it.
spec fn Press.is_for_list(self) -> Bool {
  match @input.kind {
    :character('0'..='9') | :keypad('0'..='9' | '\r') | :control('\r') => @before.menu is not none
    :arrow(_) | :space | :escape | :backspace => @before.menu is not none
    else => @is_pick_key() and @before.pending() is not none
  }
}

spec fn Press.works_list_rightly(self) -> Bool {
  menu = @before.menu else return @keeps_syllable() and @before.is_new_list(@after.menu)
  action: Action = match @input.kind {
    :control('\r') | :keypad('\r') => :pick_current
    :character(digit) | :keypad(digit) => :pick_numbered(Int(digit) - Int('0'))
    :arrow(direction) => :move(if direction is :right | :down { :next } else { :previous })
    :escape | :backspace => :close
    else => :move(:next_page)
  }

  // The choice goes in place of its letters. They're then gone, and so is the list.
  if menu.picked_by(action) is some(entry) {
    return @sent == encoded(entry.rest) + entry.choice.text.bytes
      and @after.pending() is none
      and @after.menu is none
  }

  @keeps_syllable() and match action {
    :close => @after.menu is none
    :move(move) => @after.menu is some(moved) and moved.is_after(menu, move)
    else => @after.menu == menu
  }
}

spec fn Press.keeps_syllable(self) -> Bool {
  @sent.is_empty() and @after.composer.steps == @before.composer.steps
}

spec fn Keyboard.is_new_list(self, menu: Menu?) -> Bool {
  if menu is some(list) {
    list.current == 0 and @are_offered(list.entries)
  } else {
    @are_offered([])
  }
}

// Whether these are the choices of an ending's last consonant, and then the syllable's own.
spec fn Keyboard.are_offered(self, entries: [Entry]) -> Bool {
  syllable = @pending() else return entries.is_empty()
  (rest, last) = @composer.split_ending() else return @are_choices_of(syllable, none, entries)
  count = @choices.for_reading(Syllable.lone(last).char()).size
  count <= entries.size
    and @are_choices_of(:lone(last), rest, entries[..count])
    and @are_choices_of(syllable, none, entries[count..])
}

spec fn Keyboard.are_choices_of(
  self,
  reading: Syllable,
  rest: Syllable?,
  entries: [Entry],
) -> Bool {
  listed = @choices.for_reading(reading.char())
  entries.size == listed.size and every at in 0..entries.size {
    entries[at].choice == listed[at] and entries[at].rest == rest
  }
}

spec fn Press.sends_rightly(self) -> Bool {
  (steps, new_steps) = (@before.composer.steps, @after.composer.steps)

  // A letter joins the syllable, and the editor gets only what that finishes.
  if @before.letter_for(@input) is some(letter) {
    return any finished: Syllable? {
      @sent == encoded(finished)
        and is_handed_on(steps, letter, finished, new_steps)
        and is_split_rightly(@before.composer.tables, steps, letter, finished, new_steps)
    }
  }

  if @quote() is some(quote) { return @sends_syllable_then(quote.bytes) }

  match @input.kind {
    // The terminal's answers don't cut a syllable short.
    :report => @sent == @input.bytes and new_steps == steps

    // Backspace takes one letter and sends nothing, if there's a letter to take.
    :backspace if steps.size > 0 => @sent.is_empty() and new_steps == steps[..steps.size - 1]

    // The toggle is kept from the editor, and so is a paste's marker unless the editor wants it.
    :control(code) if code == @before.toggle.code => @sends_syllable_then([])
    :paste_start | :paste_end if not @after.passes_markers => @sends_syllable_then([])

    // Any other key, and a paste's text, goes unchanged.
    else => @sends_syllable_then(@input.bytes)
  }
}

// What a quote key that isn't a letter is curled to. It goes by the syllable that it finishes, too.
spec fn Press.quote(self) -> Str? {
  if not (@before.curls_quotes and @before.is_korean) { return none }
  opens = opens_after(@before.context.text + encoded(@before.pending()))
  match (try @input.character(), opens) {
    ('"', true) => "“"
    ('"', false) => "”"
    ('\'', true) => "‘"
    ('\'', false) => "’"
    else => none
  }
}

// The text that the editor has had since the toggle, or another key that types none.
spec fn Press.text_for_next_quote(self) -> [u8] {
  text = @before.context.text
  if @is_for_list() or @before.letter_for(@input) is not none or @quote() is not none {
    return text + @sent
  }

  with_syllable = text + encoded(@before.pending())
  match @input.kind {
    :report => text
    :backspace => if @before.pending() is none { text + [0x7f] } else { text }
    :paste_start | :paste_end | :focus_lost => with_syllable
    :pasted | :text_byte => text + @sent
    else => if @input.character() is some(char) { with_syllable + "{char}".bytes } else { [] }
  }
}

// The unfinished syllable goes first. It's then gone, so it can't be sent again.
spec fn Press.sends_syllable_then(self, bytes: [u8]) -> Bool {
  @sent == encoded(@before.pending()) + bytes and @after.pending() is none
}

// Only the toggle changes the mode, and for a modal editor, Escape.
spec fn Press.switches_rightly(self) -> Bool {
  @after.is_korean == match @input.kind {
    :control(code) if code == @before.toggle.code => not @before.is_korean
    :escape | :alt if @before.is_modal => false
    else => @before.is_korean
  }
}

// Returns the bytes for the editor. `wants_markers` is whether it has asked for bracketed paste.
// This and `send_after_syllable` are inline because they run for each byte of a paste.
pub inline fn Keyboard.press(edit self, input: Input, wants_markers: Bool) -> List<u8> {
  claim Press { before: old self, input, wants_markers, sent: result, after: self }.keeps_rules()

  // A quote is never lost, doubled or of the other kind, and is straight unless I asked otherwise.
  claim if input.character() is some(key)
      and key is '"' | '\''
      and (old self).letter_for(input) is none {
    syllable = encoded((old self).pending())
    if not (@curls_quotes and old @is_korean) {
      result == syllable + input.bytes
    } else if key == '"' {
      result == syllable + "“".bytes or result == syllable + "”".bytes
    } else {
      result == syllable + "‘".bytes or result == syllable + "’".bytes
    }
  }

  if input.kind is :report { return input.bytes }
  if @list_action(input) is some(action) { return @work_list(action) }
  if @is_pick_key(input) and @pending() is not none {
    @menu = Menu.open(@offered())
    return []
  }

  @menu = none
  if @letter_for(input) is some(typed) { return @noted(encoded(@composer.add(typed))) }
  if input.kind is :backspace and @composer.remove_letter() { return [] }

  @switch_mode(input)
  if input.kind is :paste_start { @passes_markers = wants_markers }
  @send_after_syllable(input)
}

fn Keyboard.is_toggle(self, input: Input) -> Bool { input.kind == :control(@toggle.code) }

fn Keyboard.switch_mode(edit self, input: Input) {
  if @is_toggle(input) { @is_korean = not @is_korean }
  if @is_modal and input.kind is :escape | :alt { @is_korean = false }
}

// Returns the unfinished syllable, and then what the editor gets for a command key or a paste.
inline fn Keyboard.send_after_syllable(edit self, input: Input) -> List<u8> {
  var bytes = if @pending() is none { [] } else { @noted(@finish()) }
  if @quote_for(input) is some(quote) { return bytes + @noted(copy quote.bytes) }
  if @curls_quotes { @context.add_input(input) }
  if @is_passed_on(input) { bytes.extend(input.bytes) }
  bytes
}

fn Keyboard.is_passed_on(self, input: Input) -> Bool {
  if input.kind is :paste_start | :paste_end { @passes_markers } else { not @is_toggle(input) }
}

fn Keyboard.quote_for(self, input: Input) -> Str? {
  if @curls_quotes and @is_korean { @context.curled(try input.character()) } else { none }
}

// Returns text that's on its way to the editor. If quotes are curled, the next one goes by it.
fn Keyboard.noted(edit self, take text: List<u8>) -> List<u8> {
  if @curls_quotes { @context.add(text) }
  text
}

fn Keyboard.is_pick_key(self, input: Input) -> Bool {
  input.kind == if @pick is some(key) { :control(key.code) } else { :f9 }
}

// Returns none unless the list is open, and this is one of its keys.
fn Keyboard.list_action(self, input: Input) -> Action? {
  if @menu is none { return none }
  if @is_pick_key(input) { :move(:next_page) } else { action_for(input.kind) }
}

fn Keyboard.offered(self) -> List<Entry> {
  claim @are_offered(result)

  syllable = @pending() else return []
  own = @entries_for(syllable, none)
  (rest, last) = @composer.split_ending() else return own
  @entries_for(:lone(last), rest) + own
}

fn Keyboard.entries_for(self, reading: Syllable, rest: Syllable?) -> List<Entry> {
  @choices.for_reading(reading.char()).map(choice => Entry { rest, choice })
}

// Returns the bytes for the editor.
fn Keyboard.work_list(edit self, action: Action) -> List<u8> {
  edit menu = @menu else return []
  if menu.picked_by(action) is some(entry) {
    _ = @finish()
    return @noted(encoded(entry.rest) + entry.choice.text.bytes)
  }

  if action is :move(move) { menu.move(move) }
  if action is :close { @menu = none }
  []
}

// Returns the bytes of the unfinished syllable, and forgets it and its list.
pub fn Keyboard.finish(edit self) -> List<u8> {
  claim result == encoded((old self).pending()) and @pending() is none

  @menu = none
  encoded(@composer.finish())
}

fn Keyboard.letter_for(self, input: Input) -> Letter? {
  // No command key and no pasted text is ever composed, and nor is anything in Latin.
  claim if result is not none { input.kind is :character(_) and @is_korean }

  // In Korean, every key that the tables have is.
  claim if @is_korean and input.kind is :character(key) { result == @composer.tables.letter(key) }

  if @is_korean and input.kind is :character(key) { @composer.tables.letter(key) } else { none }
}

// Returns a syllable in UTF-8, in which all Korean letters and syllables take three bytes.
pub fn encoded(syllable: Syllable?) -> List<u8> {
  // What's composed can't be taken for one of the editor's commands, which are ASCII.
  claim result.size == (if syllable is none { 0 } else { 3 }) and result.all(byte => byte >= 0x80)
  claim if syllable is some(whole) { result.decode_char(0) == (whole.char(), 3) }

  whole = syllable else return []
  copy "{whole.char()}".bytes
}
