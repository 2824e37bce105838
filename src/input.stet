// What the terminal can send, and what each sequence of bytes means.
import ./wrapping { Position }

pub const escape: u8 = 0x1b
pub const paste_start: Str = "\u{1b}[200~"
pub const paste_end: Str = "\u{1b}[201~"
const focus_lost: Str = "\u{1b}[O"

pub type Kind =
  | character(Char)  // a visible character that's ASCII, or that a sequence names
  | space
  | backspace
  | escape
  | alt           // a key with Alt, which is sent as Escape and then that key
  | control(u8)   // any other key that's an ASCII control code, such as Enter or Ctrl-S
  | keypad(Char)  // a digit, a sign or Enter, if the editor has asked for those as sequences
  | arrow(Direction)
  | f9
  | f3_or_position  // F3 with a modifier, unless somebody has asked where the cursor is
  | other_key       // any other key, a click, or a sequence that was cut off
  | text_byte       // one byte of text that isn't ASCII
  | focus_lost      // It finishes a syllable as a key does, since an editor may save then.
  | report          // what else nobody pressed, such as the answer to a question of the editor's
  | paste_start
  | pasted
  | paste_end

pub type Direction = up | down | right | left

// One key, report or piece of a paste, with the bytes that it came as.
pub data Input { kind: Kind, bytes: List<u8> }

// Returns the visible character that a key types, if it types one.
pub fn Input.character(self) -> Char? {
  // So no other key, and no pasted text, is ever curled.
  claim if result is not none { @kind is :character(_) | :keypad(_) }
  claim if @kind is :character(key) { result == key }

  match @kind {
    :character(key) => key
    :keypad(key) if key != '\r' => key
    else => none
  }
}

// Reads the terminal's answer to ESC [ 6 n, which counts from 1.
pub fn Input.cursor_position(self) -> Position? {
  // No letter, Backspace, control key or pasted text is taken for one.
  claim if result is not none {
    @kind is :report | :f3_or_position and @bytes.starts_with("\u{1b}[") and @bytes.ends_with("R")
  }

  if @kind is not :report | :f3_or_position { return none }
  (row, some(column)) =
    (try (try @bytes.strip_prefix("\u{1b}[")).strip_suffix("R")).cut(';') else return none
  Position { row: try place_numbered(row), column: try place_numbered(column) }
}

fn place_numbered(digits: [u8]) -> Size? { Size.of((try digits.parse_digits(10)) - 1) }

// Returns the meaning of a whole sequence, or a single byte, that isn't inside a paste.
pub fn kind_of(bytes: [u8]) -> Kind {
  // Every visible character can type a letter, and both of the codes for Backspace erase one.
  claim if bytes is [byte] {
    (result == :character(Char(byte))) == (byte is '!'..='~')
      and (result is :backspace) == (byte is 0x08 | 0x7f)
      and result is not :report
  }

  // A paste begins at its marker, and nowhere else.
  claim (result is :paste_start) == (bytes == paste_start.bytes)
  claim result is not :pasted | :paste_end

  // No key is taken for a lost focus or for text, which count differently for the next quote.
  claim (result is :focus_lost) == (bytes == "\u{1b}[O".bytes)
  claim (result is :text_byte) == (bytes is [0x80..=0xff])

  match bytes {
    [0x80..=0xff] => :text_byte
    [byte] => kind_of_byte(byte)
    [_, _] => :alt
    [_, 'O', final] if final is 'M' | 'j'..='y' => :keypad(Char(final - 0x40))
    [_, 'O', 'X'] => :keypad('=')
    [_, 'O', final] => arrow_for(final) else :other_key
    [_, '[', ..] => kind_of_control_sequence(bytes)
    [_, ']' | 'P' | '_', ..] => :report
    else => :other_key
  }
}

fn kind_of_byte(byte: u8) -> Kind {
  match byte {
    0x08 | 0x7f => :backspace
    0x1b => :escape
    0x00..=0x1f => :control(byte)
    ' ' => :space
    '!'..='~' => :character(Char(byte))
    else => :other_key
  }
}

table arrow_for(final: u8) -> Kind? {
  'A'  => :arrow(:up)
  'B'  => :arrow(:down)
  'C'  => :arrow(:right)
  'D'  => :arrow(:left)
  else => none
}

// What isn't known to be a report counts as a key, since a key must never overtake a syllable.
fn kind_of_control_sequence(bytes: [u8]) -> Kind {
  if bytes == paste_start.bytes { return :paste_start }
  if bytes == focus_lost.bytes { return :focus_lost }
  if bytes.size < 3 { return :other_key }
  if bytes is [_, _, final] and arrow_for(final) is some(arrow) { return arrow }
  body = bytes[2..bytes.size - 1]
  if kind_of_extended_key(body, bytes[bytes.size - 1]) is some(kind) { return kind }
  numbers = body.trim_chars(markers).split(';').map(field => field.parse_digits(10))
  match (body.first(), bytes[bytes.size - 1]) {
    (some('M'), _) => kind_of_mouse_event(body.get(1).map(button => Int(button) - 32))
    (some('<'), _) => kind_of_mouse_event(numbers.first() else none)
    (some('?' | '>'), _) | (some(_), 'n' | 't' | 'y') => :report
    (_, 'R') if numbers is [some(row), some(column)] => kind_of_position(row, column)
    (none, 'I') => :report  // The window has gained the focus.
    else => :other_key
  }
}

// A cursor position near the start of row 1 has the same bytes as F3 with modifiers.
fn kind_of_position(row: Int, column: Int) -> Kind {
  if row != 1 or column == 1 or column > 16 { :report } else { :f3_or_position }
}

const markers = ascii_set("<?>")

// A move with no button held is a report, and any other event is a click.
fn kind_of_mouse_event(button: Int?) -> Kind {
  if button is some(bits) and (bits & 0b1110_0011) == 0b0010_0011 { :report } else { :other_key }
}

// Editors such as vim, Neovim and Helix ask the terminal to send some ordinary keys as sequences.
// xterm's form is 27;MODIFIERS;KEY~ and kitty's is KEY:SHIFTED;MODIFIERS:EVENT;TEXT u. F9 and the
// arrows may have those modifiers too. Returns none if the sequence is in none of these forms.
fn kind_of_extended_key(body: [u8], final: u8) -> Kind? {
  if body.first() is not some('0'..='9') { return none }
  fields = fields_of(body)
  if fields is [_, [_, some(3)], ..] { return :report }  // A key was released.
  modifiers = if fields is [_, [some(number), ..], ..] { number } else { 1 }
  text: Int? = if fields is [_, _, [code]] { code } else { none }
  match (fields[..], final) {
    ([[some(27)], _, [some(key)]], '~') => kind_of_key(key, none, modifiers)
    ([[some(key), some(shifted), ..], ..], 'u') => kind_of_key(key, shifted, modifiers)
    ([[some(key), ..], ..], 'u') => kind_of_key(key, shifted_sign(key, text), modifiers)
    ([[some(20)], ..], '~') if held_keys(modifiers) == 0 => :f9
    ([[some(1)], ..], _) if held_keys(modifiers) == 0 => arrow_for(final)
    else => none
  }
}

// The digits and signs of a standard Korean keyboard, and what Shift makes of each.
const plain_signs: Str = "`1234567890-=[]\\;',./"
const shifted_signs: Str = "~!@#$%^&*()_+\{}|:\"<>?"

// Returns what such a key types with Shift. `text` is what it typed, if the terminal says.
fn shifted_sign(key: Int, text: Int?) -> Int? {
  at = try plain_signs.bytes.find(try u8.of(key))
  text else Int(shifted_signs[at])
}

fn fields_of(body: [u8]) -> List<List<Int?>> {
  body.split(';').map(field => field.split(':').map(part => part.parse_digits(10)))
}

// Returns the sum of 1 for Shift, 2 for Alt, 4 for Ctrl and so on. `modifiers` is one more than
// that, and has two more bits for Caps Lock and Num Lock.
fn held_keys(modifiers: Int) -> Int? {
  if modifiers < 1 { none } else { (modifiers - 1) & 0b11_1111 }
}

// kitty has numbers of its own for the keypad.
fn kind_of_keypad_key(key: Int) -> Kind? {
  match key {
    57399..=57416 => :keypad(Char("0123456789./*-+\r=,"[key - 57399]))
    57417 => :arrow(:left)
    57418 => :arrow(:right)
    57419 => :arrow(:up)
    57420 => :arrow(:down)
    else => none
  }
}

fn kind_of_key(key: Int, shifted: Int?, modifiers: Int) -> Kind {
  // These are Shift, Ctrl, Caps Lock and their like, pressed by themselves.
  if key is 57358..=57360 | 57441..=57454 { return :report }
  held = held_keys(modifiers) else return :other_key
  if held == 0 and kind_of_keypad_key(key) is some(kind) { return kind }
  if held == 0 and beyond_ascii(key) is some(char) { return :character(char) }
  if held == 1 and beyond_ascii(shifted else key) is some(char) { return :character(char) }
  byte = u8.of(key) else return :other_key
  match (held, byte.upper_ascii()) {
    (0, _) => kind_of_byte(byte)
    (1, upper) => kind_of_byte(u8.of(shifted else upper) else return :other_key)
    (2 | 3, _) => :alt
    (4, ' ') => :control(0)
    (4, upper) if upper is '@'..='_' => kind_of_byte(upper - 0x40)

    // Three control codes take Shift too. A terminal may name the key without it.
    (5, _) => match u8.of(shifted else key) {
      some('@' | '2') => :control(0x00)
      some('^' | '6') => :control(0x1e)
      some('_' | '-') => :control(0x1f)
      else => :other_key
    }
    else => :other_key
  }
}

// Returns a key's character, if that isn't ASCII. kitty's keys in the private area type none.
fn beyond_ascii(key: Int) -> Char? {
  if key < 0xa0 or key is 0xe000..=0xf8ff { none } else { Char.of(try u32.of(key)) }
}
