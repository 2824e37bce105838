// Splits the editor's output into characters and escape sequences, as a terminal does.

// Terminals ignore a sequence that's too long to keep, and so does this.
const max_sequence_bytes = 4096

pub type Token =
  | print(Char)
  | control(u8)
  | escape(u8?, u8)  // ESC, perhaps an intermediate byte, and a final byte
  | sequence(Sequence)
  | command(List<u8>)  // the text after ESC ]

// A control sequence. In ESC [ ? 2004 h the marker is ?, the parameters are 2004 and the final is
// h.
pub data Sequence { marker: u8?, parameters: List<u8>, intermediate: u8?, final: u8 }

// How many bytes a character that isn't ASCII has.
type CharacterSize = Int where 2 <= it <= 4

type State =
  | between
  | in_character(code: u32, missing_bytes: u8, size: CharacterSize)
  | in_escape
  | in_sequence
  | in_command
  | in_other_string

pub type Lexer { state: State = :between, body: List<u8> = [] }

pub fn Lexer.new() -> Lexer { Lexer {} }

// Whether the relay can write something of its own without breaking into the editor's output.
pub fn Lexer.is_between_tokens(self) -> Bool { @state is :between }

// Takes the next byte, and returns the token that it ends. Bytes that aren't UTF-8 are skipped.
pub fn Lexer.push(edit self, byte: u8) -> Token? {
  // What's printed may be painted back later, so it can't be Escape or another ASCII control code.
  claim if result is some(:print(char)) { char >= ' ' and char != '\u{7f}' }

  match (@state, byte) {
    (_, 0x1b) => @end_string(:in_escape)
    (_, 0x18 | 0x1a) => {
      @begin(:between)
      none
    }
    (:in_command, 0x07) => @end_string(:between)
    (:in_other_string, _) => none
    (:in_escape | :in_sequence, 0x00..=0x1f) => :control(byte)
    (:in_command, _) | (:in_escape, 0x20..=0x2f) | (:in_sequence, 0x20..=0x3f) => {
      if @body.size <= max_sequence_bytes { @body.push(byte) }
      none
    }
    (:in_escape | :in_sequence, 0x7f..=0xff) => none
    (:in_escape, _) => @end_escape(byte)
    (:in_sequence, _) => @end_sequence(byte)
    (:in_character(code, missing_bytes, size), 0x80..=0xbf) => {
      longer = (code & 0x7fff) << 6 | u32(byte & 0x3f)
      if missing_bytes > 1 {
        @state = :in_character(longer, missing_bytes - 1, size)
        return none
      }

      @state = :between
      char = try Char.of(longer)
      if char.utf8_size() == size { :print(char) } else { none }
    }
    (:between | :in_character(..), _) => @start_character(byte)
  }
}

fn Lexer.begin(edit self, state: State) {
  @state = state
  @body.clear()
}

fn Lexer.start_character(edit self, byte: u8) -> Token? {
  @state = match byte {
    0xc2..=0xdf => :in_character(byte & 0x1f, 1, 2)
    0xe0..=0xef => :in_character(byte & 0x0f, 2, 3)
    0xf0..=0xf4 => :in_character(byte & 0x07, 3, 4)
    else => :between
  }

  match byte {
    0x00..=0x1f => :control(byte)
    0x20..=0x7e => :print(Char(byte))
    else => none
  }
}

fn Lexer.end_escape(edit self, final: u8) -> Token? {
  intermediate = @body.first()
  @begin(match (intermediate, final) {
    (none, '[') => :in_sequence
    (none, ']') => :in_command
    (none, 'P' | 'X' | '^' | '_' | 'k') => :in_other_string
    else => :between
  })

  if @state is :between { :escape(intermediate, final) } else { none }
}

fn Lexer.end_sequence(edit self, final: u8) -> Token? {
  @state = :between
  var parameters = @body.take()
  if parameters.size > max_sequence_bytes { return none }
  marker = if parameters.first() is some('<'..='?') { some(parameters.remove(0)) } else { none }
  intermediate = if parameters.last() is some(0x20..=0x2f) { parameters.pop() } else { none }
  if not parameters.all(byte => byte is '0'..=';') { return none }
  :sequence(Sequence { marker, parameters, intermediate, final })
}

fn Lexer.end_string(edit self, next: State) -> Token? {
  is_command = @state is :in_command and @body.size <= max_sequence_bytes
  token: Token? = if is_command { :command(@body.take()) } else { none }
  @begin(next)
  token
}

// Returns the parameters, with 0 for one that's left out.
pub fn Sequence.numbers(self) -> List<u16> { @parameters.split(';').map(leading_number) }

// Returns the number that a parameter begins with. As in xterm, a huge one counts as the largest.
pub fn leading_number(parameter: [u8]) -> u16 {
  var number: u16 = 0
  for byte in parameter {
    digit = byte.to_digit(10) else break
    number = u16(min(Int(number) * 10 + digit, 0xffff))
  }

  number
}
