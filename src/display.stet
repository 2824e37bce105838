// Passes the editor's output to the terminal, and adds what the relay needs of its own.
import ./lexer { Lexer, Token }

// Bracketed paste stays on whatever the editor asks for, since only that tells a paste from typing.
const bracketed_paste: u16 = 2004
const mark_pastes: Str = "\u{1b}[?2004h"
const stop_marking_pastes: Str = "\u{1b}[?2004l"

pub type Display {
  lexer: Lexer = Lexer(),
  pub readonly wants_markers: Bool = false,  // whether the editor has asked for bracketed paste
}

pub fn Display.new() -> Display { Display {} }

// Returns the bytes that set the terminal up.
pub fn Display.enter(self) -> List<u8> { copy mark_pastes.bytes }

// Returns the bytes that undo all that the relay has done to the terminal.
pub fn Display.leave(self) -> List<u8> { copy stop_marking_pastes.bytes }

// Takes what the editor printed, and returns the bytes for the terminal.
pub fn Display.pass_on(edit self, output: [u8]) -> List<u8> {
  var shown = List<u8>()
  for byte in output {
    shown.push(byte)
    token = @lexer.push(byte) else continue
    if asks_for_markers(token) is some(is_wanted) {
      @wants_markers = is_wanted
      if not is_wanted { shown.extend(mark_pastes) }
    }
  }

  shown
}

// Returns whether the token turns bracketed paste on or off, or none if it does neither.
fn asks_for_markers(token: Token) -> Bool? {
  match token {
    :escape(none, 'c') => false
    :sequence(sequence)
      if sequence.marker == '?'
        and sequence.intermediate is none
        and sequence.final is 'h' | 'l'
        and sequence.numbers().has(bracketed_paste) => sequence.final == 'h'
    else => none
  }
}
