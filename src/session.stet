// All that the relay knows between the terminal and the editor. It does no input or output.
must not panic

import ./decoder { Decoder }
import ./display { Display }
import ./input { Input }
import ./keyboard { Keyboard, Settings }
import ./screen { Dimension }
import ./wrapping { Position }

const where_is_the_cursor: Str = "\u{1b}[6n"

// The relay's own question to the terminal. The editor mustn't get the answer, even if it's late.
type Question = not_asked | awaited | overdue | answered(Position)

pub type Session {
  decoder: Decoder,
  keyboard: Keyboard,
  display: Display,
  question: Question = :not_asked,
}

pub fn Session.new(take settings: Settings, columns: Dimension, rows: Dimension) -> Session {
  Session { decoder: Decoder(), keyboard: Keyboard(settings), display: Display(columns, rows) }
}

// Returns the bytes that set the terminal up.
pub fn Session.enter(self) -> List<u8> { @display.enter() }

// Returns the bytes that leave the terminal as the editor alone would have.
pub fn Session.leave(edit self) -> List<u8> { @display.leave() }

// Returns the bytes that ask the terminal what a new size has done to its text, if that's in doubt.
// A terminal that hasn't answered the last question isn't asked another.
pub fn Session.ask(edit self, columns: Dimension, rows: Dimension) -> List<u8> {
  if @question is not :not_asked or not @display.should_ask(columns, rows) { return [] }
  @question = :awaited
  copy where_is_the_cursor.bytes
}

// Whether `resize` had better wait until the answer has been given to `type_bytes`.
pub fn Session.awaits_answer(self) -> Bool { @question is :awaited }

// Follows the terminal to a new size, and returns the bytes for it.
pub fn Session.resize(edit self, columns: Dimension, rows: Dimension) -> List<u8> {
  reported: Position? = if @question is :answered(position) { position } else { none }
  @question = if @question is :awaited | :overdue { :overdue } else { :not_asked }
  @display.resize(columns, rows, reported)
}

// Takes what the editor printed, which may be nothing, and returns the bytes for the terminal.
pub fn Session.draw(edit self, output: [u8]) -> List<u8> {
  @display.update(output, @keyboard.pending().map(syllable => syllable.char()))
}

// Takes what the terminal sent, and returns the bytes for the editor.
pub fn Session.type_bytes(edit self, bytes: [u8]) -> List<u8> {
  var sent = List<u8>()
  for byte in bytes { sent.append(@press_all(@decoder.push(byte))) }
  sent
}

// Returns how long after the terminal's last bytes `time_out` is due, if it is.
pub fn Session.patience(self) -> Duration? { @decoder.patience() }

// Stops waiting for the rest of an escape sequence, and returns the bytes for the editor.
pub fn Session.time_out(edit self) -> List<u8> { @press_all(@decoder.flush()) }

// Returns the unfinished syllable's bytes for the editor, when no more keys will come.
pub fn Session.finish(edit self) -> List<u8> { @keyboard.finish() }

fn Session.press_all(edit self, inputs: [Input]) -> List<u8> {
  var sent = List<u8>()
  for each in inputs { sent.append(@press(each)) }
  sent
}

fn Session.press(edit self, input: Input) -> List<u8> {
  if @question is :awaited | :overdue and input.cursor_position() is some(position) {
    @question = if @question is :awaited { :answered(position) } else { :not_asked }
    return []
  }

  @keyboard.press(input, @display.wants_markers)
}
