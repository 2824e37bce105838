// All that the relay knows between the terminal and the editor. It does no input or output.
import ./decoder { Decoder }
import ./display { Display }
import ./input { Input }
import ./keyboard { Keyboard, Settings }

pub type Session { decoder: Decoder, keyboard: Keyboard, display: Display }

pub fn Session.new(take settings: Settings) -> Session {
  Session { decoder: Decoder(), keyboard: Keyboard(settings), display: Display() }
}

// Returns the bytes that set the terminal up.
pub fn Session.enter(self) -> List<u8> { @display.enter() }

// Returns the bytes that leave the terminal as the editor alone would have.
pub fn Session.leave(self) -> List<u8> { @display.leave() }

// Takes what the editor printed, which may be nothing, and returns the bytes for the terminal.
pub fn Session.draw(edit self, output: [u8]) -> List<u8> { @display.pass_on(output) }

// Takes what the terminal sent, and returns the bytes for the editor.
pub fn Session.type_bytes(edit self, bytes: [u8]) -> List<u8> {
  var sent = List<u8>()
  for byte in bytes { sent.append(@press_all(@decoder.push(byte))) }
  sent
}

// Returns how long after the terminal's last bytes `time_out` is due, if it is.
pub fn Session.patience(self) -> Duration? { @decoder.patience() }

// Stops waiting for the rest of an escape sequence, and returns the bytes for the editor.
pub fn Session.time_out(edit self) -> List<u8> { @press_all(@decoder.flush()) }

// Returns the unfinished syllable's bytes for the editor, when no more keys will come.
pub fn Session.finish(edit self) -> List<u8> { @keyboard.finish() }

fn Session.press_all(edit self, inputs: [Input]) -> List<u8> {
  var sent = List<u8>()
  for each in inputs { sent.append(@keyboard.press(each, @display.wants_markers)) }
  sent
}
