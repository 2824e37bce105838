// Keeps a key such as Ctrl-C or Ctrl-Z from destroying what was typed just before it. This module
// makes the decisions, and `editor` and `leader` carry them out. It takes three measures, since
// each covers a case that the others miss:
//
// - A pause holds the key back until the editor has read the syllable before it. That can take
//   half a second, so only the first such key after a syllable gets one.
// - The key that stops the editor begins a new write, after a short sleep. Some editors drop what
//   they haven't read when they're stopped, as curses does. That may be text with no pause after
//   it, such as Latin letters or a paste, or whose pause was given up because the editor was busy.
// - The terminal's mode noflsh keeps an unfinished line through Ctrl-Z. A program such as cat can't
//   read that line yet, so no wait would save it.
import exec { ControlCharacter, TerminalModes }
import ./control_key { needs_ctrl }
import ./input { Input }
import ./outbox { Outbox }

// At a pause, an editor that takes longer than this to read its keys is busy. It has to be
// interrupted within a second.
pub const time_to_catch_up = 500ms

// An editor can still drop a key that it has only just read, as vim does at Ctrl-C. So a pause
// lasts this much longer.
pub const time_to_use_keys = 20ms

// How long an editor gets to read what was written before the key that stops it.
pub const time_before_stop = 50ms

// The keys that the editor's terminal makes signals of, while they're on.
pub type SignalKeys { interrupt: u8?, quit: u8?, stop: u8?, are_on: Bool }

pub fn SignalKeys.of(modes: TerminalModes) -> SignalKeys {
  SignalKeys {
    interrupt: key_for(:intr, modes),
    quit: key_for(:quit, modes),
    stop: key_for(:susp, modes),
    are_on: modes.has(:isig),
  }
}

fn key_for(signal: ControlCharacter, modes: TerminalModes) -> u8? {
  key = modes.character(signal)
  if key == 0 { none } else { key }
}

// Returns the keys even if they're off. A pause is placed as a key is queued, and the editor may
// turn them on before it's written.
pub fn SignalKeys.all(self) -> List<u8> { [@interrupt, @quit, @stop].filter_map(key => key) }

// Returns where writing these bytes now would first give this key's signal.
fn SignalKeys.find(self, key: u8?, bytes: [u8]) -> Size? {
  claim if result is some(at) { at < bytes.size }

  if @are_on { bytes.find(try key) } else { none }
}

// Returns how many of these bytes to write together, so that a key that stops begins a write.
pub fn SignalKeys.write_size(self, bytes: [u8]) -> Size {
  proved require not bytes.is_empty()
  claim 0 < result <= bytes.size

  1 + (@find(@stop, bytes[1..]) else bytes.size - 1)
}

// A terminal throws away what's unread as it gives a signal, unless it has the mode noflsh. The
// relay sets that for Ctrl-Z. If it has ever had to, it clears it for Ctrl-C and Ctrl-\.
pub type NoflshSwitch { has_ever_set: Bool = false }

pub fn NoflshSwitch.new() -> NoflshSwitch { NoflshSwitch {} }

// Returns the modes to give the terminal before these bytes are written, or none to leave it alone.
pub fn NoflshSwitch.before_write(edit self, bytes: [u8], modes: TerminalModes) -> TerminalModes? {
  keys = SignalKeys.of(modes)
  if keys.find(keys.stop, bytes) is not none {
    if modes.has(:noflsh) { return none }
    @has_ever_set = true
    return with_noflsh(modes, true)
  }

  if @has_ever_set and [keys.interrupt, keys.quit].any(key => keys.find(key, bytes) is not none) {
    return with_noflsh(modes, false)
  }

  none
}

fn with_noflsh(take modes: TerminalModes, is_on: Bool) -> TerminalModes {
  modes.set([:noflsh], is_on)
  modes
}

// Decides where the pauses go. One pause protects all that was composed before it.
pub type Pacer { has_unprotected_syllable: Bool = false }

pub fn Pacer.new() -> Pacer { Pacer {} }

// Takes each input before the keyboard does, with whether there's an unfinished syllable.
pub fn Pacer.watch(edit self, input: Input, is_composing: Bool) {
  if is_composing {
    @has_unprotected_syllable = true
  } else if input.kind is :paste_start {
    // A paste waits only for a syllable that it finishes, and never for an earlier one.
    @has_unprotected_syllable = false
  }
}

// Adds what came of an input to the outbox. Any pause goes just before the input's own bytes, so a
// key that the editor isn't sent, such as the toggle, makes none.
pub fn Pacer.queue(edit self, edit outbox: Outbox, input: Input, sent: [u8], signal_keys: [u8]) {
  claim outbox.bytes == old outbox.bytes + sent

  if @has_unprotected_syllable
      and may_interrupt(input, signal_keys)
      and sent.ends_with(input.bytes) {
    outbox.add_with_pause(sent, sent.size - input.bytes.size)
    @has_unprotected_syllable = false
  } else {
    outbox.add(sent)
  }
}

// Whether the editor or its terminal may take this for an interrupt, and throw away what came with
// it. Each editor picks its own Ctrl keys for that, and `signal_keys` are the terminal's.
fn may_interrupt(input: Input, signal_keys: [u8]) -> Bool {
  match input.kind {
    :report => false
    :control(code) if needs_ctrl(code) => true
    :alt if input.bytes.any(needs_ctrl) => true
    else => input.bytes.any(byte => signal_keys.has(byte))
  }
}
