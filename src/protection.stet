// Keeps a key such as Ctrl-C or Ctrl-Z from destroying the syllable that was typed before it.
import ./control_key { needs_ctrl }
import ./input { Input }
import ./outbox { Outbox }

// Decides where the pauses go. One pause protects all that was composed before it.
pub type Pacer { has_unprotected_syllable: Bool = false }

pub fn Pacer.new() -> Pacer { Pacer {} }

// Takes each input before the keyboard does, with whether there's an unfinished syllable.
pub fn Pacer.watch(edit self, input: Input, is_composing: Bool) {
  if is_composing {
    @has_unprotected_syllable = true
  } else if input.kind is :paste_start {
    // A paste waits only for a syllable that it finishes, and never for an earlier one.
    @has_unprotected_syllable = false
  }
}

// Adds what came of an input to the outbox. Any pause goes just before the input's own bytes, so a
// key that the editor isn't sent, such as the toggle, makes none.
pub fn Pacer.queue(edit self, edit outbox: Outbox, input: Input, sent: [u8], signal_keys: [u8]) {
  claim outbox.bytes == old outbox.bytes + sent

  if @has_unprotected_syllable
      and may_interrupt(input, signal_keys)
      and sent.ends_with(input.bytes) {
    outbox.add_with_pause(sent, sent.size - input.bytes.size)
    @has_unprotected_syllable = false
  } else {
    outbox.add(sent)
  }
}

// Whether the editor or its terminal may take this for an interrupt, and throw away what came with
// it. Each editor picks its own Ctrl keys for that, and `signal_keys` are the terminal's.
fn may_interrupt(input: Input, signal_keys: [u8]) -> Bool {
  match input.kind {
    :report => false
    :control(code) if needs_ctrl(code) => true
    :alt if input.bytes.any(needs_ctrl) => true
    else => input.bytes.any(byte => signal_keys.has(byte))
  }
}
