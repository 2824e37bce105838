// The relay's writes to the terminal. They wait for a slow terminal for as long as it takes, until
// the relay has to end. From then on, a frozen terminal mustn't keep the editor from saving.
import system
import tasks

// How long one write may take once the relay has to end.
const time_to_show = 1s

type State = open | closing | lost

pub type Output { state: State = :open }

// The terminal has gone, or a signal has asked the relay to end.
pub data Interrupted {}

pub fn Output.new() -> Output { Output {} }

// Says that the relay has to end.
pub fn Output.hurry(edit self) {
  if @state is :open { @state = :closing }
}

// A signal cuts this short only if the terminal is frozen, since half of an escape sequence would
// garble the screen.
pub fn Output.show(edit self, bytes: [u8]) {
  if bytes.is_empty() { return }
  if @state is :open {
    match Stdout.write_unbuffered(bytes, time_to_show.ms()) {
      :done => return
      :canceled | :timed_out => @state = :closing  // Nothing has been written yet.
      :torn(_) | :failed(_) | :malformed => @state = :lost
    }
  }

  if @state is :closing
      and tasks.uncanceled(time_to_show, () => Stdout.write_unbuffered(bytes, 0)) is :done {
    return
  }

  @state = :lost
  fail Interrupted {}
}

// For the last output, when the terminal may have gone already.
pub fn Output.show_if_possible(edit self, bytes: [u8]) {
  @show(bytes) catch Interrupted(_) {}
}
