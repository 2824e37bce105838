// The loop that carries bytes between the terminal and the editor.
import io
import system
import tasks
import unix
import ./editor { Editor }
import ./keyboard { Settings }
import ./session { Session }

const read_size = 4 << 10

// Beyond this, the rest of a paste waits in the terminal until the editor has caught up.
const max_unsent_bytes = 64 << 10

type Relay { editor: Editor, session: Session, last_typed: MonotonicTime }

// The terminal can't be read or written any more.
pub data TerminalLost {}

// Runs the editor to its end, and returns its exit code.
pub fn run(command: Command, take settings: Settings) -> u8 {
  (columns, rows) = terminal_size()
  var relay = Relay {
    editor: Editor.start(command, columns, rows),
    session: Session(settings),
    last_typed: Clock.monotonic(),
  }

  if Terminal.set_input_mode(:raw) is :failed(_) { fail TerminalLost {} }
  show(relay.session.enter())
  exit_code = relay.carry()
  show(relay.session.leave())
  _ = Terminal.set_input_mode(:normal)
  exit_code
}

fn terminal_size() -> (Int, Int) {
  if Terminal.size(:output) is :ok(columns, rows) { (columns, rows) } else { (80, 24) }
}

fn Relay.carry(edit self) -> u8 {
  loop {
    is_reading = @editor.unsent.size < max_unsent_bytes
    time_left = if is_reading { @time_left() } else { forever }
    (_, typed, status) = tasks.race(
      () => @editor.wait_for_terminal(),
      () => if is_reading { read_keys(time_left) } else { idle() },
      () => @editor.wait_for_status(),
    )

    var keys = typed

    // Bytes may have come while the relay was busy, so look again before giving up on them.
    is_due = is_reading and @time_left() <= 0s
    if is_due and keys is :quiet { keys = read_keys(1ms) }
    match keys {
      :bytes(bytes) => {
        @last_typed = Clock.monotonic()
        @editor.send(@session.type_bytes(bytes))
      }
      :quiet => @editor.send(if is_due { @session.time_out() } else { [] })
      :lost => fail TerminalLost {}
    }

    show(@session.draw(@editor.read()))
    if status is :ended(code) {
      @show_the_rest()
      return code
    }
  }
}

// Returns the time until an unfinished escape sequence has to be passed on as it is.
fn Relay.time_left(self) -> Duration {
  patience = @session.patience() else return forever
  max(@last_typed + patience - Clock.monotonic(), 0s)
}

// Shows what the editor printed last. A process that it left behind may go on printing for ever, so
// this reads no more than a pseudo-terminal can hold.
fn Relay.show_the_rest(edit self) {
  var room = 128 << 10
  while room > 0 {
    output = @editor.read()
    if output.is_empty() { return }
    show(@session.draw(output))
    room -= output.size
  }
}

type Keys = bytes(List<u8>) | quiet | lost

fn read_keys(wait: Duration) -> Keys {
  match tasks.limit_waits(wait, () => Stdin.read(read_size)) {
    :ok(bytes) => :bytes(bytes)
    :timed_out | :canceled => :quiet
    :closed | :failed(_) | :malformed => :lost
  }
}

fn idle() -> Keys {
  _ = tasks.sleep(forever)
  :quiet
}

fn show(bytes: [u8]) {
  if not bytes.is_empty() {
    io.write_stdout(bytes) catch _ { fail TerminalLost {} }
  }
}
