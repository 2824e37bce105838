// The editor, which runs on a pseudo-terminal. Reading and sending never wait, so that an editor
// that prints while it's sent a long paste can't deadlock with the relay.
import exec
import net
import system
import tasks
import unix

const read_size = 16 << 10

pub type Editor {
  child: exec.Child,
  terminal: net.ConnId,
  pub readonly unsent: List<u8> = [],  // what the pseudo-terminal hasn't had room for
  is_open: Bool = true,                // whether any process had the other side at the last read
}

pub type Status = running | stopped | ended(u8)

pub type NotStarted = not_runnable | failed(system.FsError)

pub fn Editor.start(command: Command, columns: Int, rows: Int) -> Editor {
  options = exec.Start {
    input: :terminal,
    output: :terminal,
    error: :terminal,
    columns,
    rows,
    terminal_modes: own_terminal_modes(),
    passes_inherited_fds: true,  // for an argument such as <(git show)

    // If the relay is killed, the editor still gets to write its recovery file.
    parent_death_signal: :hup,
  }

  child = match exec.start(command, options) {
    :started(started) => started
    :not_runnable => fail NotStarted.not_runnable
    :failed(cause) => fail NotStarted.failed(cause)
  }

  terminal = Exec.stream(child, :input) else panic("the editor's input is a terminal")
  Editor { child, terminal }
}

// Returns the user's settings, such as the erase key, or none if they can't be read.
fn own_terminal_modes() -> exec.TerminalModes? {
  :ok(terminal) = Exec.standard_stream(:input) else return none
  :ok(found) = Exec.modes(terminal) else return none
  var modes = found
  modes.set([:iutf8], true)  // so that erasing takes a whole syllable, and not a byte of it
  modes
}

// Waits until `read` or `send` may have something to do.
pub fn Editor.wait_for_terminal(self) {
  // A closed terminal is always ready, and nothing says when it's opened again.
  if not @is_open {
    _ = tasks.sleep(100ms)
    return
  }

  var targets: List<exec.Awaited> = [:readable(@terminal)]
  if not @unsent.is_empty() { targets.push(:writable(@terminal)) }
  if Exec.wait_for_any(targets) is :unknown { _ = tasks.sleep(5ms) }
}

pub fn Editor.queue(edit self, bytes: [u8]) {
  claim @unsent == old @unsent + bytes

  @unsent.extend(bytes)
}

// Writes as much of the queue as there's room for.
pub fn Editor.send(edit self) {
  // Just the bytes that were written leave the queue.
  claim Net.write_some.calls.size == if (old @unsent).is_empty() { 0 } else { 1 }
  claim if (old @unsent).is_empty() { @unsent.is_empty() }
  claim before Net.write_some(_, bytes) { bytes == old @unsent }
  claim every Net.write_some returned answer {
    if answer is :sent(count) { @unsent == (old @unsent)[count..] }
  }

  if @unsent.is_empty() { return }
  match Net.write_some(@terminal, @unsent) {
    :sent(count) => @unsent.remove_range(0, count)
    :closed => @unsent.clear()  // Nobody is left to read it.
    :secured => panic("a terminal has no TLS")
  }
}

// Returns some of what the editor has printed, which is empty if there's nothing new.
pub fn Editor.read(edit self) -> List<u8> {
  // It always looks, whatever it found before.
  claim Net.read_some called

  claim @unsent == old @unsent

  var bytes = List<u8>()
  @is_open = Net.read_some(@terminal, edit bytes, read_size) is :ok(_)
  bytes
}

// Waits for the editor to stop or end, or for a cancel. The code is the one that a shell would
// give.
pub fn Editor.wait_for_status(self) -> Status {
  match Exec.wait(@child) {
    :exited(code) => :ended(u8.of(code) else panic("an exit code is a byte"))
    :killed(signal) => :ended(
      if 0 < signal < 128 { u8(128 + signal) } else { panic("a signal's number is below 128") }
    )
    :stopped(_) => :stopped
    :closed => panic("the editor's end is asked for only once")
    :timed_out | :canceled | :malformed => :running
  }
}

// The system tells the editor of a new size. This can fail only once there's no editor to tell.
pub fn Editor.resize(self, columns: Int, rows: Int) { _ = Exec.resize(@terminal, rows, columns) }

// Signals the editor's process group, which may have ended already.
pub fn Editor.signal(self, kind: unix.SignalKind) { _ = Exec.signal(@child, kind, true) }
