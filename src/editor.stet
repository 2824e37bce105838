// The editor, which runs on a pseudo-terminal. Reading and sending never wait, so that an editor
// that prints while it's sent a long paste can't deadlock with the relay.
import exec
import net
import tasks
import unix
import ./leader { ProcessId, Status }

const read_size = 16 << 10

pub type Editor {
  leader: exec.Child,  // which stops and ends as the editor does
  group: ProcessId,
  terminal: net.ConnId,
  pub readonly unsent: List<u8> = [],  // what the pseudo-terminal hasn't had room for
  is_open: Bool = true,                // whether any process had the other side at the last read
}

pub fn Editor.start(own_copy: Command, columns: Int, rows: Int) -> Editor {
  options = exec.Start {
    input: :terminal,
    output: :terminal,
    columns,
    rows,
    terminal_modes: own_terminal_modes(),
  }

  (child, terminal, group) = leader.start(own_copy, options)
  Editor { leader: child, group, terminal }
}

// Returns the user's settings, such as the erase key, or none if they can't be read.
fn own_terminal_modes() -> exec.TerminalModes? {
  :ok(terminal) = Exec.standard_stream(:input) else return none
  :ok(found) = Exec.modes(terminal) else return none
  var modes = found
  modes.set([:iutf8], true)  // so that erasing takes a whole syllable, and not a byte of it
  modes
}

// Waits until `read` or `send` may have something to do.
pub fn Editor.wait_for_terminal(self) {
  // A closed terminal is always ready, and nothing says when it's opened again.
  if not @is_open {
    _ = tasks.sleep(100ms)
    return
  }

  var targets: List<exec.Awaited> = [:readable(@terminal)]
  if not @unsent.is_empty() { targets.push(:writable(@terminal)) }
  if Exec.wait_for_any(targets) is :unknown { _ = tasks.sleep(5ms) }
}

pub fn Editor.queue(edit self, bytes: [u8]) {
  claim @unsent == old @unsent + bytes

  @unsent.extend(bytes)
}

// Writes as much of the queue as there's room for.
pub fn Editor.send(edit self) {
  // Just the bytes that were written leave the queue.
  claim Net.write_some.calls.size == if (old @unsent).is_empty() { 0 } else { 1 }
  claim if (old @unsent).is_empty() { @unsent.is_empty() }
  claim before Net.write_some(_, bytes) { bytes == old @unsent }
  claim every Net.write_some returned answer {
    if answer is :sent(count) { @unsent == (old @unsent)[count..] }
  }

  if @unsent.is_empty() { return }
  match Net.write_some(@terminal, @unsent) {
    :sent(count) => @unsent.remove_range(0, count)
    :closed => @unsent.clear()  // Nobody is left to read it.
    :secured => panic("a terminal has no TLS")
  }
}

// Returns some of what the editor has printed, which is empty if there's nothing new.
pub fn Editor.read(edit self) -> List<u8> {
  // It always looks, whatever it found before.
  claim Net.read_some called

  claim @unsent == old @unsent

  var bytes = List<u8>()
  @is_open = Net.read_some(@terminal, edit bytes, read_size) is :ok(_)
  bytes
}

// Waits for the editor to stop or end, or for a cancel.
pub fn Editor.wait_for_status(self) -> Status { leader.wait_for_status(@leader) }

// The system tells the editor of a new size. This can fail only once there's no editor to tell.
pub fn Editor.resize(self, columns: Int, rows: Int) { _ = Exec.resize(@terminal, rows, columns) }

// Signals the editor's process group, which may have ended already.
pub fn Editor.signal(self, kind: unix.SignalKind) {
  if kind is :cont { _ = Exec.signal(@leader, :cont, false) }
  _ = ProcessControl.signal_group(@group, kind)
}
