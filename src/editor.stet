// The editor, which runs on a pseudo-terminal. Reading and sending never wait, so that an editor
// that prints while it's sent a long paste can't deadlock with the relay.
import exec
import net
import tasks
import unix
import ./leader { ProcessId, Status }

const read_size = 16 << 10

// How long an editor gets to read what was typed before the key that stops it.
const time_before_stop = 50ms

pub type Editor {
  leader: exec.Child,  // which stops and ends as the editor does
  group: ProcessId,
  terminal: net.ConnId,
  pub readonly unsent: List<u8> = [],  // what the pseudo-terminal hasn't had room for
  is_open: Bool = true,                // whether any process had the other side at the last read
  has_set_noflsh: Bool = false,        // whether that mode of the terminal's was the relay's doing
}

pub fn Editor.start(own_copy: Command, columns: Int, rows: Int) -> Editor {
  options = exec.Start {
    input: :terminal,
    output: :terminal,
    columns,
    rows,
    terminal_modes: own_terminal_modes(),
  }

  (child, terminal, group) = leader.start(own_copy, options)
  Editor { leader: child, group, terminal }
}

// Returns the user's settings, such as the erase key, or none if they can't be read.
fn own_terminal_modes() -> exec.TerminalModes? {
  :ok(terminal) = Exec.standard_stream(:input) else return none
  :ok(found) = Exec.modes(terminal) else return none
  var modes = found
  modes.set([:iutf8], true)  // so that erasing takes a whole syllable, and not a byte of it
  modes
}

// Waits until `read` or `send` may have something to do.
pub fn Editor.wait_for_terminal(self) {
  // A closed terminal is always ready, and nothing says when it's opened again.
  if not @is_open {
    _ = tasks.sleep(100ms)
    return
  }

  var targets: List<exec.Awaited> = [:readable(@terminal)]
  if not @unsent.is_empty() { targets.push(:writable(@terminal)) }
  if Exec.wait_for_any(targets) is :unknown { _ = tasks.sleep(5ms) }
}

pub fn Editor.queue(edit self, bytes: [u8]) {
  claim @unsent == old @unsent + bytes

  @unsent.extend(bytes)
}

// Writes as much of the queue as there's room for, up to a key that would stop the editor.
pub fn Editor.send(edit self) {
  // Just the bytes that were written leave the queue.
  claim Net.write_some.calls.size == if (old @unsent).is_empty() { 0 } else { 1 }
  claim if (old @unsent).is_empty() { @unsent.is_empty() }
  claim before Net.write_some(_, bytes) {
    not bytes.is_empty() and (old @unsent).starts_with(bytes)
  }

  claim every Net.write_some returned answer {
    if answer is :sent(count) { @unsent == (old @unsent)[count..] }
  }

  if @unsent.is_empty() { return }
  size = @prepare_to_send()
  is_before_stop = size < @unsent.size
  match Net.write_some(@terminal, @unsent[..size]) {
    :sent(count) => {
      @unsent.remove_range(0, count)

      // Some editors drop what they haven't read when they're stopped, as curses does.
      if is_before_stop and count == size { _ = tasks.sleep(time_before_stop) }
    }
    :closed => @unsent.clear()  // Nobody is left to read it.
    :secured => panic("a terminal has no TLS")
  }
}

// A terminal that turns Ctrl-Z into a signal throws away what's unread, unless it has the mode
// noflsh. So this sets that for Ctrl-Z, and takes it back for Ctrl-C and Ctrl-\. Returns how many
// of the queue's bytes to write together.
fn Editor.prepare_to_send(edit self) -> Size {
  require not @unsent.is_empty()
  claim 0 < result <= @unsent.size and @unsent == old @unsent

  :ok(modes) = Exec.modes(@terminal) else return @unsent.size
  size = 1 + (find_key(@unsent[1..], :susp, modes) else @unsent.size - 1)
  bytes = @unsent[..size]
  if find_key(bytes, :susp, modes) is not none {
    if not modes.has(:noflsh) {
      @set_noflsh(modes, true)
      @has_set_noflsh = true
    }
  } else if @has_set_noflsh
      and (find_key(bytes, :intr, modes) else find_key(bytes, :quit, modes)) is not none {
    @set_noflsh(modes, false)
  }

  size
}

// Returns the place of the first byte that the terminal would turn into this key's signal.
fn find_key(bytes: [u8], key: exec.ControlCharacter, modes: exec.TerminalModes) -> Size? {
  claim if result is some(at) { at < bytes.size }

  if modes.has(:isig) and modes.character(key) != 0 {
    bytes.find(modes.character(key))
  } else {
    none
  }
}

// This can fail only once there's no editor.
fn Editor.set_noflsh(self, current: exec.TerminalModes, is_on: Bool) {
  var modes = current
  modes.set([:noflsh], is_on)
  _ = Exec.set_modes(@terminal, modes)
}

// Returns some of what the editor has printed, which is empty if there's nothing new.
pub fn Editor.read(edit self) -> List<u8> {
  // It always looks, whatever it found before.
  claim Net.read_some called

  claim @unsent == old @unsent

  var bytes = List<u8>()
  @is_open = Net.read_some(@terminal, edit bytes, read_size) is :ok(_)
  bytes
}

// Waits for the editor to stop or end, or for a cancel.
pub fn Editor.wait_for_status(self) -> Status { leader.wait_for_status(@leader) }

// The system tells the editor of a new size. This can fail only once there's no editor to tell.
pub fn Editor.resize(self, columns: Int, rows: Int) { _ = Exec.resize(@terminal, rows, columns) }

// Signals the editor's process group, which may have ended already.
pub fn Editor.signal(self, kind: unix.SignalKind) {
  if kind is :cont { _ = Exec.signal(@leader, :cont, false) }
  _ = ProcessControl.signal_group(@group, kind)
}
