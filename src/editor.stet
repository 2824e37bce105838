// The editor, which runs on a pseudo-terminal. Reading never waits for output, and sending never
// waits for room, so an editor that prints while it's sent a long paste can't deadlock with the
// relay. Sending does sleep briefly before a key that stops the editor, as `protection` explains.
import exec
import net
import tasks
import unix
import ./copies { ProcessId, Status }
import ./leader_link { LeaderLink }
import ./outbox { Outbox }
import ./protection { NoflshSwitch, SignalKeys, time_before_stop }

const read_size = 16 << 10

pub type Editor {
  leader: LeaderLink,
  group: ProcessId,
  terminal: net.ConnId,
  pub readonly unsent: Outbox = Outbox(),  // what's waiting for room, or for a pause to end
  awaits_progress: Bool = false,  // whether the leader has been asked about this pause
  is_open: Bool = true,  // whether any process had the other side at the last read
  noflsh: NoflshSwitch = NoflshSwitch(),
}

pub fn Editor.start(own_copy: Command, columns: Int, rows: Int) -> Editor {
  options = exec.Start {
    input: :terminal,
    output: :terminal,
    columns,
    rows,
    terminal_modes: own_terminal_modes(),
  }

  (leader, terminal, group) = leader_link.start(own_copy, options)
  Editor { leader, group, terminal }
}

// Returns the user's settings, such as the erase key, or none if they can't be read.
fn own_terminal_modes() -> exec.TerminalModes? {
  :ok(terminal) = Exec.standard_stream(:input) else return none
  :ok(found) = Exec.modes(terminal) else return none
  var modes = found
  modes.set([:iutf8], true)  // so that erasing takes a whole syllable, and not a byte of it
  modes
}

// Waits until `read`, `send` or `follow_pause` may have something to do.
pub fn Editor.wait_for_terminal(self) {
  // A closed terminal is always ready, and nothing says when it's opened again.
  if not @is_open {
    _ = tasks.sleep(100ms)
    return
  }

  var targets: List<exec.Awaited> = [:readable(@terminal)]
  if @awaits_progress {
    targets.push(:readable(@leader.answers.id()))
  } else if not @unsent.bytes.is_empty() {
    targets.push(:writable(@terminal))
  }

  if Exec.wait_for_any(targets) is :unknown { _ = tasks.sleep(5ms) }
}

pub fn Editor.queue(edit self, more: Outbox) {
  claim @unsent.bytes == old @unsent.bytes + more.bytes

  @unsent.append(more)
}

// Writes as much of the queue as there's room for, up to a pause or a key that stops the editor.
pub fn Editor.send(edit self) {
  // Just the bytes that were written leave the queue.
  claim Net.write_some.calls.size == if (old @unsent).ready().is_empty() { 0 } else { 1 }
  claim if (old @unsent).ready().is_empty() { @unsent == old @unsent }
  claim before Net.write_some(_, bytes) {
    not bytes.is_empty() and (old @unsent).ready().starts_with(bytes)
  }

  claim every Net.write_some returned answer {
    if answer is :sent(count) { @unsent.bytes == (old @unsent.bytes)[count..] }
  }

  ready = @unsent.ready()
  if ready.is_empty() { return }
  var size = ready.size
  if Exec.modes(@terminal) is :ok(modes) {
    size = SignalKeys.of(modes).write_size(ready)
    if @noflsh.before_write(ready[..size], modes) is some(switched) {
      _ = Exec.set_modes(@terminal, switched)  // This can fail only once there's no editor.
    }
  }

  is_before_stop = size < ready.size
  match Net.write_some(@terminal, ready[..size]) {
    :sent(count) => {
      @unsent.remove_first(count)
      if is_before_stop and count == size { _ = tasks.sleep(time_before_stop) }
    }
    :closed => @unsent = Outbox()  // Nobody is left to read it.
    :secured => panic("a terminal has no TLS")
  }
}

// Begins the pause that `send` has come to, or ends it if the leader has answered.
pub fn Editor.follow_pause(edit self) {
  claim @unsent.bytes == old @unsent.bytes

  if @awaits_progress {
    match @leader.progress() else return {
      :caught_up => @unsent.resume()
      :busy => @unsent.drop_pauses()  // or they would add up, and hold an interrupt back
    }

    @awaits_progress = false
  } else if @unsent.is_paused() {
    @leader.ask_for_progress()
    @awaits_progress = true
  }
}

// Returns the keys that the terminal makes signals of, whenever the editor lets it.
pub fn Editor.signal_keys(self) -> List<u8> {
  :ok(modes) = Exec.modes(@terminal) else return []
  SignalKeys.of(modes).all()
}

// Returns some of what the editor has printed, which is empty if there's nothing new.
pub fn Editor.read(edit self) -> List<u8> {
  // It always looks, whatever it found before.
  claim Net.read_some called

  claim @unsent == old @unsent

  var bytes = List<u8>()
  @is_open = Net.read_some(@terminal, edit bytes, read_size) is :ok(_)
  bytes
}

// Waits for the editor to stop or end, or for a cancel.
pub fn Editor.wait_for_status(self) -> Status { copies.wait_for_status(@leader.process) }

// The system tells the editor of a new size. This can fail only once there's no editor to tell.
pub fn Editor.resize(self, columns: Int, rows: Int) { _ = Exec.resize(@terminal, rows, columns) }

// Signals the editor's process group, which may have ended already.
pub fn Editor.signal(self, kind: unix.SignalKind) {
  if kind is :cont | :hup { _ = Exec.signal(@leader.process, kind, false) }
  _ = ProcessControl.signal_group(@group, kind)
}
