// This program runs as three processes, and this is what they share. The relay starts a copy as the
// `leader`, and talks to it through `leader_link`. That starts the `launcher`, which becomes the
// editor. Each copy reports to its parent on its standard error, which is a socket.
import exec
import net
import system
import unix

pub type Role = relay | leader | launcher

// A copy knows its role by the name that it was started with, which the editor doesn't inherit.
pub const leader_name: Setting = "hanrelay-leader"
pub const launcher_name: Setting = "hanrelay-launcher"

pub type Status = running | stopped | ended(u8)

pub type NotStarted =
  | not_runnable
  | failed(system.FsError)
  | reported(message: List<u8>, code: u8)  // by another copy

pub type ProcessId = Int where it > 1

pub fn own_role() -> Role {
  match Process.program_name() {
    :ok(name) if name == leader_name => :leader
    :ok(name) if name == launcher_name => :launcher
    else => :relay
  }
}

pub fn own_terminal(stream: exec.Stream) -> net.ConnId {
  match Exec.standard_stream(stream) {
    :ok(terminal) => terminal
    :failed(cause) => fail NotStarted.failed(cause)
  }
}

// Waits for a child to stop or end, or for a cancel. The code is the one that a shell would give.
pub fn wait_for_status(child: exec.Child) -> Status {
  match Exec.wait(child) {
    :exited(code) => :ended(u8.of(code) else panic("an exit code is a byte"))
    :killed(signal) => :ended(
      if 0 < signal < 128 { u8(128 + signal) } else { panic("a signal's number is below 128") }
    )
    :stopped(_) => :stopped
    :closed => panic("a child's end is asked for only once")
    :timed_out | :canceled | :malformed => :running
  }
}

// Returns the copy, and the other end of its standard error.
pub fn start_copy(own_copy: Command, options: exec.Start) -> (exec.Child, net.Conn) {
  :ok(near, far) = Sockets.pair() else fail NotStarted.failed(:busy)

  // The editor inherits the shell's files, for an argument such as <(git show).
  all_options = exec.Start { ..options, error: :conn(far.id()), passes_inherited_fds: true }
  match exec.start(own_copy, all_options) {
    :started(child) => (child, near)
    :not_runnable => fail NotStarted.not_runnable
    :failed(cause) => fail NotStarted.failed(cause)
  }
}

// Waits for a line, which is empty if the socket closes first.
pub fn first_line(socket: net.Conn) -> List<u8> {
  var line = List<u8>()
  while not line.ends_with("\n") and Net.read(socket, edit line, 4 << 10) is :ok(_) {}
  line
}
