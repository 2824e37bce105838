// The process between the relay and the editor, which leads the pseudo-terminal's session as a
// shell would. The system drops Ctrl-Z's signal unless the editor has such a parent.
//
// It's another copy of this program. It starts a third, which takes the terminal and then becomes
// the editor, so that the editor never finds itself in the background. The leader's standard error
// is a socket, on which it tells the relay one line: the editor's process group, or why there's
// none. After that it answers the relay's questions there, since only the editor's side of the
// terminal shows whether the editor has read its keys.
import exec
import net
import sockets
import system
import tasks
import unix

// An editor that takes longer to read its keys is busy. It has to be interrupted within a second.
const time_to_catch_up = 500ms

// An editor can still drop a key that it has only just read, as vim does at Ctrl-C.
const time_to_use_keys = 20ms

pub type Role = relay | leader | launcher

pub type Status = running | stopped | ended(u8)

pub type NotStarted =
  | not_runnable
  | failed(system.FsError)
  | reported(message: List<u8>, code: u8)  // by another copy

pub type ProcessId = Int where it > 1

// The relay's side of the leader, which stops and ends as the editor does.
pub type Leader { pub readonly process: exec.Child, pub readonly answers: net.Conn }

// What the editor has done about the keys that it was sent.
pub type Progress = caught_up | busy

// A copy knows its role by the name that it was started with, which the editor doesn't inherit.
pub fn own_role() -> Role {
  match Process.program_name() {
    :ok("hanrelay-leader") => :leader
    :ok("hanrelay-launcher") => :launcher
    else => :relay
  }
}

// Starts the leader on the terminal that `options` describes. Once the editor has started, returns
// the leader, that terminal and the editor's process group. The leader is killed when the relay
// ends.
pub fn start(own_copy: Command, options: exec.Start) -> (Leader, net.ConnId, ProcessId) {
  (child, errors) = start_copy(own_copy, exec.Start { ..options, argv0: "hanrelay-leader" })
  terminal = Exec.stream(child, :input) else panic("the leader's input is a terminal")

  // If the relay is killed, the editor has to be hung up on before its input ends, or it may not
  // save. So the terminal stays open until the leader has gone, in a message that it never reads.
  _ = Sockets.send_descriptors(errors, [0], [:stream(terminal)])

  line = first_line(errors)
  if line.trim_end().to_int() is some(number) and ProcessId.of(number) is some(group) {
    return (Leader { process: child, answers: errors }, terminal, group)
  }

  :ended(code) = wait_for_status(child) else fail NotStarted.failed(:canceled)
  fail NotStarted.reported(line, code)
}

// Asks for one answer, which comes once the editor has caught up or turned out to be busy.
pub fn Leader.ask_for_progress(self) {
  _ = @progress()  // Another program may have sent that signal.
  _ = Exec.signal(@process, :usr1, false)
}

// Returns the answer, if it has come or never will.
pub fn Leader.progress(self) -> Progress? {
  var answer = List<u8>()
  if Net.read_some(@answers, edit answer, 4 << 10) is :ok(0) { return none }
  if answer == Progress.caught_up.name.bytes { :caught_up } else { :busy }
}

// The leader's work. It stops when the editor stops, and ends with its code.
pub fn lead(own_copy: Command) -> u8 {
  terminal = own_terminal(:input)

  // What these do is up to the relay, even if they're sent to every process of that name.
  sockets.ignore_signals<u8, NotStarted>([:term, :int, :quit], () => {
    sockets.receive_signals([:hup], hangups => {
      code = run_editor(own_copy, terminal)

      // As the leader ends, the system hangs up on the foreground group, where the editor's jobs
      // are. They live on, unless the relay has hung up.
      if hangups.next(wait: 0s) is none { _ = Exec.reclaim_foreground(terminal) }
      tasks.quit(code)  // while Ctrl-C, which now comes here, is still ignored
    })
  })
}

fn run_editor(own_copy: Command, terminal: net.ConnId) -> u8 {
  options = exec.Start {
    input: :inherit,
    output: :inherit,
    group: :new_group,
    argv0: "hanrelay-launcher",

    // If the relay is killed, the editor still gets to write its recovery file.
    parent_death_signal: :hup,
  }

  sockets.receive_signals([:usr1], questions => {
    (editor, errors) = start_copy(own_copy, options)
    failure = first_line(errors)
    _ = Stderr.write(if failure.is_empty() { concat(["{Exec.pid(editor)}\n"]) } else { failure })
    tasks.cancel_when(() => follow(editor), () => answer_all(questions, terminal))
  })
}

fn follow(editor: exec.Child) -> u8 {
  loop {
    match wait_for_status(editor) {
      :ended(code) => return code
      :stopped => {
        own_id = ProcessId.of(Process.pid()) else panic("the leader has a parent")
        _ = ProcessControl.signal(own_id, :stop)
      }
      :running => {}
    }
  }
}

fn answer_all(questions: sockets.SignalQueue, terminal: net.ConnId) {
  while questions.next() is not none { _ = Stderr.write(wait_for_progress(terminal).name) }
}

fn wait_for_progress(terminal: net.ConnId) -> Progress {
  deadline = Clock.monotonic() + time_to_catch_up
  while Net.peek(terminal) is :has_input {
    if Clock.monotonic() >= deadline or tasks.sleep(1ms) is not :woke { return :busy }
  }

  // One that reads whole lines, as cat does, hasn't been given the unfinished one.
  if Exec.modes(terminal) is :ok(modes) and not modes.has(:icanon) {
    _ = tasks.sleep(time_to_use_keys)
  }

  :caught_up
}

fn own_terminal(stream: exec.Stream) -> net.ConnId {
  match Exec.standard_stream(stream) {
    :ok(terminal) => terminal
    :failed(cause) => fail NotStarted.failed(cause)
  }
}

// The launcher's work, which returns only by failing. Its standard error closes if it succeeds.
pub fn become_editor(editor: Command) -> u8 {
  terminal = own_terminal(:output)
  if Exec.reclaim_foreground(terminal) is :failed(cause) { fail NotStarted.failed(cause) }
  match exec.replace(editor, exec.Start { error: :conn(terminal), passes_inherited_fds: true }) {
    :invalid => fail NotStarted.not_runnable
    cause => fail NotStarted.failed(cause)
  }
}

// Waits for a child to stop or end, or for a cancel. The code is the one that a shell would give.
pub fn wait_for_status(child: exec.Child) -> Status {
  match Exec.wait(child) {
    :exited(code) => :ended(u8.of(code) else panic("an exit code is a byte"))
    :killed(signal) => :ended(
      if 0 < signal < 128 { u8(128 + signal) } else { panic("a signal's number is below 128") }
    )
    :stopped(_) => :stopped
    :closed => panic("a child's end is asked for only once")
    :timed_out | :canceled | :malformed => :running
  }
}

// Returns the copy, and the other end of its standard error.
fn start_copy(own_copy: Command, options: exec.Start) -> (exec.Child, net.Conn) {
  :ok(near, far) = Sockets.pair() else fail NotStarted.failed(:busy)

  // The editor inherits the shell's files, for an argument such as <(git show).
  all_options = exec.Start { ..options, error: :conn(far.id()), passes_inherited_fds: true }
  match exec.start(own_copy, all_options) {
    :started(child) => (child, near)
    :not_runnable => fail NotStarted.not_runnable
    :failed(cause) => fail NotStarted.failed(cause)
  }
}

// Waits for a line, which is empty if the socket closes first.
fn first_line(socket: net.Conn) -> List<u8> {
  var line = List<u8>()
  while not line.ends_with("\n") and Net.read(socket, edit line, 4 << 10) is :ok(_) {}
  line
}
