// The relay's side of the leader. All of this runs in the relay's process.
import exec
import net
import ./copies { NotStarted, ProcessId, first_line, leader_name, start_copy, wait_for_status }
import ./leader { Progress }

// The leader's process stops and ends as the editor does.
pub type LeaderLink { pub readonly process: exec.Child, pub readonly answers: net.Conn }

// Starts the leader on the terminal that `options` describes. Once the editor has started, returns
// the leader, that terminal and the editor's process group. The leader is killed when the relay
// ends.
pub fn start(own_copy: Command, options: exec.Start) -> (LeaderLink, net.ConnId, ProcessId) {
  (child, errors) = start_copy(own_copy, exec.Start { ..options, argv0: leader_name })
  terminal = Exec.stream(child, :input) else panic("the leader's input is a terminal")

  // If the relay is killed, the editor has to be hung up on before its input ends, or it may not
  // save. So the terminal stays open until the leader has gone, in a message that it never reads.
  _ = Sockets.send_descriptors(errors, [0], [:stream(terminal)])

  line = first_line(errors)
  if line.trim_end().to_int() is some(number) and ProcessId.of(number) is some(group) {
    return (LeaderLink { process: child, answers: errors }, terminal, group)
  }

  :ended(code) = wait_for_status(child) else fail NotStarted.failed(:canceled)
  fail NotStarted.reported(line, code)
}

// Asks for one answer, which comes once the editor has caught up or turned out to be busy.
pub fn LeaderLink.ask_for_progress(self) {
  _ = @progress()  // Another program may have sent that signal.
  _ = Exec.signal(@process, :usr1, false)
}

// Returns the answer, if it has come or never will.
pub fn LeaderLink.progress(self) -> Progress? {
  var answer = List<u8>()
  if Net.read_some(@answers, edit answer, 4 << 10) is :ok(0) { return none }
  if answer == Progress.caught_up.name.bytes { :caught_up } else { :busy }
}
