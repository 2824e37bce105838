// The process between the relay and the editor, which leads the pseudo-terminal's session as a
// shell would. The system drops Ctrl-Z's signal unless the editor has such a parent.
//
// It tells the relay one line: the editor's process group, or why there's none. After that it
// answers the relay's question at each pause, since only the editor's side of the terminal shows
// whether the editor has read its keys.
import exec
import net
import sockets
import tasks
import unix
import ./copies {
  NotStarted, ProcessId, first_line, launcher_name, own_terminal, start_copy, wait_for_status,
}
import ./protection { time_to_catch_up, time_to_use_keys }

// What the editor has done about the keys that it was sent.
pub type Progress = caught_up | busy

// The leader's work. It stops when the editor stops, and ends with its code.
pub fn lead(own_copy: Command) -> u8 {
  terminal = own_terminal(:input)

  // What these do is up to the relay, even if they're sent to every process of that name.
  sockets.ignore_signals<u8, NotStarted>([:term, :int, :quit], () => {
    sockets.receive_signals([:hup], hangups => {
      code = run_editor(own_copy, terminal)

      // As the leader ends, the system hangs up on the foreground group, where the editor's jobs
      // are. They live on, unless the relay has hung up.
      if hangups.next(wait: 0s) is none { _ = Exec.reclaim_foreground(terminal) }
      tasks.quit(code)  // while Ctrl-C, which now comes here, is still ignored
    })
  })
}

fn run_editor(own_copy: Command, terminal: net.ConnId) -> u8 {
  options = exec.Start {
    input: :inherit,
    output: :inherit,
    group: :new_group,
    argv0: launcher_name,

    // If the relay is killed, the editor still gets to write its recovery file.
    parent_death_signal: :hup,
  }

  sockets.receive_signals([:usr1], questions => {
    (editor, errors) = start_copy(own_copy, options)
    failure = first_line(errors)
    _ = Stderr.write(if failure.is_empty() { concat(["{Exec.pid(editor)}\n"]) } else { failure })
    tasks.cancel_when(() => follow(editor), () => answer_all(questions, terminal))
  })
}

fn follow(editor: exec.Child) -> u8 {
  loop {
    match wait_for_status(editor) {
      :ended(code) => return code
      :stopped => {
        own_id = ProcessId.of(Process.pid()) else panic("the leader has a parent")
        _ = ProcessControl.signal(own_id, :stop)
      }
      :running => {}
    }
  }
}

fn answer_all(questions: sockets.SignalQueue, terminal: net.ConnId) {
  while questions.next() is not none { _ = Stderr.write(wait_for_progress(terminal).name) }
}

fn wait_for_progress(terminal: net.ConnId) -> Progress {
  deadline = Clock.monotonic() + time_to_catch_up
  while Net.peek(terminal) is :has_input {
    if Clock.monotonic() >= deadline or tasks.sleep(1ms) is not :woke { return :busy }
  }

  // One that reads whole lines, as cat does, hasn't been given the unfinished one.
  if Exec.modes(terminal) is :ok(modes) and not modes.has(:icanon) {
    _ = tasks.sleep(time_to_use_keys)
  }

  :caught_up
}
