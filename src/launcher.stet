// The process that becomes the editor. It takes the terminal first, so that the editor never finds
// itself in the background.
import exec
import ./copies { NotStarted, own_terminal }

// This returns only by failing. The launcher's standard error closes if it succeeds.
pub fn become_editor(editor: Command) -> u8 {
  terminal = own_terminal(:output)
  if Exec.reclaim_foreground(terminal) is :failed(cause) { fail NotStarted.failed(cause) }
  match exec.replace(editor, exec.Start { error: :conn(terminal), passes_inherited_fds: true }) {
    :invalid => fail NotStarted.not_runnable
    cause => fail NotStarted.failed(cause)
  }
}
