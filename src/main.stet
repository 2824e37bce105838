import cli
import exec
import io
import unix
import ./editor { NotStarted }
import ./keyboard { Settings }
import ./relay { TerminalLost }
import ./tables

// Runs a terminal editor, and composes Korean from what you type. Ctrl-Space switches to Latin.
data Options {
  editor: cli.Setting,  // the editor, or any other program
  arguments: cli.Rest,  // passed on to it
}

Options is cli.Cli { editor as "EDITOR", arguments as "ARGUMENT" }

fn main() -> u8 {
  options = cli.read<Options>("hanrelay") catch e { return cli.report(e) }
  if not (Terminal.is_terminal(:input) and Terminal.is_terminal(:output)) {
    return io.report(2, "hanrelay: standard input and output have to be a terminal")
  }

  command = exec.any_program(options.editor.setting(), options.arguments.texts())
  relay.run(command, Settings { tables: tables.dubeolsik }) catch e {
    name = options.editor.text()
    match e {
      NotStarted(:failed(:missing)) => io.report(127, "hanrelay: {name}: no such program")
      NotStarted(:failed(cause)) => io.report(126, "hanrelay: {name}: {cause}")
      NotStarted(:not_runnable) => io.report(126, "hanrelay: {name}: not a program")
      TerminalLost(_) => unix.SignalKind.hup.exit_code()
    }
  }
}
