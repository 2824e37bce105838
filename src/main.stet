must only panic explicitly

import cli
import exec
import io
import unix
import ./choices { Choices, InvalidChoices }
import ./copies
import ./keyboard { Settings }
import ./launcher
import ./leader
import ./relay
import ./tables { InvalidTables, Tables }
import ./control_key { ControlKey, ctrl_space }

// Runs a terminal editor, and composes Korean from what you type.
data Options {
  tables: cli.File?,  // keys and combinations to use in place of Dubeolsik's
  choices: cli.File?,  // more for the list, in lines of reading:text:meaning
  toggle: ControlKey = ctrl_space,  // the key that switches between Korean and Latin
  pick: ControlKey?,  // the key that opens the list of marks and Hanja, in place of F9
  vi: Bool,  // start in Latin, and go back to it at Escape
  curly_quotes: Bool,  // in Korean, type “ ” ‘ ’ with the quote keys
  wide_marks: Bool,  // this terminal shows “ ” … ※ two cells wide
  editor: cli.Setting,  // the editor, or any other program
  arguments: cli.Rest,  // passed on to it
} where pick != toggle, "--pick and --toggle can't be the same key"

Options is cli.Cli {
  tables as "--tables FILE",
  choices as "--choices FILE",
  toggle as "--toggle KEY",
  pick as "--pick KEY",
  editor as "EDITOR",
  arguments as "ARGUMENT"
}

fn main() -> u8 {
  options = cli.read<Options>("hanrelay") catch e { return cli.report(e) }
  layout = load_tables(options.tables?.path()) catch e {
    return match e {
      io.Error(cause) => io.report(2, "hanrelay: {cause}")
      InvalidTables(:at_line(number, problem)) =>
        io.report(2, "hanrelay: line {number} of the tables: {problem.message}")
      InvalidTables(:no_keys) => io.report(2, "hanrelay: the tables have no keys")
    }
  }

  listed = load_choices(options.choices?.path()) catch e {
    return match e {
      io.Error(cause) => io.report(2, "hanrelay: {cause}")
      InvalidChoices(fault) =>
        io.report(2, "hanrelay: line {fault.line_number} of the choices: {fault.problem.message}")
    }
  }

  if not (Terminal.is_terminal(:input) and Terminal.is_terminal(:output)) {
    return io.report(2, "hanrelay: standard input and output have to be a terminal")
  }

  arguments = options.arguments.texts()
  own_copy = exec.any_program("/proc/self/exe", ["--", options.editor.text()] + arguments)
  settings = Settings {
    tables: layout,
    choices: listed,
    toggle: options.toggle,
    pick: options.pick,
    is_modal: options.vi,
    curls_quotes: options.curly_quotes,
  }

  role = copies.own_role()
  match role {
    :relay => relay.run(own_copy, settings, if options.wide_marks { :wide } else { :narrow })
    :leader => leader.lead(own_copy)
    :launcher => launcher.become_editor(exec.any_program(options.editor.setting(), arguments))
  } catch e {
    name = if role is :launcher { options.editor.text() } else { "/proc/self/exe" }
    match e {
      :failed(:missing) => io.report(127, "hanrelay: {name}: no such program")
      :failed(cause) => io.report(126, "hanrelay: {name}: {cause}")
      :not_runnable => io.report(126, "hanrelay: {name}: not a program")
      :reported(message, code) => {
        _ = Stderr.write(message)
        code
      }
    }
  }
}

fn load_tables(file: Path?) -> Tables {
  if file is some(path) { tables.parse(io.read_text(path)) } else { tables.dubeolsik }
}

fn load_choices(file: Path?) -> Choices {
  if file is some(path) { choices.parse(io.read_text(path)) } else { choices.built_in }
}
