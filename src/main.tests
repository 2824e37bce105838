// These tests run the real main on a simulated machine, with a scripted editor.
import exec { Script }
import net
import sockets
import tasks
import extra/tui
import server/scenarios { CommandResult, HostProcess, becomes_true, run_command, start_command }

with scenarios

const built_in_tables: Str = embed "../tables/dubeolsik.txt"

// A script can't write to the leader's socket, so the editor's group is named there beforehand.
fn main_with_leader() -> u8 {
  :ok(near, far) = Sockets.pair() else panic("there are sockets to spare")
  _ = Net.write(far, "99\n")
  Sockets.pair.answer_next(:ok(near, far))
  main()
}

fn with_files(program: concurrent fn() -> u8, scene: fn()) {
  scenarios.run(
    program,
    autostart: false,
    files: [
      ("doubling", "key g ㄱ\nkey a ㅏ\nopening ㄱ ㄱ ㄲ\n"),
      ("wrong", "key g ㄱ\nvowel ㅏ ㄱ ㅐ\n"),
      ("empty", ""),
      ("apostrophe", "{built_in_tables}key ' ㅌ\n"),
      ("signs", "{built_in_tables}key ' ㅌ\nkey : ㅋ\n"),
      ("hanja", "# Hanja\n검:劍:칼 검\n검:檢:검사할 검\n검기:劍氣:\n기:氣:기운 기\nㄱ:……:\n"),
      ("a.txt", "기:氣:기운 기\n"),
      ("b.txt", "도:刀:칼 도\n"),
      ("faulty", "# Hanja\n기:氣:\n검:劍\n"),
    ],
    scene,
  )
}

// The script stands in for both the editor and its leader, which outlives the signal for a pause.
fn register_editor(steps: List<exec.ScriptStep>, code: Int = 0) {
  Exec.register("/proc/self/exe", Script { steps, code, ignores_signals: true }, ["ed"])
}

// Starts the relay, and answers its first question as a terminal does.
fn start_relay(arguments: Str) -> HostProcess {
  process = start_command(arguments, has_terminal: true)
  expect becomes_true(1s, () => process.terminal_output().contains("\u{1b}[6n"))
  process.type_text("\u{1b}[1;1R")
  process
}

// Types the keys and Enter at an editor that reads one line, and checks what the editor gets.
fn expect_sent(options: Str, keys: Str, expected: Str) {
  with_files(main_with_leader, () => {
    register_editor([:stdout("ready"), :read_until("\r")], code: 3)
    process = start_relay("{options} ed")
    expect becomes_true(1s, () => process.terminal_output().contains("ready"))
    process.type_text("{keys}\r")
    expect process.wait_for_exit(5s) == 3
    expect Exec.stdin_of(0) == "{expected}\r"
  })
}

test "typing starts in Korean" { expect_sent("", "gks\u{0}gks", "한gks") }

test "--tables supplies the keys and combinations" {
  expect_sent("--tables doubling", "ggagark", "까가rk")
}

test "--toggle frees Ctrl-Space for the editor" {
  expect_sent("--toggle ctrl-t", "gks\u{0}gks\u{14}gks", "한\u{0}한gks")
}

test "--vi leaves the editor's commands in Latin" {
  expect_sent("--vi", "i\u{0}gks\u{1b}:wq", "i한\u{1b}:wq")
}

test "--wide-marks changes nothing that the editor is sent" {
  expect_sent("--wide-marks", "“gks…” ※", "“한…” ※")
}

test "a paste that loses its end marker goes on until the next paste ends" {
  keys = "gks\u{1b}[200~a\u{0}rk\u{1b}[200~b\u{1b}[201~rk "
  expect_sent("", keys, "한a\u{0}rk\u{1b}[200~b가 ")
}

const f9: Str = "\u{1b}[20~"

test "a mark takes its consonant off the syllable before it" {
  expect_sent("", "dksldir{f9}1rkfr{f9}2", "아니야…갈―")
}

test "the marks are built in, whatever the tables" {
  expect_sent("--tables doubling", "gag{f9}1", "가…")
}

test "--choices adds to the built-in marks" {
  expect_sent("--choices hanja", "rja{f9} \u{1b}[C1rl{f9}\rr{f9}{f9}1", "劍氣……")
}

test "only the last --choices counts" {
  expect_sent("--choices a.txt --choices b.txt", "rl{f9}1eh{f9}1", "기1刀")
}

test "--pick frees F9 for the editor" {
  expect_sent("--pick ctrl-t", "r\u{14}1r{f9}\u{14}", "…ㄱ{f9}\u{14}")
}

test "--pick can be Ctrl-Space, if the toggle isn't" {
  expect_sent("--pick ctrl-space --toggle ctrl-t", "r\u{0}1\u{14}r", "…r")
}

test "the Escape that closes the list is a key of its own, even if the next comes with it" {
  keys = "s{f9}\u{1b}1s{f9}\u{1b}k\u{1b}fs{f9}\u{1b}OC\r"
  expect_sent("", keys, "ㄴ1나\u{1b}f”")
}

test "with the list open, a key with Alt that comes as one sequence is a command key" {
  expect_sent("--vi", "\u{0}s{f9}\u{1b}[120;3urk", "ㄴ\u{1b}[120;3urk")
}

test "--curly-quotes curls both kinds of quote" {
  keys = "\"dkssud.\"\rrmsms 'rja'dmf"
  expect_sent("--curly-quotes", keys, "“안녕.”\r그는 ‘검’을")
}

test "without --curly-quotes, quotes are straight" {
  expect_sent("", "\"dkssud.\"\rrmsms 'rja'dmf", "\"안녕.\"\r그는 '검'을")
}

test "a quote opens after an opening quote or bracket" {
  expect_sent("--curly-quotes", `"'rk'" ('sk')`, "“‘가’” (‘나’)")
}

test "a quote opens after an arrow, and closes after a Backspace that the editor gets" {
  expect_sent("--curly-quotes", "rk\u{1b}[C\"\u{7f}\" r\u{7f}\"", "가\u{1b}[C“\u{7f}” “")
}

test "a quote goes by a picked mark, and closes an open list" {
  expect_sent("--curly-quotes", "s{f9}5'dir{f9}'", "「‘약’")
}

test "a quote is straight in Latin, opens after the toggle, and goes by the end of a paste" {
  expect_sent("--curly-quotes", "rk\u{0}it's\u{0}\"\u{1b}[200~검기\u{1b}[201~\"", "가it's“검기”")
}

test "a quote opens after a full-width or a no-break space" {
  keys = "\u{3000}\"sk\"\u{1b}[200~가\u{a0}\u{1b}[201~'sk'"
  expect_sent("--curly-quotes", keys, "\u{3000}“나”가\u{a0}‘나’")
}

test "a mouse move doesn't change the next quote" {
  expect_sent("--curly-quotes", "rk.\u{1b}[<35;3;4M\"", "가.\u{1b}[<35;3;4M”")
}

test "a lost focus closes the list, and doesn't count for the next quote" {
  (lost, gained) = ("\u{1b}[O", "\u{1b}[I")
  expect_sent("--curly-quotes", "s{f9}{lost}{gained}1s{f9}{lost}\"", "ㄴ{lost}{gained}1ㄴ{lost}”")
}

test "a quote opens after a turn of the wheel, and closes after an em space" {
  wheel = "\u{1b}[<64;3;4M"
  expect_sent("--curly-quotes", "\"rk{wheel}\"\u{2003}'", "“가{wheel}“\u{2003}’")
}

test "a quote key that the tables give a letter types that letter" {
  expect_sent("--curly-quotes --tables apostrophe", `"'k"`, "“타”")
}

test "Shift-1 in kitty's short form doesn't pick, and closes the list" {
  expect_sent("", "s{f9}\u{1b}[49;2u1", "ㄴ\u{1b}[49;2u1")
}

test "the tables and quotes apply Shift to a key in kitty's short form" {
  expect_sent("--curly-quotes --tables signs", "\u{1b}[39;2u\u{1b}[59;2uk'k ", "“카타 ")
}

fn refusal(message: Str) -> CommandResult {
  CommandResult { exit_code: 2, stderr: "hanrelay: {message}\n" }
}

test "a mistake is reported before the editor starts" {
  with_files(main, () => {
    expect run_command("--tables wrong ed") == refusal("line 2 of the tables: expected a vowel")
    expect run_command("--tables empty ed") == refusal("the tables have no keys")
    expect run_command("--tables absent ed") == refusal("\"absent\": no such file or folder")
    expect run_command("ed") == refusal("standard input and output have to be a terminal")
    expect run_command("--toggle ctrl-m ed").exit_code == 2
    expect run_command("--pick ctrl-space ed", has_terminal: true).exit_code == 2
    expect run_command("--pick ctrl-t --toggle ctrl-t ed").stderr.contains("the same key")
    expect run_command("--choices faulty ed")
      == refusal("line 3 of the choices: expected `reading:text:meaning`")
    expect run_command("--choices absent ed") == refusal("\"absent\": no such file or folder")
    expect run_command("").exit_code == 2
    expect Exec.calls.is_empty()
  })
}

test "slow keys keep their order while the editor is printing" {
  with_files(main_with_leader, () => {
    var steps: List<exec.ScriptStep> = []
    for _ in 0..300 { steps.append([:stdout("."), :sleep(10ms)]) }
    register_editor(steps + [:read_until("\r")])
    process = start_relay("ed")
    expect becomes_true(1s, () => process.terminal_output().contains("."))

    // An arrow and a paste come in pieces, and Escape comes by itself.
    for piece in ["gk", "s\u{1b}[", "Drm", "f\u{1b}", "k\u{1b}[20", "0~rk\u{1b}", "[201~rk\r"] {
      process.type_text(piece)
      _ = tasks.sleep(300ms)
    }

    expect process.wait_for_exit(20s) == 0
    expect Exec.stdin_of(0) == "한\u{1b}[D글\u{1b}ㅏrk가\r"
  })
}

// The user's terminal, and how much of the relay's output it has had.
type Window { pane: tui.Pane, seen: Size = 0, answers: Bool }

// Shows the relay's output for longer than it ever waits, and returns the first two rows.
fn Window.watch(edit self, process: HostProcess) -> Text {
  for _ in 0..20 {
    _ = tasks.sleep(100ms)
    output = process.terminal_output()
    answer = @pane.push(output.bytes[@seen..])
    @seen = output.size
    if @answers and not answer.is_empty() { process.type_text(answer) }
  }

  @pane.frame(0).text().lines().first_items(2).join("/")
}

// Narrows the terminal to 20 columns, with 한 unfinished after 30 digits, and then erases it.
fn expect_after_narrowing(take window: Window, rows: [Str]) {
  with_files(main_with_leader, () => {
    register_editor([:stdout("1234567890".repeat(3)), :read_until("\r")])
    process = start_command("ed", has_terminal: true)
    _ = window.watch(process)
    process.type_text("gks")
    expect window.watch(process) == "{"1234567890".repeat(3)}한/"
    window.pane.resize(20, 24)
    process.resize(20, 24)
    for expected in rows {
      expect window.watch(process) == expected
      process.type_text("\u{7f}")
    }

    process.type_text("\r")
    expect process.wait_for_exit(5s) == 0

    // One Backspace was to spare, and the terminal's answer never arrives.
    expect Exec.stdin_of(0) == "\u{7f}\r"
  })
}

test "the preview follows its text when the terminal wraps its lines again" {
  window = Window { pane: tui.Pane.new(80, 24, 0), answers: each(true, false) }
  text = "12345678901234567890/1234567890"
  expect_after_narrowing(window, ["{text}한", "{text}하", "{text}ㅎ", text])
}

test "the preview goes to the edge when the terminal cuts its rows off" {
  // This terminal does that on its alternate screen.
  var window = Window { pane: tui.Pane.new(80, 24, 0), answers: true }
  _ = window.pane.push("\u{1b}[?1049h")
  text = "123456789012345678"
  expect_after_narrowing(window, ["{text}한/", "{text}하/", "{text}ㅎ/", "{text}90/"])
}
