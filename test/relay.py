#!/usr/bin/env python3
"""Checks what the editor gets through a real pseudo-terminal, and how the relay ends."""
import contextlib
import os
import select
import subprocess
import time

from harness import F9, PROGRAM, Terminal, contents, expect, raw, run_all


def processor_seconds(process):
    fields = contents(f"/proc/{process.pid}/stat").split()
    return (int(fields[13]) + int(fields[14])) / os.sysconf("SC_CLK_TCK")


def test_syllables_reach_the_editor():
    expected = "한글 달가\x03\x1b[Dok\r".encode()
    with Terminal(*raw(f"head -c {len(expected)} > typed")) as terminal:
        terminal.wait_for("ready")
        terminal.type("gksrmfr\x7f ekfrk\x03\x1b[D\0ok\r")
        expect(terminal.exit_code(), 0)
        expect(contents("typed"), expected)
        expect(terminal.modes(), terminal.first_modes)


def test_escape_is_sent_with_no_key_after_it():
    with Terminal(*raw("head -c 4 > escape")) as terminal:
        terminal.wait_for("ready")
        terminal.type("gks\x1b")
        expect(terminal.exit_code(), 0)
        expect(contents("escape"), "한\x1b".encode())


def test_leaving_the_list_loses_no_letter():
    expected = f"하나\r{F9}하\r가\r".encode()
    with Terminal(*raw("cat > left")) as terminal:
        terminal.wait_for("ready")
        terminal.type(f"gks{F9}\x1b")
        terminal.wait_for("한")
        time.sleep(0.5)
        expect(contents("left"), b"")
        terminal.type(f"k{F9}\r{F9}gks{F9}\x7f\x7f\rr{F9}k\r")
        terminal.read_until(lambda: contents("left") == expected)


def test_a_whole_dictionary_loads_within_a_second():
    # All of its lines are for one syllable, so that its list is as long as can be.
    with open("hanja", "w", encoding="utf-8") as file:
        file.writelines(f"기:氣{number}:기운 기\r\n" for number in range(300_000))
    with Terminal("--choices", "hanja", *raw("head -c 9 > picked")) as terminal:
        terminal.wait_for("ready")
        assert processor_seconds(terminal.process) < 1
        terminal.type(f"rl{F9}\x1b[D\r")
        expect(terminal.exit_code(), 0)
        expect(contents("picked"), "氣299999".encode())


def test_the_terminal_erases_a_whole_finished_syllable():
    with Terminal("sh", "-c", "echo ready; head -n 1 > line") as terminal:
        terminal.wait_for("ready")
        terminal.type("gksrmfd\x7f\x7f\r")
        expect(terminal.exit_code(), 0)
        expect(contents("line"), "한\n".encode())


def test_a_paste_has_markers_only_for_an_editor_that_asks():
    script = r"head -c 7 > plain; printf '\033[?2004hasked'; head -c 15 > marked"
    with Terminal(*raw(script)) as terminal:
        terminal.wait_for("\x1b[?2004hready")
        terminal.type("gks\x1b[200~rmf\x7f\x1b[201~")
        terminal.wait_for("asked")
        terminal.type("\x1b[200~rmf\x1b[201~")
        expect(terminal.exit_code(), 0)
        expect(contents("plain"), "한rmf\x7f".encode())
        expect(contents("marked"), b"\x1b[200~rmf\x1b[201~")
        assert terminal.output.endswith(b"\x1b[?2004l")


def test_a_whole_novel_can_be_pasted_while_the_editor_echoes_it():
    novel = "그날 밤, the door opened.\r".encode() * 350_000  # about 10 MB
    with Terminal(*raw(f"sleep 0.3; head -c {len(novel)} | tee novel")) as terminal:
        terminal.wait_for("ready")
        terminal.type(b"\x1b[200~" + novel + b"\x1b[201~")
        expect(terminal.exit_code(), 0)
        expect(contents("novel"), novel)
        assert novel in terminal.output


def test_a_pasted_novel_keeps_its_quotes_and_counts_by_its_end():
    novel = """"그날 밤," it's open.\r「""".encode() * 350_000  # about 10 MB
    with Terminal("--curly-quotes", *raw(f"head -c {len(novel) + 3} > quoted")) as terminal:
        terminal.wait_for("ready")
        terminal.type(b"\x1b[200~" + novel + b"\x1b[201~'")
        expect(terminal.exit_code(), 0)
        expect(contents("quoted"), novel + "‘".encode())


def test_a_paste_waits_in_the_terminal_while_the_editor_isnt_reading():
    with Terminal(*raw("exec sleep 30")) as terminal:
        terminal.wait_for("ready")
        taken = os.write(terminal.master, b"\x1b[200~")
        while select.select([], [terminal.master], [], 0.5)[1]:
            with contextlib.suppress(BlockingIOError):
                taken += os.write(terminal.master, b"x" * 4096)
            assert taken < 1 << 20


def test_arguments_and_exit_codes_pass_through():
    legacy_name = "1화.txt".encode("euc-kr")
    with Terminal("sh", "-c", 'printf "%s|" "$@" > words; exit 7', "sh", "--help", "", legacy_name) as terminal:
        expect(terminal.exit_code(), 7)
        expect(contents("words"), b"--help||" + legacy_name + b"|")
    with Terminal("sh", "-c", "kill -9 $$") as terminal:
        expect(terminal.exit_code(), 137)
    with Terminal("no-such-editor") as terminal:
        expect(terminal.exit_code(), 127)
        expect(terminal.modes(), terminal.first_modes)
    expect(subprocess.run([PROGRAM, "true"], capture_output=True).returncode, 2)


def test_an_editor_that_cant_start_is_reported_on_standard_error_alone():
    for name, text, mode in ("plain", "", 0o644), ("unmarked", "true", 0o755), ("orphan", "#!/absent\n", 0o755):
        with open(f"{name}.sh", "w") as file:
            file.write(text)
        os.chmod(f"{name}.sh", mode)
    for editor, code, why in [
        ("-x", 127, "no such program"),
        ("./plain.sh", 126, "access is denied"),
        ("./unmarked.sh", 126, "not a program"),
        ("./orphan.sh", 127, "no such program"),
    ]:
        with Terminal("-c", f"'{PROGRAM}' -- {editor} 2> errors", program="sh") as terminal:
            expect(terminal.exit_code(), code)
            expect(contents("errors"), f"hanrelay: {editor}: {why}\n".encode())
            expect(terminal.output, b"")


def test_the_editor_starts_in_the_foreground_with_all_three_streams_on_its_terminal():
    script = "test -t 0 -a -t 1 -a -t 2 && cut -d ' ' -f 1,5,8 /proc/$$/stat > ids"
    with Terminal("sh", "-c", script) as terminal:
        expect(terminal.exit_code(), 0)
        process, group, foreground = contents("ids").split()
        assert process == group == foreground


def test_the_editor_gets_the_files_that_the_shell_opened_for_it():
    with Terminal("-c", f"'{PROGRAM}' cp <(echo draft) copied", program="bash") as terminal:
        expect(terminal.exit_code(), 0)
        expect(contents("copied"), b"draft\n")


def test_the_editors_last_output_is_shown():
    with Terminal("seq", "100000") as terminal:
        expect(terminal.exit_code(), 0)
        assert "".join(f"{n}\r\n" for n in range(1, 100001)).encode() in terminal.output


def test_a_slow_terminal_gets_all_of_the_editors_output():
    with Terminal("seq", "100000") as terminal:
        terminal.wait_for("1\r\n")
        time.sleep(2.5)
        expect(terminal.exit_code(), 0)
        assert "".join(f"{n}\r\n" for n in range(1, 100001)).encode() in terminal.output


def test_a_process_that_the_editor_left_doesnt_hold_the_relay():
    with Terminal("sh", "-c", "trap '' HUP; timeout 60 yes & sleep 0.2") as terminal:
        expect(terminal.exit_code(), 0)


def test_an_editor_may_close_its_terminal_before_it_ends():
    with Terminal(*raw("exec <&- >&- 2>&-; sleep 0.5; exit 5")) as terminal:
        terminal.wait_for("ready")
        terminal.type("gksrmf\r")
        expect(terminal.exit_code(), 5)


def test_an_editor_may_open_its_terminal_again():
    script = "exec <&- >&- 2>&-; sleep 0.3; exec < /dev/tty > /dev/tty; echo back; head -n 1 > again"
    with Terminal("sh", "-c", script) as terminal:
        terminal.wait_for("back")
        terminal.type("gks\r")
        expect(terminal.exit_code(), 0)
        expect(contents("again"), "한\n".encode())


def test_keys_get_through_a_flood_of_output():
    with Terminal("yes") as terminal:
        terminal.wait_for("y\r\n" * 1000)
        terminal.type("\x03")
        expect(terminal.exit_code(), 130)


def test_an_idle_relay_uses_no_processor_time():
    with Terminal(*raw("cat")) as terminal:
        terminal.wait_for("ready")
        terminal.type("gk")
        time.sleep(1)
        assert processor_seconds(terminal.process) < 0.2


run_all(globals())
