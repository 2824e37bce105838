#!/usr/bin/env python3
"""Checks resizing, job control, and what the editor gets when the relay has to end first."""
import os
import re
import signal
import termios
import time

from harness import F9, PATIENCE, PROGRAM, Terminal, contents, expect, raw, run_all
from shell_harness import Shell


def recovering(name):
    """Returns an editor that echoes its keys, and saves them only when it's hung up on."""
    save = f"trap 'cp {name}.keys {name}; exit' HUP"
    return ["sh", "-c", f"{save}; stty raw -echo; printf ready; tee {name}.keys"]


def start_typing(terminal):
    terminal.wait_for("ready")
    terminal.type("gksrmf")
    terminal.wait_for("한")


def test_the_editor_follows_the_terminals_size():
    with Terminal(*raw("trap 'stty size' WINCH; stty size; while :; do sleep 0.05; done")) as terminal:
        terminal.wait_for("24 80")
        terminal.resize(100, 30)
        terminal.wait_for("30 100")


def test_the_relay_takes_the_terminal_again_after_it_was_stopped():
    with Terminal(*raw("trap 'stty size' WINCH; stty size; while :; do sleep 0.05; done")) as terminal:
        terminal.wait_for("24 80")
        terminal.process.send_signal(signal.SIGSTOP)
        os.waitpid(terminal.process.pid, os.WUNTRACED)
        termios.tcsetattr(terminal.slave, termios.TCSANOW, terminal.first_modes)  # as a shell would
        terminal.output.clear()
        terminal.process.send_signal(signal.SIGCONT)
        terminal.wait_for("\x1b[?2004h")
        assert not terminal.modes()[3] & termios.ICANON


def test_taking_the_terminal_again_doesnt_cut_into_the_editors_output():
    with Terminal(*raw(r"printf '\355\225'; head -c 1 > /dev/null; printf '\234!'; cat")) as terminal:
        terminal.read_until(lambda: terminal.output.endswith(b"\355\225"))
        termios.tcsetattr(terminal.slave, termios.TCSANOW, terminal.first_modes)
        terminal.process.send_signal(signal.SIGCONT)
        terminal.read_until(lambda: not terminal.modes()[3] & termios.ICANON)
        terminal.type(" ")
        terminal.wait_for("!")
        expect(bytes(terminal.output.partition(b"ready")[2]), "한\x1b[?2004h!".encode())


def test_a_signal_sends_the_syllable_and_lets_the_editor_save():
    for kind in signal.SIGTERM, signal.SIGHUP, signal.SIGINT, signal.SIGQUIT:
        with Terminal(*recovering(kind.name)) as terminal:
            start_typing(terminal)
            terminal.process.send_signal(kind)
            expect(terminal.exit_code(), -kind)
            expect(contents(kind.name), "한글".encode())
            expect(terminal.modes(), terminal.first_modes)
            assert terminal.output.endswith(b"\x1b[?2004l")


def test_closing_the_terminal_sends_the_syllable_and_lets_the_editor_save():
    with Terminal(*recovering("closed")) as terminal:
        start_typing(terminal)
        os.close(terminal.master)
        terminal.process.wait(30)
        expect(contents("closed.keys"), "한글".encode())
        expect(contents("closed"), "한글".encode())


def test_the_whole_syllable_is_sent_even_if_its_list_is_open():
    with Terminal(*recovering("listed")) as terminal:
        terminal.wait_for("ready")
        terminal.type(f"r{F9}\x1b[200~12\x1b[201~s{F9}\x13dir{F9}")
        terminal.wait_for("약")
        terminal.process.terminate()
        expect(terminal.exit_code(), -signal.SIGTERM)
        expect(contents("listed"), "ㄱ12ㄴ\x13약".encode())


def check_saves_while_frozen(name, before, saving):
    """Freezes the terminal, lets the editor run `before`, and ends the relay. `saving` runs at SIGHUP."""
    script = f"trap '{saving}; cp {name}.keys {name}; exit' HUP; cat > {name}.keys < /dev/tty & "
    script += f"until [ -e {name}.frozen ]; do sleep 0.05; done; {before}; wait"
    with Terminal(*raw(script)) as terminal:
        terminal.wait_for("ready")
        terminal.type("gksrmf")
        terminal.wait_for("글")
        termios.tcflow(terminal.slave, termios.TCOOFF)
        open(f"{name}.frozen", "w").close()
        time.sleep(0.5)
        terminal.process.terminate()
        expect(terminal.process.wait(PATIENCE), -signal.SIGTERM)
        expect(contents(name), "한글".encode())
        expect(terminal.modes(), terminal.first_modes)


def test_a_signal_lets_the_editor_save_while_the_terminal_is_frozen():
    check_saves_while_frozen("frozen", "echo more", "true")


def test_the_editor_saves_whenever_and_however_much_it_prints_to_a_frozen_terminal():
    for number, (before, saving) in enumerate([("true", "seq 100000"), ("seq 100000", "seq 100000")]):
        check_saves_while_frozen(f"frozen{number}", before, saving)


def test_the_editor_can_save_even_if_the_relay_is_killed():
    # The editor has to be hung up on before its input ends, which one run could be lucky in.
    for name in (f"killed{turn}" for turn in range(20)):
        with Terminal(*recovering(name)) as terminal:
            start_typing(terminal)
            terminal.read_until(lambda: contents(f"{name}.keys") == "한".encode())
            terminal.process.kill()
            terminal.read_until(lambda: contents(name) == "한".encode())


def test_an_editor_that_ignores_the_hangup_doesnt_hold_the_relay():
    with Terminal(*raw("trap '' HUP; printf deaf; exec sleep 60")) as terminal:
        terminal.wait_for("deaf")
        terminal.process.terminate()
        expect(terminal.exit_code(), -signal.SIGTERM)
        expect(terminal.modes(), terminal.first_modes)


def shell_with_stopped_editor(script):
    shell = Shell(PROGRAM, "sh", "-c", script)
    shell.wait_for("Stopped")
    return shell


def test_the_relay_stops_with_the_editor_and_resumes_with_it():
    with shell_with_stopped_editor("kill -STOP 0; echo re$((1+1))sumed; head -n 1 > resumed") as terminal:
        terminal.type("fg; echo co$?de\n")
        terminal.wait_for("re2sumed")
        assert not terminal.modes()[3] & termios.ICANON
        terminal.type("gks\r")
        terminal.wait_for("co0de")
        expect(contents("resumed"), "한\n".encode())


def test_the_shell_gets_neither_the_preview_nor_bracketed_paste():
    script = r'printf "re%sdy\r" a; until [ -e stop ]; do sleep 0.05; done; kill -STOP 0; head -n 1 > later'
    with Shell(PROGRAM, "sh", "-c", script) as terminal:
        terminal.wait_for("ready")
        terminal.type("gks")
        terminal.wait_for("한")
        open("stop", "w").close()
        terminal.wait_for("Stopped")
        after_preview = terminal.output.rpartition("한".encode())[2]
        assert re.match(rb"[^\n]*\x1b\[2Xre\x1b\[2D\x1b\[\?2004l", after_preview), after_preview

        # The syllable is still unfinished afterwards, and pastes are marked again.
        terminal.output.clear()
        terminal.type("fg\n")
        terminal.wait_for("\x1b[?2004h")
        terminal.wait_for("한")
        terminal.type("k\r")
        terminal.read_until(lambda: contents("later") == "하나\n".encode())


def test_a_resize_while_the_shell_had_the_terminal_is_followed():
    with shell_with_stopped_editor("kill -STOP 0; stty size") as terminal:
        terminal.resize(100, 30)
        terminal.type("fg\n")
        terminal.wait_for("30 100")


def test_a_stopped_relay_can_be_ended():
    script = 'trap "echo saved > stopped; exit" HUP; kill -STOP 0; sleep 20'
    with shell_with_stopped_editor(script) as terminal:
        terminal.type("kill %1\n")
        terminal.read_until(lambda: contents("stopped") == b"saved\n")


def test_a_stopped_editor_carries_on_where_there_is_no_shell():
    with Terminal("sh", "-c", "kill -STOP 0; exit 4") as terminal:
        expect(terminal.exit_code(), 4)


run_all(globals())
