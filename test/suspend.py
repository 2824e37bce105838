#!/usr/bin/env python3
"""Checks that Ctrl-Z reaches the shell, and that `fg` brings the editor back with nothing lost."""
import itertools
import os
import sys
import time

from harness import PROGRAM, Terminal, contents, expect, raw, run_all, wait_until
from shell_harness import Shell, own_processes

# It records its keys. At Ctrl-Z it stops its process group, and waits to be continued.
RECORDER = r"""
import os, signal, sys, tty
signal.pthread_sigmask(signal.SIG_BLOCK, [signal.SIGCONT])
tty.setraw(0)
with open(sys.argv[1], "wb", buffering=0) as record:
    os.write(1, b"ready")
    while record.write(key := os.read(0, 1)) and key != b"\r":
        if key == b"\x1a":
            os.kill(0, signal.SIGTSTP)
            signal.sigwait([signal.SIGCONT])
            os.write(1, b"resumed")
"""

# It records what it reads, in the mode that it's named after. Like curses, the one that tidies up at
# Ctrl-Z drops what's unread when it goes on.
READER = r"""
import os, select, signal, sys, termios, tty
def tidy_up(*_):
    os.kill(0, signal.SIGSTOP)
    termios.tcflush(0, termios.TCIFLUSH)
    os.write(1, b"tidied")
if "keys" in sys.argv[1]:
    tty.setcbreak(0)
if "tidy" in sys.argv[1]:
    signal.signal(signal.SIGTSTP, tidy_up)
if "deaf" in sys.argv[1]:
    signal.signal(signal.SIGTSTP, signal.SIG_IGN)
signal.signal(signal.SIGINT, signal.SIG_IGN)
with open(sys.argv[1], "wb", buffering=0) as record:
    os.write(1, b"ready")
    while select.select([0], [], []) and record.write(text := os.read(0, 99)) and b"\n" not in text:
        pass
"""


def python(name, source):
    """Returns an editor that's given its name as an argument."""
    with open(f"{name}.py", "w") as file:
        file.write(source)
    return [sys.executable, f"{name}.py", name]


def test_fg_continues_an_editor_that_stopped_itself_at_ctrl_z():
    with Shell(PROGRAM, *python("waits", RECORDER)) as shell:
        shell.wait_for("ready")
        shell.suspend("gks")
        expect(shell.modes(), shell.first_modes)
        shell.resume()
        shell.send("rmf\r", "prompt> ")
        expect(contents("waits"), "한\x1a글\r".encode())


def test_an_editor_that_stops_at_ctrl_z_carries_on_where_there_is_no_shell():
    with Terminal(*python("alone", RECORDER)) as terminal:
        terminal.wait_for("ready")
        start = time.monotonic()
        terminal.type("gks\x1armf\r")
        expect(terminal.exit_code(), 0)
        assert time.monotonic() - start < 2
        expect(contents("alone"), "한\x1a글\r".encode())


def test_the_terminal_is_left_alone_where_there_is_no_shell():
    # Keys come all through each stop. A terminal that was given back would echo and change them.
    with Terminal(*raw("for _ in $(seq 20); do kill -TSTP 0; done; printf over; cat > steady")) as terminal:
        terminal.wait_for("ready")
        typed = ""
        while b"over" not in terminal.output:
            terminal.type("1\r")
            typed += "1\r"
            terminal.read(0.002)
        terminal.type(".")
        terminal.read_until(lambda: contents("steady").endswith(b"."))
        expect(contents("steady").decode(), typed + ".")
        expect(bytes(terminal.output), b"\x1b[?2004hreadyover")


def test_cat_is_stopped_by_the_key_itself():
    with Shell(PROGRAM, "cat") as shell:
        shell.wait_for("\x1b[?2004h")
        shell.send("gks\r", "한\r\n한\r\n")
        shell.suspend()
        shell.resume()
        shell.send("rmf\r")
        shell.read_until(lambda: shell.output.count("글\r\n".encode()) == 2)  # the echo, and cat's line


def test_the_line_that_cat_hasnt_read_yet_is_kept():
    with Shell(PROGRAM, "cat") as shell:
        shell.wait_for("\x1b[?2004h")
        shell.suspend("gks")
        shell.resume()
        shell.send("rmf\r", "한글\r\n")


def test_no_letter_is_lost_however_the_editor_reads_and_wherever_it_is_stopped():
    typed = [("g", "ㅎ"), ("gks", "한"), ("ekfrk", "달가"), ("gks ", "한 "), ("", "")]
    for name in "lines", "keys", "tidy_keys", "deaf_lines", "deaf_keys":
        with Shell(PROGRAM, *python(name, READER)) as shell:
            shell.wait_for("ready")
            for keys, _ in typed:
                if "deaf" in name:
                    shell.type(keys + "\x1a")
                else:
                    shell.suspend(keys)
                    shell.resume()
                    if "tidy" in name:
                        shell.wait_for("tidied")
            shell.send("rmf\r", "prompt> ")
            expect(contents(name).decode(), "".join(text for _, text in typed) + "글\n")


def test_ctrl_c_still_drops_the_line_and_a_quoted_ctrl_z_is_a_key():
    with Shell(PROGRAM, *python("lines", READER)) as shell:
        shell.wait_for("ready")
        shell.suspend("gks")
        shell.resume()
        shell.send("\x03rmf\x16\x1a\r", "prompt> ")
        expect(contents("lines").decode(), "글\x1a\n")


def line_after_stop_and_signal(setup, key):
    """Types 한 at a program that reads a line, stops and resumes it, and then types the key and 글."""
    # The child says when it's ready, since sh hangs if it's stopped in vfork, even with no relay.
    with Shell(PROGRAM, "sh", "-c", f"{setup}; (echo re''ady; exec head -n 1 > line)") as shell:
        shell.wait_for("ready")
        shell.suspend("gks")
        shell.resume()
        shell.send(f"{key}rmf\r", "prompt> ")
        return contents("line").decode()


def test_ctrl_backslash_drops_the_line_that_ctrl_z_kept():
    expect(line_after_stop_and_signal("trap '' QUIT", "\x1c"), "글\n")


def test_noflsh_stays_on_if_the_editor_set_it():
    expect(line_after_stop_and_signal("stty noflsh; trap '' INT", "\x03"), "한글\n")


def test_the_shell_sees_just_what_it_would_of_the_editor_alone():
    def first_report(*command):
        with Shell(*command) as shell:
            shell.wait_for("prompt> ")
            is_stopped = b"Stopped" in shell.output
            shell.send(("fg; " if is_stopped else "") + "echo code $? is shown\n", "code 3 is shown")
            return is_stopped

    for name, target in itertools.product(["TSTP", "TTIN", "TTOU", "STOP"], ["0", "$$", "-$$"]):
        for setup in "", f"trap '' {name}; ", f"trap : {name}; ":
            editor = ["bash", "-c", f"{setup}kill -{name} {target}; exit 3"]
            assert first_report(PROGRAM, *editor) == first_report(*editor), editor


def test_the_relay_leaves_no_process_however_it_ends():
    # This editor outlives the hangup, so the relay can't just go when it does.
    script = "trap 'touch hung_up' HUP; {}; echo re''ady; until [ -e done ]; do sleep 0.05; done"
    for stop, end in itertools.product(["true", "kill -TSTP 0"], ["kill -KILL", "kill -TERM", "close"]):
        with Shell(PROGRAM, "sh", "-c", script.format(stop)) as shell:
            shell.wait_for("ready" if stop == "true" else "prompt> ")
            if end == "close":
                os.close(shell.master)
            elif stop == "true":
                os.system(f"{end} {os.tcgetpgrp(shell.master)}")
            else:
                shell.type(f"{end} %1\n")
            wait_until(lambda: os.path.exists("hung_up"))
            if end == "kill -KILL":
                wait_until(lambda: not own_processes())
            open("done", "w").close()
            wait_until(lambda: not own_processes())
            time.sleep(0.2)  # for the editor to see the file
            os.remove("done")
            os.remove("hung_up")


run_all(globals())
