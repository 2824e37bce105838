#!/usr/bin/env python3
"""Checks that an interrupt loses no syllable, and that it comes once and soon."""
import sys
import time

from harness import PROGRAM, Terminal, contents, expect, run_all

# It records its keys and its signals, and carries on.
CURSES = r"""
import curses, signal
keys, signals = (open(name, "wb", buffering=0) for name in ("keys", "signals"))
for kind in signal.SIGINT, signal.SIGQUIT:
    signal.signal(kind, lambda number, _: signals.write(b"%d " % number))
def record(window):
    window.addstr("ready")
    while True:
        if (key := window.getch()) >= 0:
            keys.write(bytes([key]))
curses.wrapper(record)
"""


def test_curses_keeps_the_syllable_and_gets_each_signal_once():
    with Terminal("TERM=xterm", PROGRAM, sys.executable, "-c", CURSES, program="env") as terminal:
        terminal.wait_for("ready")
        for keys in "gksrmf", "\x03", "rk", "\x1c", ".":
            terminal.type(keys)
            time.sleep(0.2)
        terminal.wait_until(lambda: contents("keys").endswith(b"."))
        expect(contents("keys").decode(), "한글가.")
        expect(contents("signals"), b"2 3 ")


def test_a_program_that_reads_nothing_is_interrupted_within_a_second():
    with Terminal("sleep", "100") as terminal:
        terminal.wait_for("\x1b[?2004h")
        terminal.type("gks")
        terminal.wait_for("한")
        start = time.monotonic()
        terminal.type("\x03")
        expect(terminal.exit_code(), 130)
        assert time.monotonic() - start < 1


run_all(globals())
