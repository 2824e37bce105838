#!/usr/bin/env python3
"""Checks that an interrupt loses no syllable, and that it comes once and soon."""
import random
import sys
import time

from harness import F9, PROGRAM, Terminal, contents, expect, raw, run_all

# It records its keys and its signals, and carries on.
CURSES = r"""
import curses, signal
keys, signals = (open(name, "wb", buffering=0) for name in ("keys", "signals"))
for kind in signal.SIGINT, signal.SIGQUIT:
    signal.signal(kind, lambda number, _: signals.write(b"%d " % number))
def record(window):
    window.addstr("ready")
    while True:
        if (key := window.getch()) >= 0:
            keys.write(bytes([key]))
curses.wrapper(record)
"""

# It records its keys, and ! for a signal. Like vim at Ctrl-C, it drops what comes together with a
# Ctrl key. It rests for the given time between two looks at the terminal.
HASTY = r"""
import os, re, signal, sys, time
record = open(sys.argv[1], "wb", buffering=0)
for kind in signal.SIGINT, signal.SIGQUIT, signal.SIGTSTP:
    signal.signal(kind, lambda *_: record.write(b"!"))
os.write(1, b"ready")
while keys := os.read(0, 4096):
    ctrl_key = re.search(rb"\x1b?[\x01-\x07\x0b\x0c\x0e-\x1a\x1c-\x1f]|\x1b\[(27;5;\d+~|\d+;5u)", keys)
    record.write(keys[ctrl_key.start() :] if ctrl_key else keys)
    time.sleep(float(sys.argv[2]))
"""

CTRL_KEYS = [chr(code) for code in range(1, 32) if chr(code) != "\b"]
OTHER_KEYS = [" ", "@", "\x1b\x03", "\x1bx", "\x1b[27;5;99~", "\x1b[99;5u", "\x1b[D", "\x1bOP"]
SYLLABLES = [("g", "ㅎ"), ("gks", "한"), ("ekfrk", "달가"), ("rk.gksr\x7fk", "가.한ㅏ"), (f"s{F9}\x7f", "ㄴ")]


def hasty(name, modes="", rest=0):
    return ["sh", "-c", f'stty raw -echo {modes}; exec "$@"', "sh", sys.executable, "-c", HASTY, name, str(rest)]


def check_keeps_syllables(name, modes, signal_keys, keys, rest=0):
    """Types a drawn syllable before each key, at a hasty editor whose terminal has these modes."""
    draw = random.Random(name)
    with Terminal(*hasty(name, modes, rest)) as terminal:
        terminal.wait_for("ready")
        expected = ""
        for key in draw.sample(keys, len(keys)):
            letters, text = draw.choice(SYLLABLES)
            terminal.type(letters)
            time.sleep(draw.choice([0, 0.02]))
            terminal.type(key)
            effect = "!" if key in signal_keys else key
            terminal.read_until(lambda: contents(name)[len(expected.encode()) :].endswith(effect.encode()))
            expected += text + effect
            expect(contents(name).decode(), expected)


def test_a_waiting_editor_keeps_the_syllable_whichever_key_follows():
    keys = CTRL_KEYS + OTHER_KEYS
    check_keeps_syllables("raw", "", [], keys)
    check_keeps_syllables("usual", "isig", ["\x03", "\x1c", "\x1a"], [key for key in keys if key != "\x1b\x03"])
    check_keeps_syllables("odd", "isig intr ^G quit @ susp ^I", ["\x07", "@", "\t"], keys)


def test_an_editor_that_looks_for_keys_only_now_and_then_keeps_the_syllable():
    check_keeps_syllables("slow", "isig", ["\x03", "\x1c", "\x1a"], ["\x03", "\x1c", "\x1a", "\x07"], rest=0.15)


def test_the_editor_keeps_the_syllable_if_the_interrupt_is_in_a_paste():
    paste = "\x1b[200~\x03\x1b[201~"
    check_keeps_syllables("pasted", "isig", [paste], [paste] * 3)


def test_the_editor_keeps_each_syllable_if_many_come_at_once_with_interrupts():
    with Terminal(*hasty("many")) as terminal:
        terminal.wait_for("ready")
        terminal.type(f"gks\x03rk\0\x03\0s{F9}1\x03" * 15 + ".")
        terminal.read_until(lambda: contents("many").endswith(b"."))
        expect(contents("many").decode(), "한\x03가\x03“\x03" * 15 + ".")


def test_curses_keeps_the_syllable_and_gets_each_signal_once():
    with Terminal("TERM=xterm", PROGRAM, sys.executable, "-c", CURSES, program="env") as terminal:
        terminal.wait_for("ready")
        for keys in "gksrmf", "\x03", "rk", "\x1c", ".":
            terminal.type(keys)
            time.sleep(0.2)
        terminal.read_until(lambda: contents("keys").endswith(b"."))
        expect(contents("keys").decode(), "한글가.")
        expect(contents("signals"), b"2 3 ")


def test_a_program_that_reads_nothing_is_interrupted_within_a_second():
    with Terminal("sleep", "100") as terminal:
        terminal.wait_for("\x1b[?2004h")
        terminal.type("gks")
        terminal.wait_for("한")
        start = time.monotonic()
        terminal.type("\x03")
        expect(terminal.exit_code(), 130)
        assert time.monotonic() - start < 1


def test_a_stuck_editor_is_interrupted_within_a_second_however_many_keys_come_before():
    for modes in "icanon", "-icanon":
        with Terminal("sh", "-c", f"stty {modes}; trap '' QUIT; printf ready; exec sleep 100") as terminal:
            terminal.wait_for("ready")
            start = time.monotonic()
            terminal.type("gks\x1c" * 100 + "gks\x03")
            expect(terminal.exit_code(), 130)
            assert time.monotonic() - start < 1


def test_a_paste_doesnt_wait_at_each_control_code():
    text = "한\x03글\x1c".encode() * 100_000
    with Terminal(*raw(f"head -c {len(text) + 3} > codes")) as terminal:
        terminal.wait_for("ready")
        terminal.type(b"rk\x1b[200~" + text + b"\x1b[201~")
        expect(terminal.exit_code(), 0)
        expect(contents("codes"), "가".encode() + text)


run_all(globals())
