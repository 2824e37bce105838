#!/usr/bin/env python3
"""Checks what becomes of the processes that the editor started, once it has ended."""
import itertools
import os

from harness import PROGRAM, Terminal, contents, expect, run_all, wait_until
from shell_harness import Shell, own_processes
from tmux_harness import skip_without
from vim_harness import VIM_WITH_DEFAULTS

skip_without("vim")


def test_a_backup_that_vim_started_is_made_after_it_quits():
    with open("a.txt", "w") as file:
        file.write("draft\n")
    with Shell("env", "TERM=xterm", PROGRAM, "--vi", *VIM_WITH_DEFAULTS, "a.txt") as shell:
        shell.wait_for("draft")
        shell.send(":!(sleep 3; cp a.txt backup.txt) &\r", "Press ENTER")
        shell.send(":q\r", "prompt> ")
        assert not os.path.exists("backup.txt")
        expect(own_processes(), [])
        shell.send("echo code $?\n", "code 0")
        wait_until(lambda: contents("backup.txt") == b"draft\n")


def job(name):
    """Returns a command that prints "ready", and records its fate once it's asked or hung up on."""
    wait = f"for _ in $(seq 600); do [ -e {name}.asked ] && break; sleep 0.05; done"
    return f"(trap 'echo hung up > {name}; exit' HUP; echo re''ady; {wait}; echo late; echo lived > {name})"


def fate(name):
    open(f"{name}.asked", "w").close()
    wait_until(lambda: contents(name))
    return contents(name).decode().strip()


def test_a_job_lives_on_as_it_would_alone_however_it_starts_and_the_editor_ends():
    starts = ["{} &", "({} &);", "set -m; {} &", "{} | cat &"]
    ends = [("exit 0", "\r", 0), ("exit 3", "\r", 3), ("kill -HUP $$", "\r", 129), ("kill -9 $$", "\r", 137), (":", "\x03", 130)]
    for number, (start, (end, key, code), relay) in enumerate(itertools.product(starts, ends, [[], [PROGRAM]])):
        name = f"job{number}"
        command = [*relay, "sh", "-c", f"{start.format(job(name))} read _; {end}"]
        with Shell(*command) as shell:
            shell.wait_for("ready")
            shell.send(key, "prompt> ")
            expect(own_processes(), [])
            shell.send("echo code $?.\n", f"code {code}.")
            assert fate(name) == "lived", (relay, start, end)


def test_the_code_is_the_editors_even_if_ctrl_c_comes_as_it_ends():
    editor = ["sh", "-c", "trap '' INT; stty isig; echo ready; sleep 0.05; exit 3"]
    for _ in range(20):
        with Terminal("-c", 'stty -isig; exec "$@"', "sh", PROGRAM, *editor, program="sh") as terminal:
            terminal.wait_for("ready")
            terminal.read_until(lambda: terminal.type("\x03") or terminal.process.poll() is not None, pause=0)
            expect(terminal.exit_code(), 3)


def test_what_has_the_terminal_is_still_hung_up_on_if_the_relay_ends_first():
    for name, start in ("shared", "{} & wait"), ("own", "set -m; {}; true"):
        with Terminal("sh", "-c", start.format(job(name))) as terminal:
            terminal.wait_for("ready")
            terminal.process.terminate()
            terminal.exit_code()
            expect(fate(name), "hung up")


run_all(globals())
