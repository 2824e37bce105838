#!/usr/bin/env python3
"""Checks what becomes of the processes that the editor started, once it has ended."""
import os

from harness import PROGRAM, contents, expect, run_all
from shell_harness import Shell, own_processes, wait_until
from tmux_harness import skip_without

skip_without("vim")


def test_a_backup_that_vim_started_is_made_after_it_quits():
    with open("a.txt", "w") as file:
        file.write("draft\n")
    with Shell("env", "TERM=xterm", PROGRAM, "--vi", "vim", "--clean", "a.txt") as shell:
        shell.wait_for("draft")
        shell.send(":!(sleep 3; cp a.txt backup.txt) &\r", "Press ENTER")
        shell.send(":q\r", "prompt> ")
        assert not os.path.exists("backup.txt")
        expect(own_processes(), [])
        shell.send("echo code $?\n", "code 0")
        wait_until(lambda: contents("backup.txt") == b"draft\n")


run_all(globals())
