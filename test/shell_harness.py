"""Runs the built program from an interactive shell, and finds the processes that it leaves."""
import contextlib
import os
import shlex

from harness import PROGRAM, Terminal


class Shell(Terminal):
    """An interactive bash, which has been given one command."""

    def __init__(self, *command):
        super().__init__("PS1=prompt> ", "bash", "--norc", "--noediting", "+o", "history", "-i", program="env")
        self.wait_for("prompt> ")
        self.send(shlex.join(command) + "\n")

    def send(self, keys, *answers):
        self.output.clear()
        self.type(keys)
        for answer in answers:
            self.wait_for(answer)

    def suspend(self, keys=""):
        self.send(keys + "\x1a", "Stopped", "prompt> ")

    def resume(self):
        self.send("fg\n", "\x1b[?2004h")


def own_processes():
    """Returns the processes that run the program in this script's folder."""
    found = []
    for pid in filter(str.isdigit, os.listdir("/proc")):
        with contextlib.suppress(OSError):
            if os.path.samefile(f"/proc/{pid}/exe", PROGRAM) and os.path.samefile(f"/proc/{pid}/cwd", "."):
                found.append(int(pid))
    return found
