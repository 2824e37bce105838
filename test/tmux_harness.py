"""Runs the built program on a real terminal, tmux, and looks at the screen."""
import os
import shutil
import subprocess
import sys
import time

from harness import PATIENCE


def skip_without(*programs):
    if not all(shutil.which(program) for program in programs):
        with open(os.environ["SKIP_FILE"], "w") as file:
            file.write("it needs " + " and ".join(programs))
        sys.exit()


def tmux(*words):
    command = ["tmux", "-u", "-S", "socket", "-f", os.devnull, *words]
    return subprocess.run(command, check=True, capture_output=True, encoding="utf-8").stdout


def screen(window=":"):
    """Returns the text with its colors, and the cursor's place."""
    return tmux("capture-pane", "-t", window, "-e", "-p", ";", "display", "-t", window, "-p", "#{cursor_x},#{cursor_y}")


def wait_until(condition):
    deadline = time.monotonic() + PATIENCE
    while not condition():
        assert time.monotonic() < deadline, "timed out, at\n" + screen()
        time.sleep(0.02)


def press(keys, shown):
    """Presses keys by their names in tmux, and waits until the screen shows the text."""
    tmux("send-keys", *keys.split())
    wait_until(lambda: shown in tmux("capture-pane", "-p"))
