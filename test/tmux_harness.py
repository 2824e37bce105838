"""Runs the built program on a real terminal, tmux, and looks at the screen."""
import contextlib
import os
import shutil
import subprocess
import sys

from harness import wait_until

TMUX = ["tmux", "-u", "-S", "socket", "-f", os.devnull]


def skip_without(*programs):
    if not all(shutil.which(program) for program in programs):
        with open(os.environ["SKIP_FILE"], "w") as file:
            file.write("it needs " + " and ".join(programs))
        sys.exit()


def tmux(*words, env=None):
    return subprocess.run([*TMUX, *words], env=env, check=True, capture_output=True, encoding="utf-8").stdout


def screen(window=":"):
    """Returns the text with its colors, and the cursor's place."""
    return tmux("capture-pane", "-t", window, "-e", "-p", ";", "display", "-t", window, "-p", "#{cursor_x},#{cursor_y}")


@contextlib.contextmanager
def tmux_server(size=(80, 24), **variables):
    """Runs tmux with these variables, which its windows don't inherit. A failure prints the screen."""
    # A spare window keeps tmux running when a test's editor ends.
    tmux("new-session", "-d", "sleep 600", ";", "move-window", "-t", ":9", env={**os.environ, **variables})
    try:
        for name in variables:
            tmux("set-environment", "-gr", name)
        set_size(*size)
        yield
    except AssertionError:
        print("The screen was\n" + screen(), flush=True)
        raise
    finally:
        tmux("kill-server")


def set_size(columns, rows):
    """Sets the size of the windows that are opened from now on."""
    tmux("set", "-g", "default-size", f"{columns}x{rows}")


def open_window(*command, window=":0"):
    """Runs the command in place of whatever the window had, and makes that the current window."""
    tmux("new-window", "-k", "-t", window, *command)


def wait_for_title(title):
    wait_until(lambda: tmux("display", "-p", "#{pane_title}") == f"{title}\n")


def press(keys, shown):
    """Presses keys by their names in tmux, and waits until the screen shows the text."""
    tmux("send-keys", *keys.split())
    wait_until(lambda: shown in tmux("capture-pane", "-p"))
