"""Resizes windows of tmux, with an editor that never redraws."""
from harness import PROGRAM, contents, wait_until
from tmux_harness import open_window, set_size, tmux, wait_for_title


def start(script, *relay, window=":0"):
    """Runs a script as the editor, and waits for it to set the title to "ready"."""
    # It notes each resize, which the relay passes on once it has followed it.
    editor = f"trap 'echo >> resized' WINCH; ({script}) < /dev/tty & while kill -0 $!; do wait; done"
    open_window(*relay, "sh", "-c", editor, window=window)
    wait_for_title("ready")


def resize(window, *sizes):
    """tmux goes through all the sizes, but tells the window's program only of the last."""
    before = contents("resized")
    words = []
    for columns, rows in sizes:
        words += ["resize-window", "-t", window, "-x", str(columns), "-y", str(rows), ";"]
    tmux(*words)
    wait_until(lambda: contents("resized") != before)


def shown(window):
    """Returns the text, with what has scrolled off, and the cursor."""
    text = tmux("capture-pane", "-p", "-S", "-", "-t", window).rstrip()
    return text + tmux("display", "-p", "-t", window, "\n#{cursor_x},#{e|+:#{history_size},#{cursor_y}}")


def start_both(output, size):
    """The editor prints the output alone in window 1, and behind the relay in window 0."""
    with open("output", "w", encoding="utf-8") as file:
        file.write(output + "\x1b]2;ready\a")
    set_size(*size)
    script = "stty -echo; cat output -"
    start(script, window=":1")
    start(script, PROGRAM)


def resize_both(*sizes):
    for size in sizes:
        resize(":1", size)
        resize(":0", size)
