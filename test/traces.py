#!/usr/bin/env python3
"""Shows the preview on a real terminal (tmux), erases it, and looks for what it left behind."""
from harness import PROGRAM, run_all, wait_until
from tmux_harness import open_window, press, screen, skip_without, tmux, tmux_server, wait_for_title

skip_without("tmux")

COLUMNS = 20


def check(output, prompt="", editor="cat output -"):
    """A shell prints the prompt. The editor prints the output, in which ^ is Escape, and waits."""
    with open("output", "w", encoding="utf-8") as file:
        file.write(output.replace("^", "\x1b") + "\x1b]2;ready\a")
    script = 'printf %s "$1"; exec "$0" sh -c "$2"'
    open_window("sh", "-c", script, PROGRAM, prompt, editor)
    wait_for_title("ready")
    before = screen()
    press("g", "ㅎ")
    tmux("send-keys", "BSpace")
    wait_until(lambda: screen() == before)


def test_the_preview_leaves_nothing_on_text_with_many_attributes():
    check("^[1;3;9m^[4:3m^[38:2::250:250:250m^[48:2::100:100:100m^[58:2::250:100:100mword^[m\r")


def test_the_preview_leaves_nothing_if_the_editor_starts_after_a_prompt():
    check("x" * 12, prompt="Title: ")  # up to the last column
    check("x" * 19, prompt="Title: ")  # or where that would be with no prompt
    check("hello^[4;1H", prompt="1\n2\n3\n")


def test_the_preview_leaves_nothing_on_a_line_that_was_erased_at_the_right_edge():
    erase = "\b \b"  # as the system does for cat or ed
    check("x" * COLUMNS + erase)
    check("x" * (COLUMNS + 2) + erase * 3)


def test_the_preview_leaves_nothing_after_a_stop_with_no_shell_to_go_back_to():
    check("", editor=r"printf 'hello\b\b\b'; kill -TSTP 0; cat output -")


def test_the_preview_leaves_nothing_on_text_after_a_joined_emoji():
    check("👩\u200d💻abcdefgh^[8G")


with tmux_server((COLUMNS, 5)):
    run_all(globals())
