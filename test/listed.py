#!/usr/bin/env python3
"""Works the list on a real terminal (tmux), and compares it with a window that has the editor alone."""
from harness import PROGRAM, contents, run_all
from tmux_harness import press, screen, skip_without, tmux, wait_until
from vim_harness import VIM, check_list_leaves_nothing

skip_without("tmux", "vim")


def test_marks_are_typed_in_vim():
    tmux("new-window", PROGRAM, "--vi", *VIM, "a.txt")
    wait_until(lambda: "[New]" in screen())
    press("i C-Space s F9 1 rmrjsr F9 1 r F9 Enter s F9 2", "“그건……”")
    tmux("send-keys", "Escape", ":wq", "Enter")
    wait_until(lambda: contents("a.txt") == "“그건……”\n".encode())


def test_resizing_vim():
    check_list_leaves_nothing()


tmux("new-session", "-d", "sleep 600")
try:
    run_all(globals())
finally:
    tmux("kill-server")
