#!/usr/bin/env python3
"""Works the list on a real terminal (tmux), and compares it with a window that has the editor alone."""
from harness import PROGRAM, contents, run_all, wait_until
from resize_harness import resize_both, shown, start_both
from tmux_harness import open_window, press, screen, skip_without, tmux, tmux_server
from vim_harness import VIM, check_list_leaves_nothing

skip_without("tmux", "vim")

# After these, the list starts a row, follows text, covers it, and is on a line's second row.
TEXTS = ["", "abc", "abcdefghij" * 7, "가나다라마" * 9]


def test_marks_are_typed_in_vim():
    open_window(PROGRAM, "--vi", *VIM, "a.txt")
    wait_until(lambda: "[New]" in screen())
    press("i C-Space s F9 1 rmrjsr F9 1 r F9 Enter s F9 2", "“그건……”")
    tmux("send-keys", "Escape", ":wq", "Enter")
    wait_until(lambda: contents("a.txt") == "“그건……”\n".encode())


def test_the_list_leaves_nothing_over_vim_when_it_is_resized():
    check_list_leaves_nothing()


def test_a_closed_list_takes_no_room_in_a_narrower_window():
    for text in TEXTS:
        start_both(text, (80, 24))
        press("s F9", "“")
        tmux("send-keys", "BSpace", "BSpace")
        wait_until(lambda: screen(":0") == screen(":1"))
        resize_both((12, 24))
        wait_until(lambda: shown(":0") == shown(":1"))


def resize_under_list(output, *sizes):
    start_both(output, (80, 24))
    press("s F9", "“")
    resize_both(*sizes)
    press("Space", "〈")
    tmux("send-keys", "BSpace", "BSpace")


def test_a_narrower_window_may_push_the_list_off_the_top():
    for text in "", "abc":
        resize_under_list(text, (12, 24))
        wait_until(lambda: screen(":0") == screen(":1"))


def test_a_list_that_a_wider_window_brings_back_is_taken_away():
    for text in ["", "abc"] + ["\n" * 12 + text for text in TEXTS + ["가나다라마a" * 6]]:
        resize_under_list(text, (12, 24), (80, 24))
        wait_until(lambda: shown(":0") == shown(":1"))


def test_a_closed_list_that_a_wider_window_brings_back_is_taken_away():
    resize_under_list("abc", (12, 24))
    wait_until(lambda: screen(":0") == screen(":1"))
    resize_both((20, 24), (80, 24))
    wait_until(lambda: shown(":0") == shown(":1"))


def test_the_list_leaves_nothing_in_a_taller_window_that_gets_only_some_rows_back():
    start_both("x\n" * 8 + "c다df 가나ffef다가 fc다ff e 나b", (20, 8))
    press("s F9", "“")
    resize_both((9, 8), (12, 11))
    tmux("send-keys", "BSpace", "BSpace")
    wait_until(lambda: shown(":0") == shown(":1"))


def test_none_of_the_list_hides_past_the_edge_of_the_alternate_screen():
    for column in 1, 8, 70:
        resize_under_list(f"\x1b[?1049habc\ndef\x1b[1;{column}H", (12, 24), (80, 24))
        wait_until(lambda: tmux("capture-pane", "-p").rstrip() == "abc\ndef")


with tmux_server():
    run_all(globals())
