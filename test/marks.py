#!/usr/bin/env python3
"""Checks --wide-marks on a real terminal (tmux), which is made to show such marks two cells wide."""
import os
import subprocess
import unicodedata

from harness import PROGRAM, contents, expect, run_all, wait_until
from tmux_harness import open_window, press, screen, set_size, skip_without, tmux, tmux_server
from vim_harness import VIM, check_list_leaves_nothing

skip_without("tmux", "vim", "gcc")

LINE = "“그건…… 아니야.” ※끝 abc"


def is_ambiguous(char):
    return unicodedata.east_asian_width(char) == "A"


def build_wide_wcwidth():
    """tmux asks the C library how wide a character is, so this builds a library to stand in for that."""
    is_mark = " || ".join(f"c == {ord(char)}" for char in set(LINE + "‘’") if is_ambiguous(char))
    source = f"int wcwidth(int c) {{ return {is_mark} || (c >= 0x3000 && c <= 0xff60) ? 2 : 1; }}"
    subprocess.run(["gcc", "-shared", "-fPIC", "-xc", "-", "-o", "wide.so"], input=source.encode(), check=True)
    return os.path.abspath("wide.so")


def start(columns, *arguments):
    set_size(columns, 5)
    open_window(PROGRAM, *arguments)


def cursor():
    return tmux("display", "-p", "#{cursor_x},#{cursor_y}").strip()


def test_the_preview_leaves_nothing_anywhere_in_a_line_with_wide_marks():
    with open("chapter.txt", "w", encoding="utf-8") as file:
        file.write(LINE + "\n")
    start(40, "--wide-marks", "--vi", *VIM, "--cmd", "set ambiwidth=double", "chapter.txt")
    wait_until(lambda: LINE in screen())
    press("i C-Space", "INSERT")
    column = 0
    for char in LINE:
        wait_until(lambda: cursor() == f"{column},0")
        before = screen()
        press("g k s", "한")
        tmux("send-keys", "BSpace", "BSpace", "BSpace")
        wait_until(lambda: screen() == before)
        tmux("send-keys", "Right")
        column += 1 if char.isascii() else 2


def test_a_row_that_wide_marks_have_filled_still_wraps_after_a_preview():
    script = "stty raw -echo; printf ……………; head -c 4 > typed; printf x; cat"
    start(10, "--wide-marks", "sh", "-c", script)
    wait_until(lambda: "……………" in screen())
    press("g k s", "…………한\n")
    press("BSpace BSpace BSpace", "……………\n")
    tmux("send-keys", "-l", "※.")
    wait_until(lambda: tmux("capture-pane", "-p").startswith("……………\nx\n"))
    expect(contents("typed"), "※.".encode())


def test_the_list_leaves_nothing_among_wide_marks():
    check_list_leaves_nothing("--wide-marks", ambiwidth="double")


with tmux_server(LD_PRELOAD=build_wide_wcwidth()):
    run_all(globals())
