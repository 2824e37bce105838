#!/usr/bin/env python3
"""Checks --wide-marks on a real terminal (tmux), which is made to show such marks two cells wide."""
import os
import subprocess
import unicodedata

from harness import PROGRAM, contents, expect, run_all
from tmux_harness import press, screen, skip_without, tmux, wait_until
from vim_harness import check_list_leaves_nothing

skip_without("tmux", "vim", "gcc")

LINE = "“그건…… 아니야.” ※끝 abc"


def is_ambiguous(char):
    return unicodedata.east_asian_width(char) == "A"


def start_tmux_with_wide_marks():
    """tmux asks the C library how wide a character is, so this stands in for that function."""
    is_mark = " || ".join(f"c == {ord(char)}" for char in set(LINE + "‘’") if is_ambiguous(char))
    source = f"int wcwidth(int c) {{ return {is_mark} || (c >= 0x3000 && c <= 0xff60) ? 2 : 1; }}"
    subprocess.run(["gcc", "-shared", "-fPIC", "-xc", "-", "-o", "wide.so"], input=source.encode(), check=True)
    os.environ["LD_PRELOAD"] = os.path.abspath("wide.so")
    tmux("new-session", "-d", "sleep 120", ";", "set-environment", "-gr", "LD_PRELOAD")
    del os.environ["LD_PRELOAD"]


def start(columns, *arguments):
    tmux("set", "-g", "default-size", f"{columns}x5", ";", "new-window", "-k", "-t", ":0", PROGRAM, *arguments)


def cursor():
    return tmux("display", "-p", "#{cursor_x},#{cursor_y}").strip()


def test_the_preview_leaves_nothing_anywhere_in_a_line_with_wide_marks():
    with open("chapter.txt", "w", encoding="utf-8") as file:
        file.write(LINE + "\n")
    options = "set encoding=utf-8 ambiwidth=double showmode"
    start(40, "--wide-marks", "--vi", "vim", "-u", "NONE", "-N", "-i", "NONE", "-n", "--cmd", options, "chapter.txt")
    wait_until(lambda: LINE in screen())
    press("i C-Space", "INSERT")
    column = 0
    for char in LINE:
        wait_until(lambda: cursor() == f"{column},0")
        before = screen()
        press("g k s", "한")
        tmux("send-keys", "BSpace", "BSpace", "BSpace")
        wait_until(lambda: screen() == before)
        tmux("send-keys", "Right")
        column += 1 if char.isascii() else 2


def test_a_row_that_wide_marks_have_filled_still_wraps_after_a_preview():
    script = "stty raw -echo; printf ……………; head -c 4 > typed; printf x; cat"
    start(10, "--wide-marks", "sh", "-c", script)
    wait_until(lambda: "……………" in screen())
    press("g k s", "…………한\n")
    press("BSpace BSpace BSpace", "……………\n")
    tmux("send-keys", "-l", "※.")
    wait_until(lambda: tmux("capture-pane", "-p").startswith("……………\nx\n"))
    expect(contents("typed"), "※.".encode())


def test_the_list_leaves_nothing_among_wide_marks():
    check_list_leaves_nothing("--wide-marks", ambiwidth="double")


start_tmux_with_wide_marks()
try:
    run_all(globals())
finally:
    tmux("kill-server")
