#!/usr/bin/env python3
"""Fixes a chapter in a real vim, on a real terminal (tmux), and looks at the screen."""
import shlex
import time

from harness import F9, PROGRAM, Terminal, contents, expect, run_all, wait_until
from tmux_harness import TMUX, open_window, press, screen, skip_without, tmux, tmux_server
from vim_harness import VIM, VIM_WITH_DEFAULTS

skip_without("tmux", "vim")

FIRST_LINE = "그는 door를 열었다."
FULL_LINE = "가나다라마바사아자차카타파하" + "x" * 11  # The cursor after it is in the last column.


def check_preview_leaves_nothing(shown):
    """Types 한, which has to look like `shown`, and erases it."""
    before = None
    while before != screen():
        before = screen()
        time.sleep(0.3)
    press("C-Space g k s", shown)
    press("BSpace BSpace", shown.replace("한", "ㅎ"))
    tmux("send-keys", "BSpace", "C-Space")
    wait_until(lambda: screen() == before)


def enter(line, shown):
    tmux("send-keys", "-l", line)
    press("Enter", shown)


def open_chapter():
    with open("chapter.txt", "w", encoding="utf-8") as file:
        file.write(f"{FIRST_LINE}\n{FULL_LINE}\n")
    colors = "hi Door cterm=bold,underline ctermfg=1 ctermbg=11 | match Door /door/"
    open_window(PROGRAM, "--vi", *VIM, "--cmd", "set backspace=2", "-c", colors, "chapter.txt")
    wait_until(lambda: FULL_LINE in screen())


def test_the_preview_leaves_nothing_on_colors_on_half_a_wide_character_or_at_the_edge():
    open_chapter()
    press("f d i", "INSERT")
    check_preview_leaves_nothing("그는 한or를")
    press("Right Right Right", "INSERT")
    check_preview_leaves_nothing("그는 doo한  열었다.")
    press("Down End", "INSERT")
    check_preview_leaves_nothing("하" + "x" * 10 + "한")
    tmux("send-keys", "Escape", ":w unchanged.txt", "Enter")
    wait_until(lambda: contents("unchanged.txt") == contents("chapter.txt"))


def test_vim_saves_what_was_typed_erased_and_pasted():
    open_chapter()
    press("j A", "INSERT")
    press("Enter C-Space e k f r k r k s", "달가간")
    press("BSpace BSpace BSpace BSpace f k", "달라")
    tmux("set-buffer", "pasted 글", ";", "paste-buffer", "-p")
    press("R m x", "pasted 글끝")
    tmux("send-keys", "Escape", ":w", "Enter")
    expected = f"{FIRST_LINE}\n{FULL_LINE}\n달라pasted 글끝\n".encode()
    wait_until(lambda: contents("chapter.txt") == expected)


def test_ctrl_z_goes_from_vim_to_the_shell_and_fg_comes_back():
    open_window("env", "PS1=prompt> ", "bash", "--norc", "+o", "history")
    enter(shlex.join([PROGRAM, "--vi", *VIM, "a.txt"]), "[New]")
    press("i C-Space g k s", "한")
    press("Escape C-z", "Stopped")
    enter("clear; echo o''k", "ok\nprompt>")
    enter("fg", "한\n~")
    press("a C-Space r m f", "한글")
    tmux("send-keys", "Escape")
    enter(":wq", "prompt>")
    wait_until(lambda: tmux("capture-pane", "-p").rstrip().endswith("prompt>"))  # not the earlier one
    enter("echo code $?", "code 0")
    expect(contents("a.txt"), "한글\n".encode())


def test_quotes_are_curled_in_the_text_and_straight_in_vims_commands():
    open_window(PROGRAM, "--vi", "--curly-quotes", *VIM, "b.txt")
    wait_until(lambda: "[New]" in screen())
    press('i C-Space " d h o ? "', "“왜?”")
    tmux("send-keys", "Escape")
    wait_until(lambda: "INSERT" not in screen())
    tmux("send-keys", '"ayy"ap:wq', "Enter")
    wait_until(lambda: contents("b.txt") == "“왜?”\n“왜?”\n".encode())


def test_leaving_insert_mode_with_ctrl_c_keeps_the_syllable_even_if_its_list_is_open():
    for name, keys, shown, text in ("c.txt", "m f", "한글", "한글"), ("d.txt", "n r F9", "1…", "한국"):
        open_window(PROGRAM, "--vi", *VIM_WITH_DEFAULTS, name)
        wait_until(lambda: "[New]" in screen())
        press("i", "INSERT")
        press("C-Space g k s r", "한ㄱ")
        press(keys, shown)
        tmux("send-keys", "C-c")
        wait_until(lambda: "INSERT" not in screen())
        tmux("send-keys", "C-Space", ":wq", "Enter")
        wait_until(lambda: contents(name))
        expect(contents(name).decode(), f"{text}\n")


def test_the_lists_escape_doesnt_reach_vim_from_an_attached_tmux_client():
    # tmux holds an attached client's Escape back, and sends it together with the next key.
    with open("e.txt", "w", encoding="utf-8") as file:
        file.write("첫 줄\n둘째 줄\n")
    open_window(PROGRAM, "--vi", *VIM_WITH_DEFAULTS, "e.txt")
    with Terminal("TERM=xterm", *TMUX, "attach", program="env") as client:
        client.wait_for("둘째")
        client.type(f"A\0 s{F9}")
        client.wait_for("「")
        client.type("\x1b")
        time.sleep(0.3)
        client.type("dd\x1b")
        client.read_until(lambda: "INSERT" not in screen())
        time.sleep(1)
        client.type(":w\r")
        client.wait_for("written")
        expect(contents("e.txt").decode(), "첫 줄 ㄴㅇㅇ\n둘째 줄\n")


with tmux_server((40, 8)):
    run_all(globals())
