#!/usr/bin/env python3
"""Fixes a chapter in a real vim, on a real terminal (tmux), and looks at the screen."""
import shlex
import time

from harness import F9, PROGRAM, Terminal, contents, expect, wait_until
from tmux_harness import open_window, press, screen, skip_without, tmux, tmux_server

skip_without("tmux", "vim")

FIRST_LINE = "그는 door를 열었다."
FULL_LINE = "가나다라마바사아자차카타파하" + "x" * 11  # The cursor after it is in the last column.


def check_preview_leaves_nothing(shown):
    """Types 한, which has to look like `shown`, and erases it."""
    before = None
    while before != screen():
        before = screen()
        time.sleep(0.3)
    press("C-Space g k s", shown)
    press("BSpace BSpace", shown.replace("한", "ㅎ"))
    tmux("send-keys", "BSpace", "C-Space")
    wait_until(lambda: screen() == before)


def enter(line, shown):
    tmux("send-keys", "-l", line)
    press("Enter", shown)


with open("chapter.txt", "w", encoding="utf-8") as file:
    file.write(f"{FIRST_LINE}\n{FULL_LINE}\n")

vim = ["vim", "-u", "NONE", "-N", "-i", "NONE", "-n", "--cmd", "set encoding=utf-8 showmode backspace=2"]
colors = "hi Door cterm=bold,underline ctermfg=1 ctermbg=11 | match Door /door/"
with tmux_server((40, 8)):
    open_window(PROGRAM, "--vi", *vim, "-c", colors, "chapter.txt")
    wait_until(lambda: FULL_LINE in screen())

    # Over colored text, over half of a wide character, and at the right edge.
    press("f d i", "INSERT")
    check_preview_leaves_nothing("그는 한or를")
    press("Right Right Right", "INSERT")
    check_preview_leaves_nothing("그는 doo한  열었다.")
    press("Down End", "INSERT")
    check_preview_leaves_nothing("하" + "x" * 10 + "한")

    press("Enter C-Space e k f r k r k s", "달가간")
    press("BSpace BSpace BSpace BSpace f k", "달라")
    tmux("set-buffer", "pasted 글", ";", "paste-buffer", "-p")
    press("R m x", "pasted 글끝")
    tmux("send-keys", "Escape", ":w", "Enter")
    expected = f"{FIRST_LINE}\n{FULL_LINE}\n달라pasted 글끝\n".encode()
    wait_until(lambda: contents("chapter.txt") == expected)

    # Ctrl-Z goes to the shell, and fg comes back.
    open_window("env", "PS1=prompt> ", "bash", "--norc", "+o", "history")
    enter(shlex.join([PROGRAM, "--vi", *vim, "a.txt"]), "[New]")
    press("i C-Space g k s", "한")
    press("Escape C-z", "Stopped")
    enter("clear; echo o''k", "ok\nprompt>")
    enter("fg", "한\n~")
    press("a C-Space r m f", "한글")
    tmux("send-keys", "Escape")
    enter(":wq", "prompt>")
    wait_until(lambda: tmux("capture-pane", "-p").rstrip().endswith("prompt>"))  # not the earlier one
    enter("echo code $?", "code 0")
    expect(contents("a.txt"), "한글\n".encode())

    # Quotes are curled in the text, and straight in vim's commands.
    open_window(PROGRAM, "--vi", "--curly-quotes", *vim, "b.txt")
    wait_until(lambda: "[New]" in screen())
    press('i C-Space " d h o ? "', "“왜?”")
    tmux("send-keys", "Escape")
    wait_until(lambda: "INSERT" not in screen())
    tmux("send-keys", '"ayy"ap:wq', "Enter")
    wait_until(lambda: contents("b.txt") == "“왜?”\n“왜?”\n".encode())

    # Leaving insert mode with Ctrl-C keeps the syllable, even if its list is open.
    clean_vim = ["vim", "--clean", "--cmd", "set encoding=utf-8"]
    for name, keys, shown, text in ("c.txt", "m f", "한글", "한글"), ("d.txt", "n r F9", "1…", "한국"):
        open_window(PROGRAM, "--vi", *clean_vim, name)
        wait_until(lambda: "[New]" in screen())
        press("i", "INSERT")
        press("C-Space g k s r", "한ㄱ")
        press(keys, shown)
        tmux("send-keys", "C-c")
        wait_until(lambda: "INSERT" not in screen())
        tmux("send-keys", "C-Space", ":wq", "Enter")
        wait_until(lambda: contents(name))
        expect(contents(name).decode(), f"{text}\n")

    # tmux holds an attached client's Escape back, and sends it together with the next key.
    with open("e.txt", "w", encoding="utf-8") as file:
        file.write("첫 줄\n둘째 줄\n")
    open_window(PROGRAM, "--vi", *clean_vim, "e.txt")
    with Terminal("TERM=xterm", "tmux", "-u", "-S", "socket", "attach", program="env") as client:
        client.wait_for("둘째")
        client.type(f"A\0 s{F9}")
        client.wait_for("「")
        client.type("\x1b")
        time.sleep(0.3)
        client.type("dd\x1b")
        client.read_until(lambda: "INSERT" not in screen())
        time.sleep(1)
        client.type(":w\r")
        client.wait_for("written")
        expect(contents("e.txt").decode(), "첫 줄 ㄴㅇㅇ\n둘째 줄\n")
