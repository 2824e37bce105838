#!/usr/bin/env python3
"""Resizes a real terminal (tmux) under the preview, with an editor that never redraws."""
from harness import PROGRAM, contents, expect, wait_until
from resize_harness import resize, start
from tmux_harness import press, set_size, skip_without, tmux, tmux_server

skip_without("tmux")

DIGITS = "1234567890" * 6
ROWS = 12


def start_cat(columns):
    set_size(columns, ROWS)
    start(r"printf '\033]2;ready\007'; cat > typed", PROGRAM)


def rows():
    """Returns the rows that have text, with those that have scrolled off."""
    return tmux("capture-pane", "-p", "-S", "-").strip().split("\n")


def check(text, widths, expected):
    """Types the text and 한, resizes, erases 한 and types a dot."""
    print(text, widths, flush=True)
    start_cat(40)
    # tmux scrolls to make room for a new row, so the text starts lower down.
    tmux("send-keys", "Enter", "Enter", "Enter", ";", "send-keys", "-l", text)
    press("g k s", "한")
    for columns in widths:
        resize(":0", (columns, ROWS))
        wait_until(lambda: "한" in rows()[-1])
    press("BSpace", "하")
    press("BSpace", "ㅎ")
    press("BSpace .", ".")
    expect(rows(), expected)
    tmux("send-keys", "Enter")
    wait_until(lambda: contents("typed") == f"\n\n\n{text}.\n".encode())


def check_cut_line(text, columns, widths, expected):
    """Does the same with a line that tmux cuts in two, at some widths."""
    print(text, widths, flush=True)
    start_cat(columns)
    tmux("send-keys", "-l", text)
    press("g k s", "한")
    resize(":0", *((width, ROWS) for width in widths))
    press("BSpace BSpace", "ㅎ")
    tmux("send-keys", "BSpace")
    wait_until(lambda: rows() == expected)


with tmux_server():
    # Well inside a row, and each way that the preview can meet the old edge or the new one.
    for size in 30, 18, 19, 20, 38, 39, 40, 41:
        text = DIGITS[:size]
        check(text, [20], [(text + ".")[at : at + 20] for at in range(0, size + 1, 20)])
    check(DIGITS[:50], [60], [DIGITS[:50] + "."])
    check(DIGITS[:30], [33, 31, 30, 29, 15, 40], [DIGITS[:30] + "."])
    check("가나다라마바사아자차카타파 ", [21], ["가나다라마바사아자차", "카타파 ."])
    for widths in [80], [60, 80]:
        check_cut_line("가나다 " * 14, 40, widths, ["가나다 " * 11 + "가", "나다 가나다 가나다"])
    for columns in 10, 40:
        check_cut_line("1" * 19 + "가2345", columns, [20], ["1" * 19, "가2345"])
