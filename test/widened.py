#!/usr/bin/env python3
"""Widens a real terminal (tmux) under a preview, after drawn lines of text, and compares it with a
window that had the editor alone."""
import random
import sys

from harness import wait_until
from resize_harness import resize_both, shown, start_both
from tmux_harness import press, skip_without, tmux, tmux_server

skip_without("tmux")

# To search further, give it another seed and a larger count. NOTES.md lists what that still finds.
SEED, COUNT = map(int, sys.argv[1:] or (11, 120))


def check(output, size, new_sizes):
    start_both(output, size)
    press("g k s", "한")
    resize_both(*new_sizes)
    press("BSpace BSpace", "ㅎ")
    tmux("send-keys", "BSpace")
    try:
        wait_until(lambda: shown(":0") == shown(":1"))
    except AssertionError as error:
        raise AssertionError(f"after {output!r} at {size} and {new_sizes}, expected\n{shown(':1')}") from error


def drawn_line(columns):
    return "".join(random.choices("가나다라마12 ", k=random.randint(0, 2 * columns)))


random.seed(SEED)
with tmux_server():
    for _ in range(COUNT):
        columns, rows = random.randint(6, 11), random.choice([4, 8, 30])
        output = "\n".join(drawn_line(columns) for _ in range(random.choice([1, 1, 2, 4, 12, 100])))

        # tmux cuts a line where its rows just fill the new width, so those widths come up most.
        width = random.choice([2 * columns, 2 * columns - 1, 3 * columns - 1, random.randint(columns + 1, 40)])
        sizes = [(width, random.choice([rows, rows, rows + 3, rows - 1])), (width + random.randint(1, 9), rows + 3)]
        check(output, (columns, rows), sizes[: random.randint(1, 2)])
