#!/usr/bin/env python3
"""Shows drawn output on a real terminal (tmux), with and without a preview or a list that came and went."""
import itertools
import os
import random
import sys

from harness import F9, Terminal
from tmux_harness import open_window, skip_without, tmux, tmux_server, wait_for_title

skip_without("tmux")

COLUMNS, ROWS = 8, 4

# To search further, give it another seed and a larger count. NOTES.md lists what that still finds.
SEED, COUNT = map(int, sys.argv[1:] or (1, 250))

# ^ stands for Escape.
TEXT = ["a", "bcd", "efghijkl", "글", "안녕하", "e\u0301", "👩\u200d💻", "\r", "\n", "\t", "\b", "\b \b"]
SEQUENCES = """^M ^D ^E ^7 ^8 ^c ^[K ^[1K ^[2K ^[J ^[1J ^[2J ^[A ^[B ^[C ^[2C ^[D ^[2D ^[E ^[F ^[H ^[2;7H
    ^[4;8H ^[3G ^[2d ^[Z ^[2X ^[@ ^[P ^[2P ^[L ^[M ^[S ^[T ^[2;3r ^[r ^[4h ^[4l ^[?7l ^[?7h ^[?3l
    ^[?1049h ^[?1049l ^[!p""".split()

turns = itertools.count()


def through_relay(output, opens_list):
    """Returns what the relay sends a terminal, if a letter is typed and erased after the output."""
    with open("output", "wb") as file:
        file.write(output + b"\x1b]2;ready\a")
    editor = "stty raw -echo; cat output; head -c 1 > /dev/null"
    with Terminal("sh", "-c", editor, size=(COLUMNS, ROWS)) as terminal:
        terminal.wait_for("ready\a")
        terminal.type("s")
        terminal.wait_for("ㄴ")
        if opens_list:
            terminal.type(F9)
            terminal.wait_for("“")
            terminal.type("\x7f")
        terminal.type("\x7f ")
        terminal.exit_code()
    os.close(terminal.master)
    os.close(terminal.slave)
    return bytes(terminal.output)


def shown(output):
    """Returns the text and the cursor, after two more letters that show whether a wrap is pending."""
    title = next(turns)
    with open("shown", "wb") as file:
        file.write(output + f"xy\x1b]2;{title}\a".encode())
    open_window("sh", "-c", "stty raw; cat shown; exec sleep 60")
    wait_for_title(title)
    return tmux("capture-pane", "-p", "-S", "-", ";", "display", "-p", "#{cursor_x},#{cursor_y}")


def check(pieces, opens_list):
    output = "".join(pieces).replace("^", "\x1b").encode()
    alone, relayed = shown(output), shown(through_relay(output, opens_list))
    assert relayed == alone, f"after {pieces}, expected\n{alone}but got\n{relayed}"


os.environ["TERM"] = "tmux-256color"
random.seed(SEED)
with tmux_server((COLUMNS, ROWS)):
    check(["^[2;3r", "efghijkl", "a"], opens_list=True)  # a line that runs into the scrolling region
    for turn in range(COUNT):
        pieces = [random.choice(random.choice([TEXT, SEQUENCES])) for _ in range(random.randint(2, 9))]
        check(pieces, opens_list=False)
        check(["^[?1049h"] * (turn % 2) + pieces, opens_list=True)
