"""Has vim's command lines, and compares its screen in tmux after a list with that of vim alone."""
import time

from harness import PROGRAM, wait_until
from tmux_harness import open_window, press, screen, set_size, tmux

VIM = ["vim", "-u", "NONE", "-N", "-i", "NONE", "-n", "--cmd", "set encoding=utf-8 showmode"]
VIM_WITH_DEFAULTS = ["vim", "--clean", "--cmd", "set encoding=utf-8"]


def on_both(command, *words):
    for window in ":1", ":0":
        tmux(command, "-t", window, *words)


def resize(columns):
    on_both("resize-window", "-x", str(columns))
    time.sleep(0.5)  # tmux may take a quarter of a second to tell of it.


def check_list_leaves_nothing(*options, ambiwidth="single"):
    with open("colored.txt", "w", encoding="utf-8") as file:
        file.write(("가나다라 “그건…” " * 3 + "\n" + "가나다" * 13 + "x\n") * 15)
    colors = "hi Word cterm=bold ctermfg=1 ctermbg=11 | match Word /나다/"
    vim = [*VIM, "--cmd", f"set ambiwidth={ambiwidth}", "-c", colors, "colored.txt"]
    set_size(80, 24)

    # In the first column, in the last, and on the search line.
    for keys, shown in ("i", "INSERT"), ("jA", "\n79,1\n"), ("/", "\n1,23\n"):
        open_window(*vim, window=":1")
        open_window(PROGRAM, *options, "--vi", *vim)
        wait_until(lambda: "그건" in screen(":0") and "그건" in screen(":1"))
        on_both("send-keys", keys)
        wait_until(lambda: shown in screen())
        press("C-Space s F9", "1“ 2” 3‘ 4’ 5「 6」 7『 8』 9＂ 1/2")
        resize(12)
        wait_until(lambda: "1“ 2” 3‘" in tmux("capture-pane", "-p"))
        resize(80)
        press("Space", "1〈 2〉 3《 4》 5【 6】 7〔 8〕 2/2")
        tmux("send-keys", "BSpace", "BSpace")
        wait_until(lambda: screen(":0") == screen(":1"))
