#!/usr/bin/env python3
"""Checks the width that --wide-marks gives every character, by Python's copy of Unicode's data."""
import os
import re
import unicodedata

from harness import Terminal

RUN = 16000  # characters at a time

# What's painted back at a fixed place in this shows how wide the text before it is.
RULER = "".join(chr(0xAC00 + at % 11172) for at in range(RUN + 2))


def painted_back(text, *options):
    with open("output", "w", encoding="utf-8") as file:
        file.write(f"{text}{RULER}\x1b[{2 * RUN + 1}G\x1b]2;ready\a")
    editor = "stty raw -echo; cat output; head -c 1 > /dev/null"
    with Terminal(*options, "sh", "-c", editor, size=(65535, 1)) as terminal:
        terminal.wait_for("ready\a")
        terminal.output.clear()
        terminal.type("g")
        terminal.wait_for("ㅎ")
        terminal.type("\x7f ")
        terminal.exit_code()
    os.close(terminal.master)
    os.close(terminal.slave)
    return re.findall("[가-힣]", terminal.output.decode().rpartition("ㅎ")[2])


def widened(char):
    """Puts a syllable, which is always two cells wide, in the place of a character that should be."""
    is_mark = unicodedata.east_asian_width(char) == "A" and unicodedata.category(char) != "Mn"
    return "한" if is_mark else char


CHARACTERS = "".join(map(chr, [*range(0x20, 0x7F), *range(0xA0, 0xD800), *range(0xE000, 0x110000)]))
for start in range(0, len(CHARACTERS), RUN):
    text = CHARACTERS[start : start + RUN]
    expected = painted_back("".join(map(widened, text)))
    assert expected and painted_back(text, "--wide-marks") == expected, f"wrong from U+{ord(text[0]):04X} on"
