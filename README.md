# hanrelay

Korean typing for any terminal editor, on a Linux machine that has no Korean input. It runs the
editor on a pseudo-terminal, shows the unfinished syllable underlined at the cursor, and sends the
editor each finished one. The terminal and the editor have to use UTF-8.

    stet release -o out/hanrelay                       # builds it
    out/hanrelay --vi vim chapter.txt
    out/hanrelay --toggle ctrl-t --tables tables/dubeolsik.txt cat

Type `gksrmf` for 한글. **Ctrl-Space** switches between Korean and Latin. Options go before the editor.

| Option | What it does |
|-|-|
| `--vi` | Starts in Latin, and goes back to it at Escape, for an editor whose commands are letters |
| `--toggle KEY` | Switches with another Ctrl key, as Emacs users will want |
| `--tables FILE` | Uses other keys and combinations. [tables/dubeolsik.txt](tables/dubeolsik.txt) is the built-in set, and shows the format |

It exits with the editor's code, with 126 or 127 if the editor can't be started, and with 2 for a
wrong option, wrong tables or no terminal. [NOTES.md](NOTES.md) has the finer rules.

## What's proved
For every key, and with any tables:
- No letter is lost, doubled or reordered as syllables are assembled. A vowel after an ending pulls
  just the last consonant into the new syllable.
- Backspace takes exactly one letter off an unfinished syllable and sends nothing. With no such
  syllable, it's passed on.
- A command key or a paste sends the unfinished syllable first, and the syllable is then gone. The
  key, unless it's the toggle, or the pasted text follows unchanged.
- Splitting the terminal's bytes into keys loses none of them. Once a paste has begun, nothing is
  taken for a key until its end marker.
- The place chosen for the preview is never past the screen's right edge.
- No keys and no output of the editor's can crash the code that composes, follows the screen and
  draws the preview.

## What's only tested
- Which letters combine, and the character that they make: all 11,172 syllables are typed.
- Which bytes are which key, the start of a paste, or an answer from the terminal.
- That the preview leaves nothing behind. Generated output, cut at any byte, is shown on an
  independent terminal emulator with and without previews, and vim is run in tmux.
- The loop that joins these parts and carries the bytes: timeouts, a paste of 10 MB, resizing, job
  control, signals and a closed terminal. Scripts in test/ run it on real pseudo-terminals.

## The code
Keys go through `decoder`, `input`, `keyboard` and `composer`. The editor's output goes through
`display`, which follows it with `lexer` and `screen` so that `preview` can paint cells back.
`session` joins the two directions, and only `main`, `relay` and `editor` use the operating system.
