# Reviews

## 2027-01-07, at a761ba9

### Bugs, worst first

**1. In tmux, the Escape that closes the list reaches vim, and the next letters delete text.**
- Input: tmux 3.3a with its default settings, and a.txt with the lines `첫 줄` and `둘째 줄`. Run
  `hanrelay --vi vim a.txt`. Type `A`, Ctrl-Space, Space, `s`, F9, Escape and `dd`, with 0.1 to 0.35
  seconds after Escape. Then leave insert mode and save. The keys have to be typed at an attached tmux
  client, and not given by `send-keys`.
- Right: `첫 줄 ㄴㅇㅇ` and `둘째 줄`. Escape closes the list, and rule 8 says that the list's keys never
  reach the editor. NOTES.md excepts only a key within 50 ms, and names tmux as a terminal to follow.
- Seen: the file has only `둘째 줄`. vim left insert mode, and took `dd` as a command. Going on with
  `kdhk rja`, for 나와 검, loses those letters and turns `둘째 줄` into `j째 줄`.
- The text is right if the pause is 0.7 seconds, or tmux has `set -s escape-time 0`.

**2. On the top row, the terminal's answer to the editor breaks a syllable apart.**
- Input: in tmux, an editor on a raw terminal that prompts with `> ` on the top row, echoes what it's
  sent, and then asks where the cursor is (`ESC [6n`). Type `dkssudgktpdy.`, a key every 0.12 seconds.
  The editor was a small script. The answers were those from `ESC [1;2R` to `ESC [1;16R`.
- Right: `안녕하세요.` NOTES.md says that the terminal's answers leave the syllable unfinished. Its
  exceptions for F3 are about quotes, and terminals that don't answer.
- Seen: the editor is sent `안ㄴㅕㅇ하세요.` With the prompt on the second row, the text is right.

**3. Two of xterm's forms of mouse move count as keys.** Both are rare. These bytes were sent by a
script, with `--curly-quotes`.
- Input, in mode 1015: `rk`, `ESC [67;3;4M`, `s.`, `ESC [67;4;4M` and `"`.
- Right: both moves and `간.”`, since a move neither finishes a syllable (NOTES.md) nor counts for a
  quote (the ticket). Seen: both moves and `가ㄴ.“`.
- Input, in mode 1005, at column 128 of row 2: `rk`, the bytes `1b 5b 4d 43 c2 a0 22`, `s` and Space.
- Right: those seven bytes and `간 `. Seen: the first six and `가”ㄴ `, with a quote that nobody typed.

**4. A shifted key in kitty's form, with no shifted character named, is taken for the plain key.** This
is rare too, and the bytes were sent by a script.
- Input: `s`, F9 and `ESC [49;2u`, which is Shift-1. Right: ㄴ and then that key, since `!` isn't one of
  the list's keys. Seen: it picks `“`.
- Input: `--curly-quotes`, tables with `key ' ㅌ`, and `ESC [39;2u`. Right: `“`, since NOTES.md says that
  this key is `"`. Seen: `ㅌ`.

### Known gaps that could hurt, for the owner to decide
Each is in NOTES.md or README.md, and each was seen.
- **A paste that isn't marked is composed.** `He said "hi"` becomes `ㅗㄷ ㄴ먕 “ㅗㅑ”`. So does a marked
  one, if the connection stalls for 0.1 seconds after its first byte.
- **A paste whose end marker is lost never ends.** Until the next one does, letters stay Latin and the
  toggle goes to the editor.
- **With `--vi`, Escape can leave Korean on.** If Escape and `Oh` arrive together, as on a slow link,
  `ello` then types `디ㅣㅐ`. So it is after Escape and `[` together, and `s` within a second.
- **A character whose width tmux counts differently garbles its line on the screen.** In vim, with
  `☰ 건괘는 하늘이다`, typing and erasing ㄱ before 하 leaves `☰ 건괘는  하 이다` showing. Nothing is sent to
  the editor. ㉈ garbles a line too.
- **Text from before the editor started is blanked** where the preview was: `old text` becomes `  d text`.
- **A narrower tmux keeps part of the list in its scrollback.**
- **Straight quotes in a paste stay,** and a quote after a no-break or full-width space closes.
- **Turning the wheel counts as a click,** so after scrolling back to check something, `"rk.` ends with
  an opening quote. Losing the focus sends the syllable, so 간 can come out as 가ㄴ.
- **`--choices` skips a reading of several code points with no warning.** That includes a single syllable
  in the decomposed form that some Mac tools write.
- **A terminal that never says where its cursor is loses the first Shift-F3.**

### Tried, with nothing found
- The ticket's cases 1, 2 and 4 to 7, each opening mark as a key and as a paste's end, and keys in
  xterm's extended form. 300,000 drawn syllables and marks matched an independent model.
- About 900 previews and lists over a real vim in tmux, with colors, splits, wrapping, spelling and
  resizes, compared cell by cell. None left a trace. With decomposed Hangul in the file too, a few
  cells changed their color or lost a stray letter, seemingly where vim had printed over half of a
  wide character, which NOTES.md names.
- cat, ed, less and Python, and the relay inside itself. 14 MB of Korean and 5 MB of random bytes
  reached the terminal whole, in half a second each.
- Ctrl-Z, `bg` and `fg`, also under a wrapper script, and a start in the background. After SIGTERM or a
  closed terminal, vim's swap file had the unfinished syllable.
- The editor's arguments (empty, like options, or in CP949), signals, limits and open files. Choices
  with a byte order mark, with CR LF or in CP949, and tables and choices from a pipe.
- Not tried: a real xterm, `--wide-marks` on a terminal of that kind, an editor that's too busy to read
  at Ctrl-Z, and a relay that another program stops.
