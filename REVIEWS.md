# Reviews

## 2027-01-07, at a761ba9

### Bugs, worst first

**1. In tmux, the Escape that closes the list reaches vim, and the next letters delete text.**
- Input: tmux 3.3a with its default settings, and a.txt with the lines `첫 줄` and `둘째 줄`. Run
  `hanrelay --vi vim a.txt`. Type `A`, Ctrl-Space, Space, `s`, F9, Escape and `dd`, with 0.1 to 0.35
  seconds after Escape. Then leave insert mode and save. The keys have to be typed at an attached tmux
  client, and not given by `send-keys`.
- Right: `첫 줄 ㄴㅇㅇ` and `둘째 줄`. Escape closes the list, and rule 8 says that the list's keys never
  reach the editor. NOTES.md excepts only a key within 50 ms, and names tmux as a terminal to follow.
- Seen: the file has only `둘째 줄`. vim left insert mode, and took `dd` as a command. Going on with
  `kdhk rja`, for 나와 검, loses those letters and turns `둘째 줄` into `j째 줄`.
- The text is right if the pause is 0.7 seconds, or tmux has `set -s escape-time 0`.

**2. On the top row, the terminal's answer to the editor breaks a syllable apart.**
- Input: in tmux, an editor on a raw terminal that prompts with `> ` on the top row, echoes what it's
  sent, and then asks where the cursor is (`ESC [6n`). Type `dkssudgktpdy.`, a key every 0.12 seconds.
  The editor was a small script. The answers were those from `ESC [1;2R` to `ESC [1;16R`.
- Right: `안녕하세요.` NOTES.md says that the terminal's answers leave the syllable unfinished. Its
  exceptions for F3 are about quotes, and terminals that don't answer.
- Seen: the editor is sent `안ㄴㅕㅇ하세요.` With the prompt on the second row, the text is right.

**3. Two of xterm's forms of mouse move count as keys.** Both are rare. These bytes were sent by a
script, with `--curly-quotes`.
- Input, in mode 1015: `rk`, `ESC [67;3;4M`, `s.`, `ESC [67;4;4M` and `"`.
- Right: both moves and `간.”`, since a move neither finishes a syllable (NOTES.md) nor counts for a
  quote (the ticket). Seen: both moves and `가ㄴ.“`.
- Input, in mode 1005, at column 128 of row 2: `rk`, the bytes `1b 5b 4d 43 c2 a0 22`, `s` and Space.
- Right: those seven bytes and `간 `. Seen: the first six and `가”ㄴ `, with a quote that nobody typed.

**4. A shifted key in kitty's form, with no shifted character named, is taken for the plain key.** This
is rare too, and the bytes were sent by a script.
- Input: `s`, F9 and `ESC [49;2u`, which is Shift-1. Right: ㄴ and then that key, since `!` isn't one of
  the list's keys. Seen: it picks `“`.
- Input: `--curly-quotes`, tables with `key ' ㅌ`, and `ESC [39;2u`. Right: `“`, since NOTES.md says that
  this key is `"`. Seen: `ㅌ`.

### Known gaps that could hurt, for the owner to decide
Each is in NOTES.md or README.md, and each was seen.
- **A paste that isn't marked is composed.** `He said "hi"` becomes `ㅗㄷ ㄴ먕 “ㅗㅑ”`. So does a marked
  one, if the connection stalls for 0.1 seconds after its first byte.
- **A paste whose end marker is lost never ends.** Until the next one does, letters stay Latin and the
  toggle goes to the editor.
- **With `--vi`, Escape can leave Korean on.** If Escape and `Oh` arrive together, as on a slow link,
  `ello` then types `디ㅣㅐ`. So it is after Escape and `[` together, and `s` within a second.
- **A character whose width tmux counts differently garbles its line on the screen.** In vim, with
  `☰ 건괘는 하늘이다`, typing and erasing ㄱ before 하 leaves `☰ 건괘는  하 이다` showing. Nothing is sent to
  the editor. ㉈ garbles a line too.
- **Text from before the editor started is blanked** where the preview was: `old text` becomes `  d text`.
- **A narrower tmux keeps part of the list in its scrollback.**
- **Straight quotes in a paste stay,** and a quote after a no-break or full-width space closes.
- **Turning the wheel counts as a click,** so after scrolling back to check something, `"rk.` ends with
  an opening quote. Losing the focus sends the syllable, so 간 can come out as 가ㄴ.
- **`--choices` skips a reading of several code points with no warning.** That includes a single syllable
  in the decomposed form that some Mac tools write.
- **A terminal that never says where its cursor is loses the first Shift-F3.**

### Tried, with nothing found
- The ticket's cases 1, 2 and 4 to 7, each opening mark as a key and as a paste's end, and keys in
  xterm's extended form. 300,000 drawn syllables and marks matched an independent model.
- About 900 previews and lists over a real vim in tmux, with colors, splits, wrapping, spelling and
  resizes, compared cell by cell. None left a trace. With decomposed Hangul in the file too, a few
  cells changed their color or lost a stray letter, seemingly where vim had printed over half of a
  wide character, which NOTES.md names.
- cat, ed, less and Python, and the relay inside itself. 14 MB of Korean and 5 MB of random bytes
  reached the terminal whole, in half a second each.
- Ctrl-Z, `bg` and `fg`, also under a wrapper script, and a start in the background. After SIGTERM or a
  closed terminal, vim's swap file had the unfinished syllable.
- The editor's arguments (empty, like options, or in CP949), signals, limits and open files. Choices
  with a byte order mark, with CR LF or in CP949, and tables and choices from a pipe.
- Not tried: a real xterm, `--wide-marks` on a terminal of that kind, an editor that's too busy to read
  at Ctrl-Z, and a relay that another program stops.

## 2027-01-07, a second review, at 348d2ef

This looked where the first one didn't, and doesn't repeat what that found.

### Bugs, worst first

**1. Ctrl-C loses the unfinished syllable, in vim and in curses programs.** Many people leave vim's
insert mode with that key.
- Input: run `hanrelay --vi vim --clean a.txt`. Type `i`, Ctrl-Space and `gksrmf`, so that 한글 shows.
  Wait a second, and press Ctrl-C. Then type Ctrl-Space, `:wq` and Enter.
- Right: the file has `한글`. SPEC.md says that a command key always sends the pending syllable first, and
  rule 1 that every letter ends up in my text. vim alone, given 한, 글 and Ctrl-C, saves `한글`.
- Seen: the file has `한`, every time, with no warning. So it is without `--vi`, and with the list open.
  A Python curses program that catches Ctrl-C and carries on never gets 글 either, though it does alone.
- NOTES.md says that Ctrl-C throws away text that the editor hasn't read yet, such as cat's unfinished
  line. But these editors were idle, and read each key as it came.
- The text is right if Ctrl-Space comes before the Ctrl-C.

**2. In tmux, the preview leaves a trace after two rare kinds of output.** Only the screen is wrong. The
output came from a script, in tmux 3.3a, and no real editor was seen to print it.
- Input: the editor prints `─`, `ESC [5b` and `ESC [4G`. Type `s` and Backspace.
  Right: `─`, as before the preview, by rule 5. Seen: `─  ──`. With `-` in place of `─`, it's right.
- Input: the editor prints `abcd`, `ESC [?6h` and `ESC [2;3r`. Type `s` and Backspace.
  Right: `abcd`. Seen: `  cd`. With the list, on the alternate screen, the cursor also ends a row lower.

### Gaps that could hurt, for the owner to decide
Each was seen. The first three aren't spelled out in NOTES.md or README.md, but could be meant.
- **Quitting the editor kills what it started in the background,** with no warning. In vim, run
  `:!(sleep 3; cp a.txt backup.txt) &` and then `:q`. vim alone leaves a backup, and under the relay
  there's none. A job under `nohup` or `setsid` survives.
- **With `--vi`, Ctrl-C leaves Korean on,** though vim has left insert mode. `:wq` then types `:ㅈㅂ`.
- **Only the last `--choices` counts.** With `--choices names.txt --choices hanja.txt`, the first file
  is ignored with no warning, even if it doesn't exist.
- **A busy editor loses the syllable at Ctrl-Z.** A curses program that takes half a second over each
  key kept only 한 of 한글. It loses 글 without the relay too.
- **If another program stops the relay,** `fg` shows the preview under the shell's lines, on vim's
  screen. The saved text was right.

### Tried, with nothing found
- 630 previews and lists in tmux, over bash, sqlite3, gdb's full-screen mode, a curses program, less, a
  split tmux, and vim with xterm's TERM, with no alternate screen, and with `:terminal`. 450 more were
  over vim with `--wide-marks`, in a tmux that was made to show marks wide. None left a trace.
- Drawn output with colors, line-drawing sets, repeats and origin mode, compared in tmux. Apart from
  bug 2, the visible differences that were looked into seemed to come from printing over half of a wide
  character, which NOTES.md names, or from switches to and from the alternate screen that don't pair up.
- Seven idle minutes with an unfinished syllable, a terminal frozen for 75 seconds under heavy output,
  and one left non-blocking. After 140,000 single keys, memory and open files hadn't grown.
- Keys typed before the start, and an editor that turns paste markers off in the middle of a paste.
- The editor's environment, umask, privileges and terminal modes, odd values of PATH, and a deleted
  folder. The editor gets no `STET_` variables, its errors go to the terminal despite `2>file`, and a
  script with no `#!` line is refused. None of those seemed likely to hurt.
- Tables with CR LF, a byte order mark or a repeated key, choices in UTF-16, and odd toggles.
- Not tried: a real xterm, nano and Emacs, none of which is installed.
