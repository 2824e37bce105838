# hanrelay

Korean typing for any terminal editor, on a Linux machine that has no Korean input. It runs the
editor on a pseudo-terminal, shows the unfinished syllable underlined at the cursor, and sends the
editor each finished one. The terminal and the editor have to use UTF-8.

    stet release -o out/hanrelay                       # builds it
    out/hanrelay --vi vim chapter.txt
    out/hanrelay --toggle ctrl-t --tables tables/dubeolsik.txt cat

Type `gksrmf` for 한글. **Ctrl-Space** switches between Korean and Latin. Options go before the editor.
Ctrl-C, Ctrl-Z and `fg` work as they do with the editor alone. An editor that's waiting for keys keeps
the unfinished syllable, and a busy one is still interrupted within a second.

| Option | What it does |
|-|-|
| `--vi` | Starts in Latin, and goes back to it at Escape, for an editor whose commands are letters |
| `--toggle KEY` | Switches with another Ctrl key, as Emacs users will want |
| `--pick KEY` | Opens the list of marks and Hanja with a Ctrl key, in place of F9 |
| `--choices FILE` | Adds to that list, from lines of `reading:text:meaning`, as in the usual Hanja dictionary |
| `--curly-quotes` | Makes `"` and `'` type “ ” and ‘ ’ while Korean is on |
| `--tables FILE` | Uses other keys and combinations. [tables/dubeolsik.txt](tables/dubeolsik.txt) is the built-in set, and shows the format |
| `--wide-marks` | Says that your terminal shows “ ” … ※ two cells wide, as Korean ones often do |

To see whether you need `--wide-marks`, run this in the terminal, and inside tmux if you use it:

    printf '“…”※|\n12345678|\n'

If the two bars line up, you need it, and vim needs `:set ambiwidth=double`. If the first bar is above
the 5, you don't.

It exits with the editor's code, with 126 or 127 if the editor can't be started, and with 2 for a
wrong option, wrong tables or choices, or no terminal. [NOTES.md](NOTES.md) has the finer rules.

Jobs that the editor started in the background live on when it quits, and the relay doesn't wait for
them. Their terminal has gone, though, so what they then print to it may be lost or fail. Send that to
a file.

## Marks and Hanja
**F9** lists the choices for the unfinished syllable. These are built in:

| Letter | Key | Choices |
|-|-|-|
| ㄱ | `r` | … ― · ‥ ～ ！ ？ 、 。 |
| ㄴ | `s` | “ ” ‘ ’ 「 」 『 』 ＂ 〈 〉 《 》 【 】 〔 〕 |
| ㅁ | `a` | ※ ★ ☆ ○ ● ◆ ■ ♡ ♪ |

1 to 9 pick from the page, and Enter picks the current entry. The arrows move, Space and F9 turn the
page, and Escape and Backspace close the list. Any other key closes it and then does its usual job.

For “그건……”, type `s` F9 `1`, `rmrjs`, `r` F9 `1`, `r` F9 `1` and `s` F9 `2`. If the letter lands in the
syllable before it, as ㄱ does after 야, picking a mark pulls it off again: 약 becomes 야….

For 劍氣, start with `--choices hanja.txt`, where that file has these lines:

    검:劍:칼 검
    기:氣:기운 기

Type `rja` F9, Space to get past ㅁ's marks, and `1`. Then type `rl` F9 `1`.

## Curly quotes
With `--curly-quotes`, type `"dkssud."` for “안녕.” Whether a quote opens or closes goes by what the
editor was sent just before it, which may be the syllable that the quote finishes. It opens:
- if nothing has been sent since the start or the last toggle;
- after a space (ordinary, no-break or full-width), a tab or a line end;
- after one of ( [ { “ ‘ 「 『 〈 《 【 〔;
- after a key that types no text, such as an arrow, Ctrl-S or a click, except Backspace.

Otherwise it closes. A paste counts by its last character. The terminal's answers, key releases, mouse
moves and changes of focus don't count.

The relay can't see your text, so this is a guess. If you move to a line's end and get an opening
quote, erase it and type it again for a closing one.

For a straight quote, switch to Latin. Quotes in a paste or a choice stay as they are, and a key that
the tables give a letter still types that letter.

## What's proved
Typing, with any tables and choices:
- What the terminal sends is split into keys with none lost, doubled or reordered, and the editor is
  sent just what comes of each key, in order. The one exception is that each time the relay asks where
  the cursor is, it keeps one answer for itself.
- The pick key lists the choices for the unfinished syllable's last consonant, if it has an ending, and
  then the syllable's own. The list's keys do as described above, never reach the editor, and never
  change the mode.
- The syllable stays whole until you pick. A pick sends the choice, after the rest of the syllable if
  it's the consonant's. The syllable and the list are then gone.
- While the list is open, the two bytes of Escape and a key never count as that key with Alt. Longer
  runs of keys after Escape are only tested.
- While the editor is waiting for a cursor position, one that comes is passed on, and leaves the
  syllable, the list and the next quote as they were. Counting its questions is only tested.
- Any other key closes the list. The next four rules are about those keys.
- In Korean, each key that the tables have types its letter. That letter becomes the syllable's next
  part, or joins its last part as the tables say, or else finishes it. A vowel after an ending pulls
  just the last consonant into the new syllable. No letter is lost, doubled or reordered, and no two
  syllables are sent as the same character.
- Backspace takes exactly one letter off an unfinished syllable and sends nothing. With no such
  syllable, it's passed on.
- A command key or a paste sends the unfinished syllable first, exactly once. The key or the pasted text
  follows unchanged, unless the key is the toggle or a curled quote.
- A quote key that isn't a letter is curled just when `--curly-quotes` is set and Korean is on. It then
  sends exactly one quote, of its own kind, which opens or closes by the rule above.
- Only the terminal's paste markers begin and end a paste. Once one has begun, nothing in it is taken
  for a key, however slowly it comes. That a marker is noticed is proved only if it arrives by itself.
- Only the toggle changes the mode, except that with `--vi`, Escape or a key with Alt switches to Latin.
- Drawing, resizing and suspending don't change the unfinished syllable, its list or the mode.

These rules hold once the relay has told which key you pressed. That's proved for plain letters, digits,
signs and Backspace, when no escape sequence arrives with them. It's only tested for all other keys,
and for telling a key from a mouse move or an answer of the terminal's. So is reading the options.

Telling keys apart has a limit. While the list is open, Escape and the key after it are two keys,
however close they come, and so is a key with Alt. But bytes that make a whole sequence still count as
that sequence. So Escape, `O` and `C` together are the right arrow, and a key with Alt that the terminal
sends as one sequence, such as `ESC [1;3A`, reaches the editor. [NOTES.md](NOTES.md) has the other limits.

The screen:
- The relay picks nothing to show but the unfinished syllable and the open list's page, whose entries
  are those that 1 to 9 pick, in order. It never places them past the right edge, and uses a second row
  only on the alternate screen, where editors such as vim draw. That they do appear, and how they look,
  is only tested.
- `--wide-marks` only ever makes a character of one cell count as two. Which ones is only tested.
- No ASCII control code in the editor's output is taken for text, and turning paste markers on never
  cuts into one of the editor's characters or sequences. Finding where those end is only tested.
- No keys, editor's output or window size can make the code that composes, follows the screen and
  draws the preview crash or loop for ever. How much time and memory it takes isn't proved.

Sending, stopping and ending:
- Only what comes of your keys is queued for the editor. It stays in the queue until it has been
  written, or the editor's terminal has closed. No write goes past a pause, where the editor has to
  catch up before an interrupt. Where pauses go, and when they end, is only tested.
- At a resize, the relay's copy of the screen gets the new size before the editor is told of it.
- Before the relay stops for the shell, it takes its step for tidying the terminal. That this removes
  the preview and turns paste markers off is only tested.
- Before it hangs up on the editor, it queues the unfinished syllable. That the editor reads it in time
  is only tested.

That the relay acts on each key, signal and timeout at the right time is only tested.

## What's only tested
- The built-in tables and the reading of others, and that each syllable is the character that Unicode
  gives it: all 11,172 are typed.
- The built-in marks, and reading and looking up `--choices`. 300,000 lines take about 0.1 seconds.
- Which escape sequence is which key, or an answer from the terminal, and that the answer which is kept
  from the editor is the relay's own.
- That the editor's output reaches the terminal whole, and can't stop it from marking pastes.
- That the preview and the list leave nothing behind. Generated output, with emoji and 24-bit colors,
  is shown on an independent terminal emulator with and without them, and that's resized under them.
  For the preview, the output is also cut at any byte. In tmux, drawn output is compared in the same
  way, vim is run, with wide marks too, and drawn lines are widened under a preview. xterm is only
  emulated. [NOTES.md](NOTES.md) lists the cases that still leave a trace.
- The width that `--wide-marks` gives each character, against Python's copy of Unicode's data.
- The loop as a whole: timeouts, a paste of 10 MB, resizing, signals, and a closed or frozen terminal.
  Scripts in test/ run it on real pseudo-terminals.
- That the editor stops just when it would alone, with a shell or none, that no letter is lost there,
  and that the relay leaves none of its own processes behind.
- That a waiting editor keeps the syllable whichever key follows it, that a stuck one is interrupted in
  time, and that the editor's jobs live on.

A few of the system's answers, such as that an exit code fits in a byte, are checked at run time.

Nobody has tried the relay with a real xterm, kitty, nano or Emacs, or on a terminal that has wide marks
of its own.

## The code
Keys go through `decoder`, `input`, `keyboard` and `composer`. `menu` is the open list of `choices`,
and `page` lays out its line. `quotes` says whether a quote opens. The editor's output goes through
`display`, which follows it with `lexer` and `screen` so that `preview` can paint cells back. `widths`
says how wide a character is, and `wrapping`, `rejoining` and `resizing` follow the terminal to a new
size. `session` joins the two directions, and `outbox` holds what it makes for the editor. `leader` is
the process between the relay and the editor. Only it, `main`, `relay`, `editor` and `output` use the
operating system.
