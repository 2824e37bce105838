# hanrelay

hanrelay lets you type Korean in any terminal editor, on a Linux machine that has no Korean input. It's
a relay that sits between your terminal and the editor, and composes syllables from the keys of the
standard two-set (Dubeolsik) layout. It shows the unfinished syllable as an underlined preview at the
cursor, and sends the editor each finished one. The terminal and the editor have to use UTF-8.

## A first example
In this folder, build the program, and then start vim behind it:

    stet release -o out/hanrelay
    out/hanrelay --vi vim --cmd 'set encoding=utf-8' chapter.txt

1. Press `i` to enter vim's insert mode.
2. Press **Ctrl-Space** to switch from Latin to Korean.
3. Type `gksrmf`. The screen shows 한글, with 글 underlined because it's unfinished.
4. Press Escape, which finishes 글 and switches back to Latin.
5. Type `:wq` and press Enter.

Now `cat chapter.txt` prints 한글.

## Running it
The command is `hanrelay [OPTIONS] EDITOR [ARGUMENTS]`. Typing starts in Korean unless you give `--vi`,
and Ctrl-Space toggles between Korean and Latin. Backspace takes one letter off the unfinished syllable.
A command key, such as Enter, an arrow or Ctrl-S, sends that syllable first and then does its usual job.
Pasted text goes to the editor as it is.

| Option | What it does |
|-|-|
| `--vi` | Starts in Latin, and goes back to it at Escape, for an editor whose commands are letters |
| `--toggle KEY` | Switches with another Ctrl key, as Emacs users will want |
| `--pick KEY` | Opens the list of marks and Hanja with a Ctrl key, in place of F9 |
| `--choices FILE` | Adds to that list, from lines of `reading:text:meaning`, as in the usual Hanja dictionary |
| `--curly-quotes` | Makes `"` and `'` type “ ” and ‘ ’ while Korean is on |
| `--tables FILE` | Uses other keys and combinations. [tables/dubeolsik.txt](tables/dubeolsik.txt) is the built-in set, and shows the format |
| `--wide-marks` | Says that your terminal shows “ ” … ※ two cells wide, as Korean ones often do |

To see whether you need `--wide-marks`, run this in the terminal, and inside tmux if you use it:

    printf '“…”※|\n12345678|\n'

If the two bars line up, you need it, and vim needs `:set ambiwidth=double`. If the first bar is above
the 5, you don't.

Ctrl-C, Ctrl-Z and `fg` work as they do with the editor alone. An editor that's waiting for keys keeps
the unfinished syllable, and a busy one is still interrupted within a second.

The relay exits with the editor's code. It exits with 126 or 127 if the editor can't be started, and
with 2 for a wrong option, wrong tables or choices, or no terminal.

Jobs that the editor started in the background live on when it quits, and the relay doesn't wait for
them. Their terminal has gone, though, so what they then print to it may be lost or fail. Send that to
a file.

[NOTES.md](NOTES.md) has the finer rules, and the known limits that this page doesn't give.

## Marks and Hanja
**F9** is the pick key, which lists the choices for the unfinished syllable. If that ends in a consonant,
the consonant's choices come first. These marks are built in:

| Letter | Key | Choices |
|-|-|-|
| ㄱ | `r` | … ― · ‥ ～ ！ ？ 、 。 |
| ㄴ | `s` | “ ” ‘ ’ 「 」 『 』 ＂ 〈 〉 《 》 【 】 〔 〕 |
| ㅁ | `a` | ※ ★ ☆ ○ ● ◆ ■ ♡ ♪ |

1 to 9 pick from the page, and Enter picks the current entry. The arrows move, Space and F9 turn the
page, and Escape and Backspace close the list. Any other key closes it and then does its usual job.

For “그건……”, type `s` F9 `1`, `rmrjs`, `r` F9 `1`, `r` F9 `1` and `s` F9 `2`. If the letter lands in the
syllable before it, as ㄱ does after 야, picking a mark pulls it off again: 약 becomes 야….

For 劍氣, start with `--choices hanja.txt`, where that file has these lines:

    검:劍:칼 검
    기:氣:기운 기

Type `rja` F9, Space to get past ㅁ's marks, and `1`. Then type `rl` F9 `1`.

### A limit on closing the list with Escape
While the list is open, Escape and the key after it count as two keys, however close together they come.
So does a key with Alt, if the terminal sends it as Escape and that key.

But bytes that make a whole escape sequence still count as that sequence. So Escape, `O` and `C` together
are the right arrow. A key with Alt that comes as one sequence, such as `ESC [1;3A`, sends the syllable
and reaches the editor. tmux may make that sequence of Escape and an arrow within half a second.

## Curly quotes
With `--curly-quotes`, type `"dkssud."` for “안녕.” Whether a quote opens or closes goes by what the
editor was sent just before it, which may be the syllable that the quote finishes. It opens:
- if nothing has been sent since the start or the last toggle;
- after a space (ordinary, no-break or full-width), a tab or a line end;
- after one of ( [ { “ ‘ 「 『 〈 《 【 〔;
- after a key that types no text, such as an arrow, Ctrl-S or a click, except Backspace.

Otherwise it closes, even after another blank such as U+2003. A paste counts by its last character. The
terminal's answers, key releases, mouse moves and changes of focus don't count.

The relay can't see your text, so this is a guess. If you move to a line's end and get an opening
quote, erase it and type it again for a closing one.

For a straight quote, switch to Latin. Quotes in a paste or a choice stay as they are, and a key that
the tables give a letter still types that letter.

## What's proved
The compiler proves these rules for every input. They rely on some jobs that aren't proved, such as
telling which key an escape sequence stands for, and the next section lists those.

These rules of typing hold with any tables and choices:
- What the terminal sends is split into keys with none lost, doubled or reordered, and the editor is
  sent just what comes of each key, in order. The one exception is that each time the relay asks where
  the cursor is, it keeps one answer for itself.
- Plain letters, digits, signs and Backspace are recognized, when no escape sequence arrives with them.
- In Korean, each key that the tables have types its letter. That letter becomes the syllable's next
  part, or joins its last part as the tables say, or else finishes it. A vowel after an ending pulls
  just the last consonant into the new syllable. No letter is lost, doubled or reordered, and no two
  syllables are sent as the same character.
- Backspace takes exactly one letter off an unfinished syllable and sends nothing. With no such
  syllable, it's passed on.
- A command key or a paste sends the unfinished syllable first, exactly once. The key or the pasted text
  follows unchanged, unless the key is the toggle or a curled quote.
- A quote key that isn't a letter is curled just when `--curly-quotes` is set and Korean is on. It then
  sends exactly one quote, of its own kind, which opens or closes by the rule above.
- Only the terminal's paste markers begin and end a paste, and a marker that arrives by itself always
  does. Once a paste has begun, nothing in it is taken for a key, however slowly it comes.
- Only the toggle changes the mode, except that with `--vi`, Escape or a key with Alt switches to Latin.
- While the editor is waiting for a cursor position, one that comes is passed on, and leaves the
  syllable, the list and the next quote as they were.
- Drawing, resizing and suspending don't change the unfinished syllable, its list or the mode.

A key that opens or works the list follows these rules instead:
- The pick key lists the choices for the unfinished syllable's last consonant, if it has an ending, and
  then the syllable's own. The list's keys do as described above, never reach the editor, and never
  change the mode. Any other key closes the list.
- The syllable stays whole until you pick. A pick sends the choice, after the rest of the syllable if
  it's the consonant's. The syllable and the list are then gone.
- While the list is open, the two bytes of Escape and a key never count as that key with Alt.

These rules hold for the screen:
- The relay picks nothing to show but the unfinished syllable and the open list's page, whose entries
  are those that 1 to 9 pick, in order. It never places them past the right edge, and uses a second row
  only on the alternate screen, where editors such as vim draw.
- `--wide-marks` only ever makes a character of one cell count as two.
- No ASCII control code in the editor's output is taken for text. Turning paste markers on waits until
  the relay has seen the end of the editor's character or sequence.
- No keys, editor's output or window size can make the code that composes, follows the screen and
  draws the preview crash or loop for ever.

These rules hold for sending, stopping and ending:
- Only what comes of your keys is queued for the editor. It stays in the queue until it has been
  written, or the editor's terminal has closed. No write goes past a pause, where the editor has to
  catch up before an interrupt.
- At a resize, the relay's copy of the screen gets the new size before the editor is told of it.
- Before the relay stops for the shell, it takes its step for tidying the terminal.
- Before it hangs up on the editor, it queues the unfinished syllable.

## What's only tested
For typing, tests check:
- that options, tables and `--choices` are read rightly, and that choices are looked up rightly. A file
  of 300,000 lines takes about 0.1 seconds.
- that the built-in tables and marks are right, and that each syllable is the character that Unicode
  gives it. All 11,172 are typed.
- that every key other than the plain ones above is recognized, and is told from a mouse move or an
  answer of the terminal's, and that a paste marker is noticed among other bytes.
- that the list's Escape stays apart from a longer run of keys after it.
- that the editor's questions about the cursor are counted rightly, and that the answer which is kept
  from the editor is the relay's own.

For the screen, tests check:
- that the preview and the list do appear, and how they look.
- that the editor's output reaches the terminal whole, that the relay finds where its characters and
  sequences end, and that none of it stops the terminal from marking pastes.
- that the preview and the list leave nothing behind. Generated output, with emoji and 24-bit colors,
  is shown on an independent terminal emulator with and without them, and that's resized under them.
  For the preview, the output is also cut at any byte. In tmux, drawn output is compared in the same
  way, vim is run, with wide marks too, and drawn lines are widened under a preview.
  [NOTES.md](NOTES.md) lists the cases that still leave a trace.
- which characters `--wide-marks` widens, against Python's copy of Unicode's data.

For sending, stopping and ending, tests check:
- that the relay acts on each key, signal, resize and timeout at the right time, and copes with a paste
  of 10 MB and a closed or frozen terminal. Scripts in test/ run it on real pseudo-terminals.
- that pauses go in the right places and end in time. So a waiting editor keeps the syllable whichever
  key follows it, and a stuck one is still interrupted.
- that the editor stops just when it would alone, with a shell or none, and that no letter is lost there.
- that tidying the terminal for the shell removes the preview and turns paste markers off.
- that the editor reads the last syllable before it's hung up on, that its jobs live on when it quits,
  and that the relay leaves none of its own processes behind.

How much time and memory the relay takes isn't proved. A few of the system's answers, such as that an
exit code fits in a byte, are checked at run time.

Nobody has tried the relay with a real xterm, kitty, nano or Emacs, or on a terminal that has wide marks
of its own.

## Working on the code
To check a change, run `stet prove --thorough` and then `stet test --thorough --scripts`. The scripts
need Python, and those that use tmux, vim or gcc are skipped without them.

- Keys go through `decoder`, `input`, `keyboard` and `composer`. `menu` is the open list of `choices`,
  and `page` lays out its line. `quotes` says whether a quote opens.
- The editor's output goes through `display`, which follows it with `lexer` and `screen` so that
  `preview` can paint cells back. `widths` says how wide a character is, and `wrapping`, `rejoining` and
  `resizing` follow the terminal to a new size.
- `session` joins the two directions, and `outbox` holds what it makes for the editor. `protection`
  decides how to keep a signal from destroying a syllable.
- Only the following modules use the operating system. `main` reads the options, `relay` is the loop,
  and `editor` and `output` are its two ends. Through `leader_link`, the relay starts the `leader`
  process, whose `launcher` becomes the editor. `copies` has what those three processes share.
