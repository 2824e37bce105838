# Notes

## Rules that must always hold
1. Every letter that I type ends up in my text once and in order, unless I erase it or pick a choice in
   its place. That holds when a vowel pulls the last consonant into a new syllable, when I leave the
   list, and when I stop and resume the editor.
2. Backspace takes one letter off my unfinished syllable, and touches finished text only when there's
   no unfinished syllable. With the list open, it only closes that.
3. A command key sends my unfinished syllable first, exactly once, and then does its job. An editor
   that's waiting for my keys keeps that syllable, even if the key is Ctrl-C or Ctrl-Z.
4. The terminal's answer to the editor never finishes my syllable, wherever the cursor is.
5. What I paste reaches the editor exactly as it was.
6. The preview and the list leave nothing behind: once they're gone, the screen is as the editor alone
   would have drawn it. That holds with `--wide-marks` on a terminal of that kind, and when I widen the
   window. What a narrower window pushes into the scrollback stays, since the relay never clears that.
7. Nothing that I type, or that the editor prints, crashes or hangs the relay and loses my work.
   Stopping and resuming never hang the editor.
8. A choice reaches the editor only when I pick it, exactly once, in place of just the letters that it
   stands for. The keys that work the list never reach the editor, and the key after the list's Escape
   is never lost. A key with Alt that comes as one sequence isn't one of the list's keys, so it sends
   the syllable and reaches the editor.
9. A quote key that's curled sends exactly one quote, of its own kind, double or single. Nothing else is
   curled, and no quote is in Latin or without `--curly-quotes`.

## Other rules
Typing:
- A letter that never gets to be a syllable is sent by itself, as in ㅋㅋ or ㅠㅠ.
- A letter, for Backspace, is what one key typed. So ㅘ and ㄺ take two presses, and ㄲ takes one.
  Ctrl-H counts as Backspace.
- Consonants with no vowel don't join into an ending such as ㄳ, and a vowel with no consonant takes
  no ending.
- Every key that isn't a letter or Backspace, and doesn't open or work the list, is a command key. So
  are a click and the window's loss of focus. The terminal's answers, key releases and mouse moves are
  passed on, and leave the syllable unfinished and the list open.
- While the editor is waiting for a cursor position, what looks like one is the answer, and each question
  takes one. Otherwise `ESC [1;2R` to `ESC [1;16R` are F3 with Shift, Ctrl or Alt.
- If kitty's form names only Shift and an ASCII key, that counts as what Shift makes of it on a standard
  Korean keyboard, for the list, the tables and quotes alike.
- The toggle sends the unfinished syllable, and never reaches the editor. Nothing on the screen says
  which mode is on.
- Escape reaches the editor 50 ms late, in case it begins a sequence. A key within that time counts
  as that key with Alt, and isn't composed, unless the list is open. After Alt-[ the wait is a second.
- A paste is known by the terminal's bracketed paste markers, which the editor gets only if it asked
  for them. On a terminal that has none, switch to Latin before pasting Latin letters. A paste is also
  composed if the connection stalls for 50 ms just after the first byte of its marker.
- A paste whose end marker is lost goes on until the next paste ends. Meanwhile letters stay Latin, and
  the toggle goes to the editor.
- With `--vi`, Ctrl-C leaves Korean on, though vim has left insert mode. So does an Escape that makes a
  sequence with the next keys: `Oh` at once, as on a slow link, or `[` at once and `s` within a second.
- In xterm's mouse mode 1015, a move counts as a key. In mode 1005, an event past column or row 95 has
  its last bytes taken for keys, which can type something that nobody pressed.

The list:
- The pick key does nothing if the unfinished syllable has no choices. With no unfinished syllable, it's
  passed on. `--pick` can't name the toggle.
- The last consonant, whose choices come first, is the letter that a vowel would pull off. So it's ㄱ
  for 닭, but ㄲ for 밖.
- The keypad's digits and Enter work the list too. An arrow or F9 with Shift, Ctrl or Alt is another
  key.
- Escape and keys that could begin a sequence, such as `[`, leave the list open for up to a second after
  the last of them, and are then taken one by one.
- In `--choices`, blank lines, `#` lines and readings of more than one code point are skipped. Any colon
  after the second is part of the meaning, and a repeated choice is listed again. A line with under two
  colons, an empty reading or text, or a control character, such as a tab, is refused by its number,
  even if its reading is long, as in `검기:劍氣`.
- Only the last `--choices` counts. Nothing warns of that, or of a skipped reading, which may be a single
  syllable in the decomposed form that some Mac tools write.
- On the alternate screen the list starts under the preview, or above it on the last row. Otherwise, or
  with only one row, it follows the preview. It moves left to fit, and takes the preview's colors.
- A preview in the list's row moves left with it, and is hidden only if the window can't hold both.
- Too narrow a window drops the meaning, then the page, then entries after the current one, and then
  those before it. If the current entry alone is too wide, its end is cut off.
- Invisible characters in a choice, such as an emoji's joiner, are sent but left out of the list, since
  terminals differ over how wide they make it.
- If narrowing tmux pushes the list off the top, the cursor's row is painted again. The scrollback then
  has part of the list, or a row twice, until a resize brings those rows back. That line may gain or
  lose a blank.
- The preview's traces at a resize, below, apply to the list too, and may be several rows.
- On tmux's alternate screen, narrowing the window under the list erases what's past the new edge in
  its rows, and keeps the cursor inside. That shows only if the editor doesn't redraw when it's widened.

Quotes, with `--curly-quotes`:
- What the editor is never sent doesn't count: an erased letter, the Backspace that erased it, and the
  list's keys. Nor does an empty paste. A picked choice counts by its last character.
- A quote within 50 ms of Escape is a key with Alt, and stays straight, unless the list is open.
- Dragging and the wheel count as clicks.
- A key that comes as a sequence, such as the keypad's period, counts as the character that it types.

The screen:
- The terminals to follow are xterm and tmux, each with its own way of counting emoji such as 👍🏽. The
  relay follows tmux 3.3 if TERM begins with `tmux` or `screen`, and otherwise xterm.
- In the last column, the preview moves one cell left to fit.
- Only what the editor drew can be painted back. Text from before it started comes back blank. So does
  text that a resize has brought back from the scrollback, except the editor's last 500 rows in tmux.
- With `--wide-marks`, each character whose East Asian Width is Ambiguous, and that would count as one
  cell, counts as two. The relay never guesses that setting.
- Otherwise the relay assumes Unicode's usual width for each code point. If the terminal gives some
  character another, or joins emoji that the relay doesn't, the wrong cells may be painted back on that
  line until the editor redraws it.
- In tmux, the same can follow text that's printed at the right edge with wrapping off or in insert
  mode, printed or inserted in the middle of a wide character, or moved by a line inserted outside the
  scrolling region. So it can after a repeat (`ESC [5b`) of a character that isn't ASCII, or a scrolling
  region that's set in origin mode, where the list may also leave the cursor a row lower.
- The relay asks the terminal where its cursor is at the start, after `fg`, and at a resize outside the
  alternate screen. The editor waits up to a second for that, and never gets the answer. A terminal that
  doesn't answer isn't asked again, and counts as starting at the top left and wrapping its lines again.
  On such a terminal, the first Shift-F3 is taken for the answer, and the editor doesn't get it.
- Two traces of the preview can't be taken back after such a resize. If the preview needed a row of its
  own, the screen may stay scrolled by that row. And tmux counts the cells that a preview has been in as
  text, so a line that it wraps again may gain a blank or an empty row, or have the cursor elsewhere.
  The cursor can also land elsewhere in its line if it was on a cell that a wide character had skipped.
- At some wider widths, tmux ends a line before a wide character, and puts the cursor on an earlier row.
  It does that without the relay too, so the relay leaves it so, and shows the preview there.
- The preview can stay, and other cells be painted over, if the relay can't know of such a line. That's
  when it's from before the editor started or cleared the screen, and the editor's own text doesn't
  fill the wider window, or when TERM doesn't say that it's tmux. The same can follow tmux's
  `clear-history`.
- The copy of the screen takes about 40 bytes for each cell that the terminal says it has, and in tmux
  for each cell of those 500 rows. Following 16 KB of `ESC [65535b` takes about 3 seconds.

Interrupting, stopping and ending:
- The first Ctrl key after a syllable waits until the editor has read what came before it, and then 20 ms
  more, since it may be an interrupt. So does any key that `stty` gives a signal. Later keys wait behind
  it. A paste waits only if it finishes a syllable, and then just at the first of `stty`'s keys in it.
- An editor that hasn't read its keys after half a second is busy. It's then sent the rest at once, and
  may lose what it hasn't read, as it would alone.
- Whenever the editor alone would have stopped, the relay stops too, with no preview left and the
  terminal as the shell expects it. `fg` resumes both, in the same mode and at the window's present
  size. Where there's no shell to go back to, the editor is continued at once.
- Ctrl-Z keeps text that the editor hasn't read yet, such as cat's unfinished line, which a terminal
  would throw away. So `stty` may show `noflsh` afterwards, but Ctrl-C still throws that text away. An
  editor that's too busy to read for 50 ms, or half a second after a syllable, and drops its unread keys
  itself when it resumes, still loses them.
- Once the relay has set `noflsh` for a Ctrl-Z, it clears that at each Ctrl-C or Ctrl-Backslash, even if
  the editor has since set it itself. If only the editor ever set it, it stays.
- If another program stops the relay itself, the preview stays, and `fg` may paint old text on the
  shell's line.
- The editor gets no `STET_` variables, and its errors go to the terminal despite `2>file`. A script with
  no `#!` line is refused.
- The editor's parent is a second process, `hanrelay-leader`, which needs /proc to start. It outlives
  SIGTERM, SIGHUP, SIGINT and SIGQUIT, and goes when the relay does, however that ends.
- If the terminal closes or the relay gets SIGTERM, SIGHUP, SIGINT or SIGQUIT, the editor is sent the
  unfinished syllable and then SIGHUP, which the jobs in its process group get too. It's killed if it's
  still there 10 seconds later. Meanwhile, a terminal that takes over a second for one write is shown
  nothing more.
