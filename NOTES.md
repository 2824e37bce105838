# Notes

## Open questions about the spec
- **Which tables are "supplied"?** None came with the spec. The program ships the standard two-set
  (Dubeolsik) keys and combinations, and `--tables FILE` supplies others in their place.
- **How does one type Latin letters,** as an editor's commands need? The spec doesn't say. Ctrl-Space
  switches between Korean and Latin.
- **What becomes of a letter that never gets to be a syllable?** It's sent by itself, as in ㅋㅋ or ㅠㅠ.

## Rules that must always hold
1. Every letter that I type ends up in my text once and in order, unless I erase it. That holds when
   a vowel pulls the last consonant into a new syllable, too.
2. Backspace takes one letter off my unfinished syllable, and touches finished text only when there's
   no unfinished syllable.
3. A command key sends my unfinished syllable first, exactly once, and then does its job.
4. What I paste reaches the editor exactly as it was.
5. The preview leaves nothing behind: once it's gone, the screen is as the editor alone would have
   drawn it.
6. Nothing that I type, or that the editor prints, crashes or hangs the relay and loses my work.
