// Passes the editor's output to the terminal, and shows the unfinished syllable and its list over
// it.
import ./dialect { Dialect }
import ./lexer { Lexer, Token }
import ./page { Page }
import ./preview { Preview }
import ./resizing { Resize }
import ./screen { Dimension, Screen }
import ./widths { MarkWidth }
import ./wrapping { Manner, Position }

// Bracketed paste stays on whatever the editor asks for, since only that tells a paste from typing.
const bracketed_paste: u16 = 2004
const mark_pastes: Str = "\u{1b}[?2004h"
const stop_marking_pastes: Str = "\u{1b}[?2004l"

pub type Display {
  lexer: Lexer = Lexer(),
  screen: Screen,
  pub readonly preview: Preview? = none,  // what the terminal shows over the editor's screen
  pub readonly wants_markers: Bool = false,  // whether the editor has asked for bracketed paste
  follows_shell: Bool = true,  // whether the cursor is wherever a shell has left it
  questions: u16 = 0,  // how many answers about the cursor the editor is waiting for
  owes_marking: Bool = false,  // whether to turn bracketed paste on when the editor's token ends
  manner: Manner = :rewraps,  // what the terminal was last seen to do at a new width
}

pub fn Display.new(
  columns: Dimension,
  rows: Dimension,
  dialect: Dialect = :xterm,
  mark_width: MarkWidth = :narrow,
) -> Display {
  Display { screen: Screen(columns, rows, dialect, mark_width) }
}

pub fn Display.size(self) -> (Dimension, Dimension) { (@screen.columns, @screen.rows) }

// Returns the bytes that set the terminal up.
pub fn Display.enter(edit self) -> List<u8> {
  // It never breaks into a character or a sequence of the editor's.
  claim result == if @lexer.is_between_tokens() { "\u{1b}[?2004h".bytes } else { [] }

  @owes_marking = not @lexer.is_between_tokens()
  if @owes_marking { [] } else { copy mark_pastes.bytes }
}

// Returns the bytes that undo all that the relay has done to the terminal.
pub fn Display.leave(edit self) -> List<u8> {
  claim @preview is none and result.ends_with("\u{1b}[?2004l")
  claim @lexer.is_between_tokens()

  shown = concat([@erase_preview(), stop_marking_pastes])
  @screen.lend_to_shell()
  @follows_shell = true
  @questions = 0    // The shell gets any answer that's on its way.
  @lexer = Lexer()  // Those bytes end any token that the editor has begun.
  shown
}

// Whether to ask the terminal where its cursor is, before following it to this size. Nothing moves
// on the alternate screen, and a question can't go in the middle of the editor's sequence. Nor can
// it follow one of the editor's, since the next answer is taken to be the relay's.
pub fn Display.should_ask(self, columns: Dimension, rows: Dimension) -> Bool {
  (@follows_shell or (columns, rows) != @size())
    and not @screen.is_alternate
    and @lexer.is_between_tokens()
    and @questions == 0
}

// Whether the editor is waiting for a cursor position.
pub fn Display.awaits_position(self) -> Bool { @questions > 0 }

// Counts one of the editor's questions as answered.
pub fn Display.count_answer(edit self) { @questions = @questions.saturating_sub(1) }

// Returns the bytes that take the preview off a terminal that has just been resized. `reported` is
// where the terminal says that its cursor is now.
pub fn Display.resize(
  edit self,
  columns: Dimension,
  rows: Dimension,
  reported: Position?,
) -> List<u8> {
  claim @preview is none and @size() == (columns, rows)

  follows_shell = replace(edit @follows_shell, false)
  if (columns, rows) == @size() {
    erased = @erase_preview()
    if follows_shell and reported is some(position) { @screen.take_from_shell(position) }
    return erased
  }

  var shown = copy @screen
  removed = @preview.take()
  has_traces = removed is not none or @screen.grid.clean_scrollback is not none
  if removed is some(preview) {
    shown.apply_all(preview.draw(@screen))
    @screen.limit_printed_width_to_cursor()
  }

  change = Resize { columns, rows, reported }
  @manner = change.manner_shown(shown, @manner)
  var repainted = change.follow(shown, edit @screen, @manner)
  if removed is some(preview) { repainted = preview.erase_hidden(@screen) + repainted }
  if has_traces and @lexer.is_between_tokens() { repainted } else { [] }
}

// Takes what the editor printed, the unfinished syllable and its list, and returns the bytes for
// the terminal. The editor's output never meets the preview, so it can't scroll or copy it.
pub fn Display.update(edit self, output: [u8], unfinished: Char?, page: Page? = none) -> List<u8> {
  claim if @preview is some(preview) { preview.char == unfinished and preview.page == page }

  if output.is_empty() and @preview?.char == unfinished and @preview?.page == page { return [] }
  var shown = @erase_preview()
  shown.append(@pass_on(output))
  @preview = if unfinished is some(char) and @lexer.is_between_tokens() {
    Preview.place(@screen, char, page)
  } else {
    none
  }

  if @preview is some(preview) {
    shown.append(preview.draw(@screen))
    if preview.patches.last() is some(patch) { @screen.extend_printed_width(patch.covered.end) }
  }

  shown
}

fn Display.erase_preview(edit self) -> List<u8> {
  preview = @preview.take() else return []
  if preview.renews_row(@screen) { @screen.reset_printed_width() }
  preview.erase(@screen)
}

fn Display.pass_on(edit self, output: [u8]) -> List<u8> {
  proved require @preview is none

  var shown = List<u8>()
  for byte in output {
    shown.push(byte)
    if @lexer.push(byte) is some(token) { @follow(token) }
    if @owes_marking { shown.append(@enter()) }
  }

  shown
}

fn Display.follow(edit self, token: Token) {
  @screen.apply(token)
  wish = asks_for_markers(token)
  if wish is some(is_wanted) { @wants_markers = is_wanted }
  if wish == false or is_soft_reset(token) { @owes_marking = true }
  if asks_for_cursor(token) { @questions = @questions.saturating_add(1) }
}

// Returns whether the token turns bracketed paste on or off, or none if it does neither.
fn asks_for_markers(token: Token) -> Bool? {
  match token {
    :escape(none, 'c') => false
    :sequence(sequence)
      if sequence.marker == '?'
        and sequence.intermediate is none
        and sequence.final is 'h' | 'l'
        and sequence.numbers().has(bracketed_paste) => sequence.final == 'h'
    else => none
  }
}

// Only some terminals turn bracketed paste off at this, so it says nothing of the editor's wish.
fn is_soft_reset(token: Token) -> Bool {
  token is :sequence(sequence) and sequence.intermediate == '!' and sequence.final == 'p'
}

fn asks_for_cursor(token: Token) -> Bool {
  token is :sequence(sequence)
    and (sequence.marker, sequence.intermediate, sequence.final) is (none, none, 'n')
    and sequence.numbers() == [6]
}
