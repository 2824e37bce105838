// All that the relay knows between the terminal and the editor. It does no input or output.
must not panic

import ./decoder {
  Decoder, are_keys_of, bytes_of, is_decoded, is_split_of, each_as_key, splits_next,
  may_be_several_keys,
}
import ./dialect { Dialect }
import ./display { Display }
import ./input { Input }
import ./keyboard { Keyboard, Press, Settings, encoded }
import ./outbox { Outbox }
import ./protection { Pacer }
import ./screen { Dimension }
import ./widths { MarkWidth }
import ./wrapping { Position }

const where_is_the_cursor: Str = "\u{1b}[6n"

// The relay's own question to the terminal. The editor mustn't get the answer, even if it's late.
type Question = not_asked | awaited | overdue | answered(Position)

pub type Session {
  decoder: Decoder,
  keyboard: Keyboard,
  display: Display,
  question: Question = :not_asked,
  pacer: Pacer = Pacer(),

  // What the latest `type_bytes` or `time_out` did with each input.
  turns: ProofOnly<List<Turn>> = proof_only([]),
}

// What came of one input, and whether the editor was waiting for a cursor position at the time.
spec data Turn { press: Press, awaits_position: Bool }

spec fn Turn.keeps_rules(self) -> Bool {
  // The answer that the editor is waiting for reaches it, and changes nothing, whatever it says.
  if @awaits_position and @press.input.cursor_position() is not none {
    @press.sent == @press.input.bytes and identical(@press.after, @press.before)
  } else {
    @press.keeps_rules()
  }
}

spec fn Session.inputs(self) -> [Input] { @turns.map(turn => turn.press.input) }

// Whether the inputs were handled one after another, and `sent` is just what came of them.
spec fn Session.has_pressed(self, before: Session, sent: [u8]) -> Bool {
  sent == @turns.flat_map(turn => turn.press.sent)
    and identical(@keyboard, keyboard_after(before.keyboard, @turns))
    and @display.wants_markers == before.display.wants_markers
    and (every at in 0..@turns.size {
      identical(@turns[at].press.before, keyboard_after(before.keyboard, @turns[..at]))
        and @turns[at].press.wants_markers == before.display.wants_markers
    })
    // Each keeps the rules of typing, apart from one answer if the relay is owed one.
    and (every turn in @turns { turn.keeps_rules() or is_answer(turn.press) })
    and @turns.count(turn => not turn.keeps_rules()) + @answers_owed() == before.answers_owed()
    // The Escape that closes the list is never taken for the next key's Alt.
    and every turn in @turns {
      if turn.press.before.menu is not none and turn.press.input.kind is :alt {
        turn.press.input.bytes.size != 2
      }
    }
}

// Whether the record has gained just these inputs, and still accounts for all that has been sent.
spec fn Session.has_queued(
  self,
  before: Session,
  inputs: [Input],
  sent_before: [u8],
  sent: [u8],
) -> Bool {
  @inputs() == before.inputs() + inputs and @decoder == before.decoder and every start: Session {
    if before.has_pressed(start, sent_before) { @has_pressed(start, sent) }
  }
}

spec fn keyboard_after(first: Keyboard, turns: [Turn]) -> Keyboard {
  if turns.size == 0 { first } else { turns[turns.size - 1].press.after }
}

spec fn is_answer(press: Press) -> Bool {
  press.input.kind is :report | :f3_or_position
    and press.input.bytes.starts_with("\u{1b}[")
    and press.input.bytes.ends_with("R")
    and press.sent.is_empty()
    and identical(press.after, press.before)
}

spec fn Session.answers_owed(self) -> Int {
  if @question is :awaited | :overdue { 1 } else { 0 }
}

// Whether the unfinished syllable, the mode and any half-read key are as they were.
spec fn Session.types_as(self, before: Session) -> Bool {
  identical(@keyboard, before.keyboard) and @decoder == before.decoder
}

pub fn Session.new(
  take settings: Settings,
  columns: Dimension,
  rows: Dimension,
  dialect: Dialect = :xterm,
  mark_width: MarkWidth = :narrow,
) -> Session {
  claim identical(result.keyboard, Keyboard(old settings))
  claim result.decoder.held.is_empty()
    and not result.decoder.is_pasting
    and result.answers_owed() == 0

  Session {
    decoder: Decoder(),
    keyboard: Keyboard(settings),
    display: Display(columns, rows, dialect, mark_width),
  }
}

// Returns the bytes that set the terminal up.
pub fn Session.enter(edit self) -> List<u8> {
  claim @types_as(old self) and @answers_owed() == (old self).answers_owed()

  @display.enter()
}

// Returns the bytes that leave the terminal as the editor alone would have.
pub fn Session.leave(edit self) -> List<u8> {
  claim @types_as(old self) and @answers_owed() == (old self).answers_owed()
  claim @display.preview is none

  @display.leave()
}

// Returns the bytes that ask the terminal where its cursor is, if a shell or a new size has put
// that in doubt. A terminal that hasn't answered the last question isn't asked another.
pub fn Session.ask(edit self, columns: Dimension, rows: Dimension) -> List<u8> {
  claim @types_as(old self)
  claim @answers_owed() == (old self).answers_owed() + if result.is_empty() { 0 } else { 1 }

  if @question is not :not_asked or not @display.should_ask(columns, rows) { return [] }
  @question = :awaited
  copy where_is_the_cursor.bytes
}

// Whether `resize` had better wait until the answer has been given to `type_bytes`.
pub fn Session.awaits_answer(self) -> Bool { @question is :awaited }

// Follows the terminal to a new size, and returns the bytes for it.
pub fn Session.resize(edit self, columns: Dimension, rows: Dimension) -> List<u8> {
  claim @types_as(old self) and @answers_owed() == (old self).answers_owed()
  claim @display.preview is none and @display.size() == (columns, rows)
  claim terminates

  reported: Position? = if @question is :answered(position) { position } else { none }
  @question = if @question is :awaited | :overdue { :overdue } else { :not_asked }
  @display.resize(columns, rows, reported)
}

// Takes what the editor printed, which may be nothing, and returns the bytes for the terminal.
pub fn Session.draw(edit self, output: [u8]) -> List<u8> {
  claim @types_as(old self) and @answers_owed() == (old self).answers_owed()
  claim terminates

  // All that's ever shown over the editor's screen is the unfinished syllable, and its open list.
  claim if @display.preview is some(preview) {
    @keyboard.pending() is some(syllable)
      and preview.char == syllable.char()
      and preview.page == @keyboard.menu.map(menu => menu.page())
  }

  @display.update(
    output,
    @keyboard.pending().map(syllable => syllable.char()),
    @keyboard.menu.map(menu => menu.page()),
  )
}

// Takes what the terminal sent, and returns the bytes for the editor. `signal_keys` are those that
// the editor's terminal may make signals of.
pub fn Session.type_bytes(edit self, bytes: [u8], signal_keys: [u8]) -> Outbox {
  claim is_decoded(old @decoder, bytes, @inputs(), @decoder)
  claim if (old @decoder).are_plain_keys(bytes) { are_keys_of(@inputs(), bytes) }
  claim if bytes == (old @decoder).next_marker() { @decoder.is_pasting != old @decoder.is_pasting }

  claim @has_pressed(old self, result.bytes)
  claim terminates

  // Until a paste ends, its text reaches the editor as it came, however the reads cut it.
  claim if (old @keyboard).pending() is none and @inputs().all(each => each.kind is :pasted) {
    result.bytes + @decoder.held == old @decoder.held + bytes
  }

  @outbox_for(@decoder.push_all(bytes), signal_keys)
}

// Returns how long after the terminal's last bytes `time_out` is due, if it is.
pub fn Session.patience(self) -> Duration? {
  // Escape isn't held for ever, and a slow paste is never cut short.
  claim (result is not none) == (not @decoder.held.is_empty() and not @decoder.is_pasting)

  @decoder.patience()
}

// Stops waiting for the rest of an escape sequence, and returns the bytes for the editor.
pub fn Session.time_out(edit self, signal_keys: [u8]) -> Outbox {
  claim is_decoded(old @decoder, [], @inputs(), @decoder) and @decoder.held.is_empty()
  claim @has_pressed(old self, result.bytes)

  @outbox_for(@decoder.flush(), signal_keys)
}

// Returns the unfinished syllable's bytes for the editor, when no more keys will come.
pub fn Session.finish(edit self) -> Outbox {
  claim result.bytes == encoded((old @keyboard).pending()) and @keyboard.pending() is none

  Outbox(@keyboard.finish())
}

fn Session.outbox_for(edit self, inputs: [Input], signal_keys: [u8]) -> Outbox {
  claim is_split_of(@inputs(), inputs)
  claim @has_pressed(old self, result.bytes) and @decoder == old @decoder
  claim if (old @keyboard).pending() is none and @inputs().all(each => each.kind is :pasted) {
    result.bytes == bytes_of(inputs)
  }

  var sent = Outbox()
  @turns = proof_only([])
  for at, each in inputs {
    // The record has each input so far, and accounts for all that has been sent.
    invariant is_split_of(@inputs(), inputs[..at]) and @has_pressed(old self, sent.bytes)
    invariant if (old @keyboard).pending() is none and @inputs().all(each => each.kind is :pasted) {
      sent.bytes == bytes_of(inputs[..at]) and @keyboard.pending() is none
    }

    if @begins_with_list_escape(each) {
      proof splits_next(@inputs(), inputs[..at], each_as_key(each.bytes), each)
      @queue_byte_by_byte(edit sent, each.bytes, signal_keys)
    } else {
      proof splits_next(@inputs(), inputs[..at], [each], each)
      @queue_input(edit sent, each, signal_keys)
    }
  }

  sent
}

// Whether this is the Escape that closes the list, with more keys after it. They can look like one
// key with Alt, since tmux holds Escape back and sends it together with the next.
fn Session.begins_with_list_escape(self, input: Input) -> Bool {
  @keyboard.menu is not none and may_be_several_keys(input)
}

fn Session.queue_byte_by_byte(edit self, edit sent: Outbox, bytes: [u8], signal_keys: [u8]) {
  claim @has_queued(old self, each_as_key(bytes), old sent.bytes, sent.bytes)

  for key in each_as_key(bytes) { @queue_input(edit sent, key, signal_keys) }
}

// Adds what comes of one input to `sent`, with a pause if it needs one.
fn Session.queue_input(edit self, edit sent: Outbox, input: Input, signal_keys: [u8]) {
  proved require not @begins_with_list_escape(input)
  claim @has_queued(old self, [input], old sent.bytes, sent.bytes)
  claim if (old @keyboard).pending() is none and input.kind is :pasted {
    sent.bytes == old sent.bytes + input.bytes and @keyboard.pending() is none
  }

  @pacer.watch(input, is_composing: @keyboard.pending() is not none)
  bytes = @route_and_record(input)
  @pacer.queue(edit sent, input, bytes, signal_keys)
}

// Does just what `route` does, and adds that to the record that the claims read.
fn Session.route_and_record(edit self, input: Input) -> List<u8> {
  spec before = @keyboard
  spec awaits_position = @display.awaits_position()
  sent = @route(input)
  spec press = Press {
    before,
    input,
    wants_markers: @display.wants_markers,
    sent,
    after: @keyboard,
  }

  @turns = proof_only(@turns + [Turn { press, awaits_position }])
  sent
}

// Gives a cursor position to whoever asked for it, and all else to the keyboard. If both the relay
// and the editor are waiting, the relay asked first. Returns the bytes for the editor.
fn Session.route(edit self, input: Input) -> List<u8> {
  if input.cursor_position() is some(position) {
    if @question is :awaited | :overdue {
      @question = if @question is :awaited { :answered(position) } else { :not_asked }
      return []
    }

    if @display.awaits_position() {
      @display.count_answer()
      return input.bytes
    }
  }

  @keyboard.press(input, @display.wants_markers)
}
