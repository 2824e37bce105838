// Guesses whether a quote opens or closes, from what the editor was sent just before it.
import ./input { Input }

// The last three bytes of text that the editor was sent, which can hold any opening mark.
pub type Context {
  tail: [u8; 3] = [' ', ' ', ' '],

  // All of that text, since the start or the latest key that typed none.
  pub readonly text: ProofOnly<List<u8>> = proof_only([]),
}
  claim every back in 1..=3 {
    @tail[3 - back] == if back <= @text.size { @text[@text.size - back] } else { ' ' }
  }

pub fn Context.new() -> Context { Context {} }

pub fn Context.add(edit self, text: [u8]) {
  claim @text == old @text + text

  for byte in text {
    @tail = [@tail[1], @tail[2], byte]
    @text = proof_only(@text + [byte])
  }
}

// Counts a command key or a piece of a paste. A key that types no text starts afresh.
pub fn Context.add_input(edit self, input: Input) {
  match input.kind {
    :paste_start | :paste_end | :focus_lost | :report => {}  // Nobody pressed these.
    :pasted | :text_byte => @add(input.bytes)
    :backspace => @add([0x7f])  // It types no text, but a quote closes after it.
    else => if input.character() is some(char) { @add("{char}") } else { self = Context() }
  }
}

// Returns the curly quote for a key, or none if the key isn't a quote.
pub fn Context.curled(self, key: Char) -> Str? {
  match key {
    '"' => if @is_opening() { "“" } else { "”" }
    '\'' => if @is_opening() { "‘" } else { "’" }
    else => none
  }
}

pub spec fn opens_after(text: [u8]) -> Bool {
  text.size == 0
    or text[text.size - 1] is ' ' | '\t' | '\r' | '\n' | '(' | '[' | '{'
    or (text.size >= 2 and text[text.size - 2..] == "\u{a0}".bytes)
    or (text.size >= 3 and any mark in ["\u{3000}", "“", "‘", "「", "『", "〈", "《", "【", "〔"] {
      text[text.size - 3..] == mark.bytes
    })
}

const openers: List<Text> =
  " \u{a0}\u{3000}\t\r\n([\{“‘「『〈《【〔".char_list().map(char => "{char}")

fn Context.is_opening(self) -> Bool {
  claim result == opens_after(@text)

  openers.any(opener => @tail.ends_with(opener))
}
