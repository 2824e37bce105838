// Splits the terminal's bytes into keys, reports and pastes, however its reads are cut. The letters
// inside an escape sequence or a paste must never be taken for keystrokes.
import ./input { Input, escape, kind_of, paste_end }

// `held` is a sequence that has begun and hasn't ended.
pub type Decoder { pub readonly held: List<u8> = [], pub readonly is_pasting: Bool = false }

// What a byte does to the sequence before it. One that breaks it is no part of it.
type Fit = continues | ends | breaks

pub fn Decoder.new() -> Decoder { Decoder {} }

pub spec fn bytes_of(inputs: [Input]) -> [u8] { inputs.flat_map(each => each.bytes) }

// Takes the next byte, and returns the inputs that it completes.
pub fn Decoder.push(edit self, byte: u8) -> List<Input> {
  // No byte is lost, doubled or moved past another.
  claim bytes_of(result) + @held == old @held + [byte]

  // Nothing in a paste is taken for a key, and only the terminal's own marker ends it.
  claim if old @is_pasting {
    every each in result { each.kind is :pasted | :paste_end }
  }

  claim if old @is_pasting { @is_pasting == (old @held + [byte] != paste_end.bytes) }

  fit = if @held.is_empty() {
    Fit.breaks
  } else if @is_pasting {
    fit_in_paste(@held, byte)
  } else {
    fit_in_sequence(@held, byte)
  }

  match fit {
    :continues => {
      @held.push(byte)
      []
    }
    :ends => {
      @held.push(byte)
      kind = if @is_pasting { input.Kind.paste_end } else { kind_of(@held) }
      @is_pasting = kind is :paste_start
      [Input { kind, bytes: @held.take() }]
    }
    :breaks => {
      var inputs = @flush()
      if byte == escape {
        @held = [byte]
      } else {
        inputs.push(Input {
          kind: if @is_pasting { :pasted } else { kind_of([byte]) },
          bytes: [byte],
        })
      }

      inputs
    }
  }
}

// Returns how long to wait for more bytes before calling `flush`, or none to wait for ever.
pub fn Decoder.patience(self) -> Duration? {
  if @is_pasting or @held.is_empty() { return none }

  // Escape and Alt with a key are whole already, and somebody is waiting for them.
  if @held is [_] | [_, 'O' | ']' | 'P' | '_'] { 50ms } else { 1s }
}

// Gives up on the rest of a sequence, and returns what there is of it.
pub fn Decoder.flush(edit self) -> List<Input> {
  claim bytes_of(result) == old @held and @held.is_empty()

  if @held.is_empty() { return [] }
  kind: input.Kind = if @is_pasting { :pasted } else if @held.size <= 2 { :escape } else { :other }
  [Input { kind, bytes: @held.take() }]
}

fn fit_in_paste(held: [u8], byte: u8) -> Fit {
  if paste_end.get(held.size) != byte or not paste_end.bytes.starts_with(held) { return :breaks }
  if held.size + 1 == paste_end.size { :ends } else { :continues }
}

fn fit_in_sequence(held: [u8], byte: u8) -> Fit {
  match held {
    [_] => match byte {
      '[' | 'O' | ']' | 'P' | '_' => :continues
      0x1b => :breaks
      else => :ends
    }

    // An old-style mouse event has three more bytes, which may be any.
    [_, '['] if byte is 'M' | '[' => :continues
    [_, '[', 'M', ..] => if held.size < 5 { :continues } else { :ends }

    // rxvt ends some shifted keys with a dollar sign.
    [_, '[', _] | [_, '[', _, '0'..='9'] if byte == '$' => :ends
    [_, '[' | 'O', ..] => match byte {
      0x20..=0x3f => :continues
      0x40..=0x7e => :ends
      else => :breaks
    }

    else => fit_in_string(held, byte)
  }
}

// A string is a terminal's longer answer, such as its name or its background color.
fn fit_in_string(held: [u8], byte: u8) -> Fit {
  // Only an answer's first byte tells it from Alt-P, say, and a key after that.
  if held.size == 2 {
    return if byte is '0'..='9' | '>' | '!' | 'G' | 'L' | 'l' { :continues } else { :breaks }
  }

  if held.last() == escape {
    return if byte == '\\' { :ends } else { :breaks }
  }

  match byte {
    0x07 => :ends
    0x1b => :continues
    0x00..=0x1f => :breaks
    else => :continues
  }
}
