// Splits the terminal's bytes into keys, reports and pastes, however its reads are cut. The letters
// inside an escape sequence or a paste must never be taken for keystrokes.
import ./input { Input, escape, kind_of, paste_end, paste_start }

// `held` is a sequence that has begun and hasn't ended.
pub type Decoder { pub readonly held: List<u8> = [], pub readonly is_pasting: Bool = false }
  claim if @held.size > 0 { @held[0] == escape }
  claim if @is_pasting { @held.is_prefix_of(paste_end.bytes) }

// What a byte does to the sequence before it. One that breaks it is no part of it.
type Fit = continues | ends | breaks

pub fn Decoder.new() -> Decoder { Decoder {} }

pub spec fn bytes_of(inputs: [Input]) -> [u8] { inputs.flat_map(each => each.bytes) }

// Whether a paste is going on after these inputs.
pub spec fn is_pasting_after(was_pasting: Bool, inputs: [Input]) -> Bool {
  if inputs.size == 0 {
    was_pasting
  } else {
    inputs[inputs.size - 1].kind is :paste_start | :pasted
  }
}

// Only the terminal's own markers begin and end a paste, and nothing in it is taken for a key.
pub spec fn is_rightly_named(input: Input, is_pasting: Bool) -> Bool {
  if is_pasting {
    input.kind is :pasted or (input.kind is :paste_end and input.bytes == paste_end.bytes)
  } else if input.kind is :paste_start {
    input.bytes == paste_start.bytes
  } else {
    input.kind is not :pasted | :paste_end
  }
}

pub spec fn are_rightly_named(inputs: [Input], was_pasting: Bool) -> Bool {
  every at in 0..inputs.size {
    is_rightly_named(inputs[at], is_pasting_after(was_pasting, inputs[..at]))
  }
}

// Whether `inputs` are what's complete of the held bytes and then `bytes`, once and in order.
pub spec fn is_decoded(before: Decoder, bytes: [u8], inputs: [Input], after: Decoder) -> Bool {
  bytes_of(inputs) + after.held == before.held + bytes
    and after.is_pasting == is_pasting_after(before.is_pasting, inputs)
    and are_rightly_named(inputs, before.is_pasting)
}

// Whether `keys` have the same bytes and pastes as `inputs`, some of which may have been split.
pub spec fn is_split_of(keys: [Input], inputs: [Input]) -> Bool {
  bytes_of(keys) == bytes_of(inputs)
    and (if inputs.all(each => each.bytes.size == 1) { keys == inputs })
    and every was_pasting: Bool {
      is_pasting_after(was_pasting, keys) == is_pasting_after(was_pasting, inputs)
        and if are_rightly_named(inputs, was_pasting) { are_rightly_named(keys, was_pasting) }
    }
}

pub proof fn splits_next(keys: [Input], inputs: [Input], parts: [Input], next: Input) {
  require is_split_of(keys, inputs)
  require parts == [next]
    or (may_be_several_keys(next)
      and are_keys_of(parts, next.bytes)
      and bytes_of(parts) == next.bytes)
  claim is_split_of(keys + parts, inputs + [next])
}

// Whether each of the bytes is a key by itself, since no sequence or paste has begun.
pub spec fn Decoder.are_plain_keys(self, bytes: [u8]) -> Bool {
  @held.is_empty() and not @is_pasting and not bytes.has(escape)
}

// The marker that begins a paste, or ends the one that's going on.
pub spec fn Decoder.next_marker(self) -> [u8] {
  if @is_pasting { paste_end.bytes } else { paste_start.bytes }
}

pub spec fn are_keys_of(inputs: [Input], bytes: [u8]) -> Bool {
  inputs.size == bytes.size and every at in 0..bytes.size {
    inputs[at].bytes == [bytes[at]] and inputs[at].kind == kind_of([bytes[at]])
  }
}

// Takes the next bytes, and returns the inputs that they complete.
pub fn Decoder.push_all(edit self, bytes: [u8]) -> List<Input> {
  claim is_decoded(old self, bytes, result, self)
  claim if (old self).are_plain_keys(bytes) { are_keys_of(result, bytes) }
  claim if bytes == (old self).next_marker() { @is_pasting != old @is_pasting }

  var inputs = List<Input>()
  for at, byte in bytes {
    invariant is_decoded(old self, bytes[..at], inputs, self)
    invariant if bytes == (old self).next_marker() {
      (@is_pasting != old @is_pasting) == (at == bytes.size)
        and (if at == 1 { @held.last() == escape })
        and (if 1 < at < bytes.size { @held == bytes[..at] })
    }

    // Most bytes are in no sequence, and a long paste would be slow if each had a list made for it.
    if @held.is_empty() and byte != escape {
      inputs.push(single_byte(byte, @is_pasting))
    } else {
      inputs.append(@push(byte))
    }
  }

  inputs
}

// Takes the next byte, and returns the inputs that it completes.
pub fn Decoder.push(edit self, byte: u8) -> List<Input> {
  // No byte is lost, doubled or moved past another.
  claim bytes_of(result) + @held == old @held + [byte]

  // Nothing in a paste is taken for a key, and only the terminal's own marker ends it.
  claim if old @is_pasting {
    every each in result { each.kind is :pasted | :paste_end }
  }

  claim if old @is_pasting { @is_pasting == (old @held + [byte] != paste_end.bytes) }
  claim is_decoded(old self, [byte], result, self)
  claim if (old self).are_plain_keys([byte]) { are_keys_of(result, [byte]) }

  // The start of a marker is held until it's whole, and then it takes effect, whatever came before.
  claim if byte == escape { @held.last() == escape and @is_pasting == old @is_pasting }

  spec marker = (old self).next_marker()
  spec so_far = if byte == escape and old @is_pasting {
    [byte]
  } else if (old @held).last() == escape {
    [escape, byte]
  } else {
    old @held + [byte]
  }

  claim if so_far == marker {
    @is_pasting != old @is_pasting
  } else if so_far.is_prefix_of(marker) {
    @held == so_far and @is_pasting == old @is_pasting
  }

  var inputs = if byte == '\\' { [] } else { @end_cut_off_string() }
  fit = if @held.is_empty() {
    Fit.breaks
  } else if @is_pasting {
    fit_in_paste(@held, byte)
  } else {
    fit_in_sequence(@held, byte)
  }

  match fit {
    :continues => @held.push(byte)
    :ends => {
      @held.push(byte)
      kind = if @is_pasting { input.Kind.paste_end } else { kind_of(@held) }
      @is_pasting = kind is :paste_start
      inputs.push(Input { kind, bytes: @held.take() })
    }
    :breaks => {
      inputs.append(@flush())
      if byte == escape { @held = [byte] } else { inputs.push(single_byte(byte, @is_pasting)) }
    }
  }

  inputs
}

fn single_byte(byte: u8, is_pasted: Bool) -> Input {
  Input { kind: if is_pasted { :pasted } else { kind_of([byte]) }, bytes: [byte] }
}

// An Escape in a string is either half of its end, ESC \, or the start of the next input. Once it's
// known not to be the first, this returns the string, and holds just the Escape.
fn Decoder.end_cut_off_string(edit self) -> List<Input> {
  claim is_decoded(old self, [], result, self) and @is_pasting == old @is_pasting
  claim every each in result { each.kind is :other_key }
  claim if (old @held).last() == escape and not @is_pasting {
    @held == [escape]
  } else {
    @held == old @held
  }

  if @is_pasting or @held.size < 2 or @held.last() != escape { return [] }
  var string = replace(edit @held, [escape])
  _ = string.pop()
  [Input { kind: :other_key, bytes: string }]
}

// Returns how long to wait for more bytes before calling `flush`, or none to wait for ever.
pub fn Decoder.patience(self) -> Duration? {
  if @is_pasting or @held.is_empty() { return none }

  // Escape and Alt with a key are whole already, and somebody is waiting for them.
  if @held is [_] | [_, 'O' | ']' | 'P' | '_'] { 50ms } else { 1s }
}

// Gives up on the rest of a sequence, and returns what there is of it.
pub fn Decoder.flush(edit self) -> List<Input> {
  claim bytes_of(result) == old @held and @held.is_empty()
  claim is_decoded(old self, [], result, self)

  if @held.is_empty() { return [] }
  string = @end_cut_off_string()
  kind: input.Kind = if @is_pasting {
    :pasted
  } else if @held.size == 1 {
    :escape
  } else if @held.size == 2 {
    :alt
  } else {
    :other_key
  }

  string + [Input { kind, bytes: @held.take() }]
}

// Whether this may be Escape and then a key for each byte, since it's no whole sequence.
pub fn may_be_several_keys(input: Input) -> Bool {
  input.kind is :alt | :other_key and match input.bytes {
    [_, _] => true
    [_, _, .., last] => fit_in_sequence(input.bytes[..input.bytes.size - 1], last) is not :ends
    else => false
  }
}

pub fn each_as_key(bytes: [u8]) -> List<Input> {
  claim are_keys_of(result, bytes) and bytes_of(result) == bytes

  var keys = List<Input>()
  for byte in bytes { keys.push(single_byte(byte, false)) }
  keys
}

fn fit_in_paste(held: [u8], byte: u8) -> Fit {
  if paste_end.get(held.size) != byte or not paste_end.bytes.starts_with(held) { return :breaks }
  if held.size + 1 == paste_end.size { :ends } else { :continues }
}

fn fit_in_sequence(held: [u8], byte: u8) -> Fit {
  match held {
    [_] => match byte {
      '[' | 'O' | ']' | 'P' | '_' => :continues
      0x1b => :breaks
      else => :ends
    }

    // An old-style mouse event has three more bytes, which may be any but Escape.
    [_, '['] if byte is 'M' | '[' => :continues
    [_, '[', 'M', ..] if byte == escape => :breaks
    [_, '[', 'M', ..] => if held.size < 5 { :continues } else { :ends }

    // rxvt ends some shifted keys with a dollar sign.
    [_, '[', _] | [_, '[', _, '0'..='9'] if byte == '$' => :ends
    [_, '[' | 'O', ..] => match byte {
      0x20..=0x3f => :continues
      0x40..=0x7e => :ends
      else => :breaks
    }

    else => fit_in_string(held, byte)
  }
}

// A string is a terminal's longer answer, such as its name or its background color.
fn fit_in_string(held: [u8], byte: u8) -> Fit {
  // Only an answer's first byte tells it from Alt-P, say, and a key after that.
  if held.size == 2 {
    return if byte is '0'..='9' | '>' | '!' | 'G' | 'L' | 'l' { :continues } else { :breaks }
  }

  match byte {
    '\\' if held.last() == escape => :ends
    0x07 => :ends
    0x1b => :continues
    0x00..=0x1f => :breaks
    else => :continues
  }
}
