// How text is drawn. Each attribute is kept in the editor's own words, so that it can be set again
// exactly, whatever the terminal makes of it.
import ./lexer { leading_number }

type Attribute =
  | bold
  | dim
  | italic
  | underline
  | blink
  | reverse
  | conceal
  | strike
  | overline
  | font
  | color
  | background
  | underline_color

// `codes` has the parameters that set each attribute, or none of them if it's off. `link` is the
// command that began a hyperlink.
pub type Pen { codes: [List<u8>; 13], link: List<u8> = [] }

const no_link: Str = "8;;"

pub fn Pen.plain() -> Pen { Pen { codes: [List<u8>(); 13] } }

// Applies the parameters of ESC [ … m.
pub fn Pen.set_attributes(edit self, parameters: [u8]) {
  fields = parameters.split(';').list()
  var at = 0
  while at < fields.size {
    code = leading_number(fields[at])
    var count = 1

    // A color is either one field with colons in it, or several.
    if code is 38 | 48 | 58 and not fields[at].has(':') {
      count = if fields.get(at + 1) is some(space) and leading_number(space) == 2 { 5 } else { 3 }
      if count > fields.size - at { return }
    }

    if attribute_set_by(code) is some(attribute) {
      @codes[Int(attribute)] = fields[at..at + count].join(";")
    }

    for attribute in Attribute.all {
      if clears(code, attribute) { @codes[Int(attribute)].clear() }
    }

    at += count
  }
}

table attribute_set_by(code: u16) -> Attribute? {
  1                    => :bold
  2                    => :dim
  3                    => :italic
  4 or 21              => :underline
  5 or 6               => :blink
  7                    => :reverse
  8                    => :conceal
  9                    => :strike
  53                   => :overline
  11..=20              => :font
  30..=38 or 90..=97   => :color
  40..=48 or 100..=107 => :background
  58                   => :underline_color
  else                 => none
}

table clears(code: u16, attribute: Attribute) -> Bool {
  0  | _                => true
  22 | :bold or :dim    => true
  23 | :italic          => true
  24 | :underline       => true
  25 | :blink           => true
  27 | :reverse         => true
  28 | :conceal         => true
  29 | :strike          => true
  55 | :overline        => true
  10 | :font            => true
  39 | :color           => true
  49 | :background      => true
  59 | :underline_color => true
  _  | _                => false
}

// Applies the text of ESC ] …, if it begins or ends a hyperlink.
pub fn Pen.set_link(edit self, command: [u8]) {
  (_, some(address)) = (command.strip_prefix("8;") else return).cut(';') else return
  @link = if address.is_empty() { [] } else { command }
}

// Returns what a cell is left with when this pen erases it. The text color doesn't show there, but
// a preview takes it, so as to stand out from the background.
pub fn Pen.as_eraser(self) -> Pen { @only([:color, :background]) }

// Returns a pen whose spaces look like the cells that this one erases.
pub fn Pen.background(self) -> Pen { @only([:background]) }

// Returns a pen that underlines, in this one's colors.
pub fn Pen.underlined(self) -> Pen {
  var pen = @only([:color, :background, :reverse])
  pen.set_attributes("4")
  pen
}

pub fn Pen.with_reverse(take self, is_on: Bool) -> Pen {
  @set_attributes(if is_on { "7" } else { "27" })
  self
}

fn Pen.only(self, attributes: [Attribute]) -> Pen {
  var pen = Pen.plain()
  for attribute in attributes { pen.codes[Int(attribute)] = @codes[Int(attribute)] }
  pen
}

// Returns the bytes that change a terminal's pen from this one to `next`.
pub fn Pen.change_to(self, next: Pen) -> List<u8> {
  var bytes = List<u8>()
  if @codes != next.codes {
    // Each attribute has its own sequence, since a terminal ignores one that's too long.
    bytes.extend("\u{1b}[0m")
    for code in next.codes {
      if not code.is_empty() { bytes.append(concat(["\u{1b}[", code, "m"])) }
    }
  }

  if @link != next.link {
    bytes.append(concat([
      "\u{1b}]",
      if next.link.is_empty() { no_link.bytes } else { next.link },
      "\u{1b}\\",
    ]))
  }

  bytes
}
