// The marks and Hanja that can be picked in place of a letter or a syllable.

pub data Choice { text: Text, meaning: Text = "" }

pub type Choices { by_reading: Map<Char, List<Choice>> }

pub table Problem   | message: LogLine {
  bad_line          | "expected `reading:text:meaning`"
  no_reading        | "the reading is empty"
  no_text           | "the text is empty"
  control_character | "there's a control character"
}

pub data InvalidChoices { line_number: Int, problem: Problem }

pub const built_in = Choices {
  by_reading: Map.of_pairs([
    ('ㄱ', each_mark("…―·‥～！？、。")),
    ('ㄴ', each_mark("“”‘’「」『』\u{ff02}〈〉《》【】〔〕")),
    ('ㅁ', each_mark("※★☆○●◆■♡♪")),
  ]),
}

fn each_mark(marks: Str) -> List<Choice> {
  marks.char_list().map(mark => Choice { text: "{mark}" })
}

pub fn Choices.for_reading(self, reading: Char) -> [Choice] {
  found = @by_reading.get(reading) else return []
  found
}

// Returns the built-in choices, and after them those of a file.
pub fn parse(text: Str) -> Choices {
  var choices = built_in
  for index, line in text.lines() {
    if line.is_blank() or line.trim_start().starts_with("#") { continue }
    choices.add_line(line) catch problem { fail InvalidChoices { line_number: index + 1, problem } }
  }

  choices
}

fn Choices.add_line(edit self, line: Str) {
  // The editor would take one for a command, and so would the terminal.
  if line.chars.any(char => char is '\u{0}'..='\u{1f}' | '\u{7f}'..='\u{9f}') {
    fail Problem.control_character
  }

  (reading, some(rest)) = line.cut(':') else fail Problem.bad_line
  (text, some(meaning)) = rest.cut(':') else fail Problem.bad_line
  if reading.is_empty() { fail Problem.no_reading }
  if text.is_empty() { fail Problem.no_text }
  if reading.char_list() is [char] {
    @by_reading.get_or_insert(char, []).push(Choice { text, meaning })
  }
}
