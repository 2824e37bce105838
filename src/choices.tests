fn Choices.listed(self, reading: Char) -> Text {
  @for_reading(reading).map(choice => choice.text).join(" ")
}

test "the marks are built in" {
  expect built_in.listed('ㄱ') == "… ― · ‥ ～ ！ ？ 、 。"
  expect built_in.listed('ㄴ') == "“ ” ‘ ’ 「 」 『 』 \u{ff02} 〈 〉 《 》 【 】 〔 〕"
  expect built_in.listed('ㅁ') == "※ ★ ☆ ○ ● ◆ ■ ♡ ♪"
  expect built_in.listed(each('ㄲ', 'ㅏ', '검')) == ""
}

test "a file's choices come after the built-in marks, in the file's order" {
  choices = parse("검:檢:\nㄱ:……:\n기:氣:\n검:劍:\n검:檢:")
  expect choices.listed('검') == "檢 劍 檢"
  expect choices.listed('ㄱ') == "{built_in.listed('ㄱ')} ……"
}

test "blank lines, comments and longer readings are skipped" {
  choices = parse("\u{feff}#\tHanja\r\n\r\n \r\n#:a:\r\n검기:劍氣:\r\n검:劍:칼 검: a sword\r\n")
  expect choices.for_reading('검') == [Choice { text: "劍", meaning: "칼 검: a sword" }]
  expect choices.listed('#') == ""
}

expect parse(each("검", "검:劍", "검기:劍氣")) fails InvalidChoices { problem: :bad_line, .. }
expect parse(":劍:") fails InvalidChoices { problem: :no_reading, .. }
expect parse("검::칼 검") fails InvalidChoices { problem: :no_text, .. }
expect parse("# Hanja\n\n검:劍\n기:氣:") fails InvalidChoices { line_number: 3, .. }

test "a control character is refused, wherever it is" {
  control = each('\u{0}', '\t', '\r', '\u{1b}', '\u{7f}', '\u{9b}')
  line = each("검{control}:劍:", "검:劍{control}:", "검:劍:칼{control}검")
  expect parse(line) fails InvalidChoices { line_number: 1, problem: :control_character }
}
