fn tokens(output: [u8]) -> List<Token> {
  var lexer = Lexer()
  output.filter_map(byte => lexer.push(byte))
}

fn sequence(marker: u8?, parameters: Str, intermediate: u8?, final: u8) -> Token {
  :sequence(Sequence { marker, parameters: copy parameters.bytes, intermediate, final })
}

expect tokens("aé한😀\r") == [:print('a'), :print('é'), :print('한'), :print('😀'), :control(13)]
expect tokens([0xed, 0x95, 'a', 0xff, 0x80, 0xed, 0xa0, 0x80]) == [:print('a')]
expect tokens("\u{1b}7\u{1b}(0") == [:escape(none, '7'), :escape('(', '0')]

expect tokens("\u{1b}[?1;2h\u{1b}[2 q")
  == [sequence('?', "1;2", none, 'h'), sequence(none, "2", ' ', 'q')]

expect tokens("\u{1b}[1\r2C") == [:control(13), sequence(none, "12", none, 'C')]
expect tokens("\u{1b}[1\u{18}C") == [:print('C')]
expect tokens("\u{1b}]0;제목\u{7}a") == [:command(copy "0;제목".bytes), :print('a')]
expect tokens("\u{1b}]8;;\u{1b}\\") == [:command(copy "8;;".bytes), :escape(none, '\\')]
expect tokens("\u{1b}Pzz\u{7}z\u{1b}\\a") == [:escape(none, '\\'), :print('a')]

test "a character is printed just if its bytes are UTF-8" {
  for first in u8(0xc0)..=0xff {
    for second in u8(0x80)..=0xbf {
      size = if first < 0xe0 { 2 } else if first < 0xf0 { 3 } else { 4 }
      bytes = [first, second, 0x9b, 0x9b][..size]
      expect tokens(bytes) == (bytes.utf8() else "").char_list().map(char => Token.print(char))
    }
  }
}

test "an overlong sequence is ignored" {
  expect tokens("\u{1b}[{"1".repeat(5000)}Ca") == [:print('a')]
  expect tokens("\u{1b}]52;c;{"A".repeat(5000)}\u{7}a") == [:print('a')]
}

test "there's no gap inside a token" {
  output = each(
    "한",
    "\u{1b}[1;31m",
    "\u{1b}(B",
    "\u{1b}]0;a\u{7}",
    "\u{1b}]0;a\u{1b}\\",
    "\u{1b}Pq\u{1b}\\",
  )
  var lexer = Lexer()
  for at, byte in output.bytes {
    _ = lexer.push(byte)
    expect lexer.is_between_tokens() == (at == output.size - 1)
  }
}

test "a sequence's missing number is 0, and one that's too large is 65535" {
  [:sequence(parsed)] = tokens("\u{1b}[5;;4:3;99999999999999999999m") else panic("it's a sequence")
  expect parsed.numbers() == [5, 0, 4, 65535]
}
