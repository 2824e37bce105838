// Returns the line, with a bracket wherever reverse video begins or ends.
fn Page.reads(
  self,
  columns: Place = 80,
  mark_width: MarkWidth = :narrow,
  pen: Pen = Pen.plain(),
) -> Text {
  var text = ""
  for cell in @line(columns, pen, mark_width) {
    :character(character) = cell.content else continue
    shown = "{character.char}{character.accents}"
    text.add(if Pen.plain().change_to(cell.pen).contains("[7m") { "[{shown}]" } else { shown })
  }

  text.replace("][", "")
}

fn swords(current: Size) -> Page {
  Page { texts: ["劍", "檢", "儉"], current, meaning: "칼 검", number: 2, count: 2 }
}

fn only(text: Str) -> Page {
  Page { texts: [text], current: 0, meaning: "", number: 1, count: 1 }
}

expect swords(1).reads() == "1劍 [2檢] 3儉 2/2 칼 검"
expect only("氣").reads() == "[1氣]"

test "a narrow window drops the meaning, then the page, and then other entries" {
  expect swords(1).reads(21) == "1劍 [2檢] 3儉 2/2 칼 검"
  expect swords(1).reads(each(15..=20)) == "1劍 [2檢] 3儉 2/2"
  expect swords(1).reads(each(11..=14)) == "1劍 [2檢] 3儉"
  expect swords(1).reads(each(7..=10)) == "1劍 [2檢]"
  expect swords(2).reads(each(7..=10)) == "2檢 [3儉]"
  expect swords(1).reads(each(3..=6)) == "[2檢]"
  expect swords(1).reads(each(1..=2)) == "[2]"
}

test "a wide mark takes two cells of the list" {
  expect only("………").reads(4) == "[1………]"
  expect only("………").reads(4, :wide) == "[1…]"
}

test "an accent takes no cell of the list, and what's invisible is left out" {
  expect only("e\u{301}").reads(2) == "[1e\u{301}]"
  expect only("👩\u{200d}💻❤\u{fe0f}\u{202e}").reads() == "[1👩💻❤]"
}

test "only the current entry is in reverse video, even over reversed text" {
  expect swords(0).reads(7, pen: Pen.plain().with_reverse(true)) == "[1劍] 2檢"
}
