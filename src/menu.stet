// The open list of choices, and what each key means to it.
import ./choices { Choice }
import ./hangul { Syllable }
import ./input { Kind }
import ./page { Page }

const page_size = 9

// `rest` is what's left of the syllable, if the choice stands for its last consonant alone.
pub data Entry { rest: Syllable?, choice: Choice }

pub type Menu { pub readonly entries: List<Entry>, pub readonly current: Size }
  where current < entries.size

pub type Move = next | previous | next_page

pub type Action = pick_current | pick_numbered(Int) | move(Move) | close

// Returns none if there's nothing to list.
pub fn Menu.open(take entries: List<Entry>) -> Menu? {
  if entries.is_empty() { none } else { Menu { entries, current: 0 } }
}

// Returns what a key does to an open list, if it's one of the list's keys.
pub fn action_for(kind: Kind) -> Action? {
  match kind {
    :control('\r') | :keypad('\r') => :pick_current
    :character(key) | :keypad(key) => :pick_numbered(try key.to_digit(10))
    :arrow(:right | :down) => :move(:next)
    :arrow(:left | :up) => :move(:previous)
    :space => :move(:next_page)
    :escape | :backspace => :close
    else => none
  }
}

// Each move goes round the ends.
pub spec fn Menu.is_after(self, before: Menu, move: Move) -> Bool {
  @entries == before.entries
    and @current == match move {
      :next => (before.current + 1) % @entries.size
      :previous => (before.current + @entries.size - 1) % @entries.size
      :next_page => (before.current / 9 + 1) % @entries.size.ceil_div(9) * 9
    }
}

pub fn Menu.move(edit self, move: Move) {
  claim @is_after(old self, move)

  target = match move {
    :next => @current + 1
    :previous => if @current == 0 { @entries.size - 1 } else { @current - 1 }
    :next_page => @page_start() + page_size
  }

  @current = if target < @entries.size { target } else { 0 }
}

// Returns the entry that an action picks, if it picks one.
pub fn Menu.picked_by(self, action: Action) -> Entry? {
  claim result == match action {
    :pick_current => @entries.get(@current)
    :pick_numbered(digit) if 1 <= digit <= 9 => @entries.get(@current / 9 * 9 + digit - 1)
    else => none
  }

  match action {
    :pick_current => @entries[@current]
    :pick_numbered(digit) if digit > 0 => @page_entries().get(digit - 1)
    else => none
  }
}

pub fn Menu.page(self) -> Page {
  // Each digit is shown with the choice that it picks, and Enter picks the one that stands out.
  claim every at in 0..9 {
    result.texts.get(at) == @picked_by(:pick_numbered(at + 1))?.choice.text
  }

  claim result.texts.size <= 9
  claim @picked_by(:pick_numbered(result.current + 1)) == @picked_by(:pick_current)

  Page {
    texts: @page_entries().map(entry => entry.choice.text),
    current: @current % page_size,
    meaning: @entries[@current].choice.meaning,
    number: @current / page_size + 1,
    count: @entries.size.ceil_div(page_size),
  }
}

fn Menu.page_start(self) -> Size { @current - @current % page_size }

fn Menu.page_entries(self) -> [Entry] { @entries[@page_start()..].first_items(page_size) }
