// What page tests do and read, as a player would.
import test_tabs { BrowserTab, css, open_tab, role }
import ./rules/clue { Clue }
import ./rules/design { Design }
import ./rules/invitation { Invitation, Name }
import ./rules/samples { lines }
import ./rules/tune { Chime }
import ./speaker { Speaker }

// The table as it shows, such as "12345 .1..5", where a dot is a gap.
pub fn shown(tab: BrowserTab) -> Text {
  squares = tab.texts(css(".square")).map(text => if text.is_empty() { "." } else { copy text })
  squares.chunks(5).map(row => row.join("")).join(" ")
}

// Rows and places count from 1 here, as they do on the page.
pub fn square(row: Int, place: Int) -> Text { css("#square-{row - 1}-{place - 1}") }

pub fn table_row(row: Int) -> Text { css("#row-{row - 1}") }

// The row and place of the picked spot.
pub fn picked(tab: BrowserTab) -> (Int, Int) {
  id = tab.attribute(css(".square[aria-selected=true]"), "id") else panic("it has no id")
  [row, place] = id.split('-').list().filter_map(part => part.to_int()) else panic("isn't a spot")
  (row + 1, place + 1)
}

pub fn status(tab: BrowserTab) -> Text { tab.texts(css(".standing")).join("") }

pub fn put(tab: BrowserTab, row: Int, place: Int, chime: Int) {
  tab.click(square(row, place))
  tab.click("Chime {chime}")
}

// Puts in each chime of a table, written as `shown` writes it, that isn't there yet.
pub fn fill(tab: BrowserTab, table: Str) {
  before = shown(tab)
  for at, digit in table.bytes {
    if digit.is_digit() and digit != before[at] {
      put(tab, at / 6 + 1, at % 6 + 1, Int(digit - '0'))
    }
  }
}

// A well-formed link, whether or not its door is ready.
pub fn link_for(givens: Str, clues: [Clue], name: Name = "") -> Text {
  "/?friend={Invitation { design: Design(lines(givens), clues), name }.code()}"
}

pub fn follow_every_hint(tab: BrowserTab) {
  while tab.is_enabled("Hint") {
    for label in ["Hint", "Show me", "Fill it in"] { tab.click(label) }
  }
}

pub fn choose_rows(tab: BrowserTab, rows: Int) {
  tab.click("Rows")
  tab.click(role(:option, "{rows} rows"))
}

// Opens an empty draft, and fills it in.
pub fn compose(table: Str) -> BrowserTab {
  tab = open_tab("/?door=draft")
  choose_rows(tab, (table.size + 1) / 6)
  fill(tab, table)
  tab
}

// The chimes that a setter has chosen to show, written as `shown` writes a table.
pub fn chosen(tab: BrowserTab) -> Text {
  var table = shown(tab).into_bytes()
  for at, edit digit in table {
    if digit != ' ' and not tab.name_of(square(at / 6 + 1, at % 6 + 1)).ends_with(", shown") {
      digit = '.'
    }
  }

  table.utf8_lossy()
}

// Presses each chime that isn't shown or hidden as it is in this table.
pub fn choose(tab: BrowserTab, table: Str) {
  before = chosen(tab)
  for at, digit in table.bytes {
    if (digit == '.') != (before[at] == '.') { tab.click(square(at / 6 + 1, at % 6 + 1)) }
  }
}

pub fn set_door(answer: Str, givens: Str) -> BrowserTab {
  tab = compose(answer)
  tab.click("Choose the clues")
  choose(tab, givens)
  tab
}

pub fn add_clue(tab: BrowserTab, kind: Str, sentence: Str) {
  tab.click(kind)
  tab.click(role(:menuitem, sentence))
}

pub fn verdict(tab: BrowserTab) -> Text { tab.texts(css(".verdict")).join("") }

// Has the tab miss a save, as one does that's frozen, or in the back/forward cache. Another browser
// opens the tab's address and plays there, and its save under this key is then slipped into the
// tab's storage unheard. Returns the other browser's tab.
pub fn miss_save(tab: BrowserTab, key: Str, play: fn(BrowserTab)) -> ignorable BrowserTab {
  elsewhere = open_tab(tab.address(), browser: "elsewhere")
  play(elsewhere)
  tab.store(:local, key, elsewhere.stored(:local, key), is_heard: false)
  elsewhere
}

// All that the browser has saved.
pub fn saves(tab: BrowserTab) -> List<(Text, Text?)> {
  tab.stored_keys(:local).sorted().map(key => (key, tab.stored(:local, key)))
}

pub data SilentSpeaker {}

pub SilentSpeaker is Speaker {
  fn strike(self, _chime: Chime) {}
  fn knock(self) {}
}
