// What page tests do and read, as a player would.
import test_tabs { BrowserTab, css }

// The table as it shows, such as "12345 .1..5", where a dot is a gap.
pub fn shown(tab: BrowserTab) -> Text {
  squares = tab.texts(css(".square")).map(text => if text.is_empty() { "." } else { copy text })
  squares.chunks(5).map(row => row.join("")).join(" ")
}
