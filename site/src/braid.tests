// The threads that are drawn behind the table.
import test_tabs { css, open_tab }
import ./fixtures { first_answer }
import ./player { SilentSpeaker, fill }
import ./speaker { Speaker }

with test_tabs, Speaker = SilentSpeaker {}

test "the braid joins the chimes that are in neighboring rows" {
  tab = open_tab("/")
  expect tab.count(css(".strand")) == 6
  expect tab.count(css(".strand.chime-1")) == 3
  expect tab.attribute(css(".strand.chime-4 .thread"), "d") == "M350 550C350 600 350 600 350 650"
  expect tab.count(css(`.strand.chime-5 .thread[d="M450 150C450 200 350 200 350 250"]`)) == 1
}

test "a finished braid follows each chime through every row" {
  tab = open_tab("/")
  fill(tab, first_answer)
  expect tab.count(css(".strand")) == 30

  // These are the places of each chime down the table, counted from 0.
  paths = ["0101010", "1010101", "2344322", "3222233", "4433444"]
  for at, path in paths {
    for row in 0..6 {
      (from, to) = (Int(path[row] - '0') * 100 + 50, Int(path[row + 1] - '0') * 100 + 50)
      ends = "[d^='M{from} {row * 100 + 50}C'][d$=' {to} {row * 100 + 150}']"
      expect tab.count(css(".chime-{at + 1} .thread{ends}")) == 1
    }
  }
}
