import test_tabs { css, open_tab, wait }
import ./fixtures { first_answer }
import ./player { SilentSpeaker, fill, square }

with test_tabs, Speaker = SilentSpeaker {}

fn heard() -> Text {
  Speaker.strike.calls.map(call => "{call.args.chime}").join("")
}

test "a row's bell plays its chimes in order, with a knock for each gap" {
  tab = open_tab("/")
  tab.click("Ring row 6")
  expect heard() == "" and Speaker.knock.calls.size == 1
  wait(300ms)
  expect heard() == "1" and tab.attribute(css(".sounding"), "id") == "square-5-1"
  wait(5s)
  expect heard() == "14" and Speaker.knock.calls.size == 3
  expect tab.count(css(".sounding")) == 0
}

test "a second bell cuts the first one short" {
  tab = open_tab("/")
  tab.click("Ring row 1")
  wait(300ms)
  tab.click(square(3, 1))
  tab.press("r")
  wait(5s)
  expect heard() == "1215"
}

test "Ring all plays every row, and Stop ends it" {
  tab = open_tab("/")
  tab.click("Ring all")
  wait(20s)
  expect heard() == "12345" + "15" + "15" + "3" + "2" + "14" + "12345"
  tab.click("Ring all")
  tab.click("Stop")
  wait(20s)
  expect Speaker.strike.calls.size == 19 and tab.count(css(".sounding")) == 0
}

test "each chime sounds as it's placed, and a solved table rings through" {
  tab = open_tab("/")
  fill(tab, first_answer)
  placed = "243" + "243" + "2145" + "1435" + "235"
  expect heard() == placed
  wait(20s)
  expect heard() == placed + first_answer.replace(" ", "")
}

test "placing can be made silent, for good, and the bells still ring" {
  tab = open_tab("/")
  tab.click("Place chimes silently")
  tab.reload()
  fill(tab, first_answer)
  wait(20s)
  expect heard() == ""
  tab.click("Ring row 2")
  wait(5s)
  expect heard() == "21435"
}

test "the doorbell gives each visitor the next tune, and then comes round again" {
  tab = open_tab("/")
  for _ in 0..8 {
    tab.click("Ring the doorbell")
    wait(2s)
  }

  expect heard() == "12345" + "15" + "15" + "3" + "2" + "14" + "12345" + "15"
}

test "at the next door the doorbell starts again, but the pencil stays on until a reload" {
  tab = open_tab("/")
  for _ in 0..2 {
    tab.click("Ring the doorbell")
    wait(2s)
  }

  expect heard() == "12345" + "15"
  for label in ["Pencil", "2 Larkspur Lane", "Ring the doorbell"] { tab.click(label) }
  expect tab.texts(css(".ringing .row-number")) == ["1"]
  wait(2s)
  expect heard() == "12345" + "15" + "12345"
  tab.press("1")
  expect tab.name_of(square(2, 2)) == "Row 2, second: maybe 1"
  expect tab.attribute("Pencil", "aria-pressed") == "true"
  tab.reload()
  expect tab.name_of(square(2, 2)) == "Row 2, second: maybe 1"
  expect tab.attribute("Pencil", "aria-pressed") == "false"
}

test "the row that's ringing is marked, and the pane of its chime glows" {
  tab = open_tab("/")
  expect tab.count(css(".pane.lit")) == 0
  tab.click("Ring row 5")
  wait(300ms)
  expect tab.texts(css(".ringing .row-number")) == ["5"]
  expect tab.count(css(".pane.lit")) == 1 and tab.count(css(".pane.lit.chime-2")) == 1
}
