// How a table is judged, as the player fills it in.
import test_tabs { css, open_tab }
import ./fixtures { echo, first_answer }
import ./player { SilentSpeaker, fill, put, shown, square, status }
import ./speaker { Speaker }

with test_tabs, Speaker = SilentSpeaker {}

test "a leap is named and marked until it's mended" {
  tab = open_tab("/")
  put(tab, 2, 4, 2)
  expect status(tab).starts_with("Chime 2 moves more than one place between rows 1 and 2.")
  expect tab.attribute(square(1, 2), "aria-invalid") == "true"
  expect tab.count(css(".strand.leap")) == 1
  put(tab, 2, 1, 2)
  expect tab.count(css(".strand.leap")) == 0 and tab.count(css("[aria-invalid=true]")) == 0
}

test "a repeated tune marks both of its rows" {
  tab = open_tab("/")
  fill(tab, "12345 21345 ..... ..... ..... 21345 12345")
  expect status(tab) == "Row 6 repeats the tune of row 2."
  expect tab.texts(css("[aria-invalid=true]")).join("") == "2134521345"
}

test "a full table of 13 rows that's wrong only by its repeats shows them, and opens no door" {
  tab = open_tab("/?door=belfry-2")
  decoy = "12345 21435 24135 42315 24351 23415 24315 42315 24135 21435 21453 21435 12345"
  fill(tab, decoy)
  expect shown(tab) == decoy
  expect status(tab) == "Row 8 repeats the tune of row 4. There's more to mend, too."
  expect tab.texts(css(".tune:has([aria-invalid=true]) .row-number"))
    == ["2", "3", "4", "8", "9", "10", "12"]
  expect tab.count(css(".porch.open")) == 0 and tab.count(css(".house.solved")) == 0
}

test "the right table is accepted, and then stays as it is" {
  tab = open_tab("/")
  fill(tab, first_answer)
  expect status(tab) == "The bell is home again, and no tune came twice on the way."
  expect tab.count(css(".strand")) == 30
  put(tab, 2, 1, 4)
  expect shown(tab) == first_answer
}

test "no run of clicks, keys and reloads breaks the page" {
  set_time_limit(480s)
  open_tab("/?door={each("larkspur-3", "echo-2")}").run_random_steps(150)
}
