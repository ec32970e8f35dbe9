// Composing the draft's table.
import test_tabs { css, open_tab, wait }
import ./fixtures { first_givens }
import ./player {
  SilentSpeaker, choose_rows, compose, fill, link_for, miss_save, put, shown, square, status,
}
import ./rules/plain { complaints_about }
import ./speaker { Speaker }

with test_tabs, Speaker = SilentSpeaker {}

const empty = "12345 ..... ..... ..... ..... ..... 12345"
const no_table = "No table fits these chimes."

test "every door leads to an empty draft of seven rows, which has no hints" {
  tab = open_tab(each("/?door=belfry-2", link_for(first_givens, [:apart(2, 5)]), "/?friend=x"))
  tab.click("Set a door")
  expect shown(tab) == empty and not tab.is_visible("Hint")
  put(tab, 1, 1, 2)
  put(tab, 7, 1, 2)
  tab.press("h")
  expect shown(tab) == empty and tab.count(css(".hint")) == 0
}

test "Bring it home and the choice of rows are each one step of Undo" {
  (gapped, full) = ("12345 21345 ..... 12435 12345", "12345 21345 21435 12435 12345")
  tab = compose(gapped)
  expect tab.is_disabled("Choose the clues")
  tab.click("Bring it home")
  expect shown(tab) == full and not tab.is_visible("The door opens")
  expect tab.is_focused("Choose the clues")
  tab.click("Undo")
  expect shown(tab) == gapped
  tab.click("Redo")
  expect shown(tab) == full

  choose_rows(tab, 7)
  longer = "12345 21345 21435 12435 ..... ..... 12345"
  expect shown(tab) == longer and tab.count(css("[aria-invalid=true]")) == 0
  tab.click("Bring it home")
  expect status(tab) == no_table and shown(tab) == longer
  tab.click("Undo")
  expect shown(tab) == full and status(tab) == "The table is full, and keeps the rules."
}

test "Bring it home fills thirteen rows around 54321, and sees a dead end far below the gaps" {
  tab = compose("12345 ..... ..... ..... ..... ..... 54321 ..... ..... ..... ..... ..... 12345")
  tab.click("Bring it home")
  rows = shown(tab).split(' ').list().map(row => copy row)
  expect rows[6] == "54321" and not shown(tab).has('.') and complaints_about(rows, []) == []
  tab.click("Undo")
  for place in 1..=5 {
    tab.click(square(7, place))
    tab.click("Erase")
  }

  dead_end = "12345 ..... ..... ..... ..... ..... ..... ..... ..... 21345 12... 12354 12345"
  fill(tab, dead_end)
  expect tab.count(css("[aria-invalid=true]")) == 0
  tab.click("Bring it home")
  expect status(tab) == no_table and shown(tab) == dead_end
}

test "a row that's removed takes its chimes, its notes and the selection along" {
  tab = compose("12345 21345 ..... ....5 3.... ..... 12345")
  expect status(tab) == "18 chimes to place."
  tab.click("Pencil")
  put(tab, 6, 2, 4)
  tab.click("Pencil")
  choose_rows(tab, 5)
  tab.press("2")
  expect shown(tab) == "12345 21345 ..... ....5 12345" and tab.is_focused(square(5, 2))
  choose_rows(tab, 8)
  expect shown(tab) == "12345 21345 ..... ....5 ..... ..... ..... 12345"
  for _ in 0..2 { tab.press("ctrl+z") }
  expect tab.name_of(square(5, 1)) == "Row 5, first: chime 3"
  expect tab.name_of(square(6, 2)) == "Row 6, second: maybe 4"
}

test "a broken rule is marked, and a full table can still be changed" {
  tab = compose("12345 21345 21435 12435 12345")
  fill(tab, "12345 21345 12345 12435 12345")
  expect status(tab) == "Row 3 repeats the tune of row 1. There's more to mend, too."
  tab.click("Bring it home")
  expect status(tab) == no_table and tab.is_disabled("Choose the clues")
  tab.click("Start over")
  expect shown(tab) == "12345 ..... ..... ..... 12345"
}

test "the rows are chosen by keys, which leave the table alone while the list is open" {
  tab = open_tab("/?door=draft")
  tab.press_in("Rows", "down")
  for key in ["1", "0", "down", "enter"] { tab.press(key) }
  expect shown(tab) == "12345{" .....".repeat(9)} 12345"
  expect tab.attribute(square(2, 1), "aria-selected") == "true"
  tab.press("ctrl+z")
  expect shown(tab) == empty
}

test "the draft and a door keep their own work, and their own Undo" {
  (tab, other) = (compose("12345 21345 ..... ..... 12345"), open_tab("/?door=larkspur-1"))
  put(other, 3, 2, 2)
  wait(1s)
  tab.click("Undo")
  wait(1s)
  expect other.is_enabled("Undo") and shown(other).starts_with("12345 .1..5 12.5.")
  other.click("Set a door")
  expect shown(other) == "12345 2134. ..... ..... 12345" and other.is_disabled("Undo")
  other.reload()
  expect shown(other) == "12345 2134. ..... ..... 12345"
}

test "two tabs share the draft, and one that has missed a save doesn't wipe it" {
  (tab, other) = (open_tab("/?door=draft"), open_tab("/?door=draft"))
  put(tab, 6, 1, 2)
  choose_rows(other, 5)
  wait(1s)
  tab.press("3")
  expect shown(tab) == "12345 ..... ..... ..... 12345" and tab.is_disabled("Undo")

  elsewhere = miss_save(other, "draft", it => put(it, 4, 4, 3))
  match each("rows", "Undo", "Bring it home") {
    "rows" => choose_rows(other, 9)
    label => other.click(label)
  }

  expect shown(other) == shown(elsewhere) and other.is_disabled("Undo")
}

test "a setter whose draft can't be read is told, and a copy is kept" {
  tab = open_tab("/?door=draft")
  tab.store(:local, "draft", `{"rows":14}`)
  tab.reload()
  warning = "Your saved draft couldn't be read, so you're starting afresh."
  expect shown(tab) == empty and tab.count(css(".toast"), showing: warning) == 1
  put(tab, 2, 1, 2)
  expect tab.stored(:local, "draft.unread") == `{"rows":14}`
}

test "ringing stops at the last row, if rows are taken away meanwhile" {
  tab = open_tab("/?door=draft")
  choose_rows(tab, 13)
  for label in ["Ring all", "Undo"] { tab.click(label) }
  wait(1m)
  expect Speaker.strike.calls.size == 10 and Speaker.knock.calls.size == 25
}

test "the draft goes on if the storage is full" {
  tab = open_tab("/?door=draft")
  tab.set_storage_full(true)
  put(tab, 2, 1, 2)
  for label in ["Bring it home", "Choose the clues", "Show enough"] { tab.click(label) }
  expect shown(tab).starts_with("12345 2") and tab.is_visible("Ready to send.")
}
