import random { Rng }
import test_tabs { BrowserTab, css, open_tab, wait }
import ./fixtures {
  first_answer, first_givens, one_placed, second_answer, second_givens, two_placed,
}
import ./player { SilentSpeaker, fill, miss_save, put, saves, shown, square }
import ./speaker { Speaker }

with test_tabs, Speaker = SilentSpeaker {}

test "the table is still there after a reload" {
  tab = open_tab("/")
  put(tab, 2, 1, 2)
  tab.reload()
  expect shown(tab) == one_placed
}

test "two tabs share a table, and neither can undo the other's work" {
  (tab, other) = (open_tab("/"), open_tab("/"))
  put(tab, 2, 1, 2)
  put(other, 3, 2, 2)
  wait(1s)
  expect shown(tab) == two_placed and shown(other) == two_placed
  expect tab.is_disabled("Undo")
  other.click("Undo")
  expect shown(other) == one_placed
}

test "the game goes on if the save is damaged, or the storage is full" {
  tab = open_tab("/")
  tab.store(:local, "progress", `{"sheets": 7`)
  tab.reload()
  expect shown(tab) == first_givens
  tab.set_storage_full(true)
  put(tab, 2, 1, 2)
  put(tab, 3, 2, 2)
  expect shown(tab) == two_placed
}

const unreadable = "Your saved progress couldn't be read, so you're starting afresh."

fn is_warned(tab: BrowserTab) -> Bool { tab.count(css(".toast"), showing: unreadable) == 1 }

test "a player whose save can't be read is told so, until they dismiss it" {
  tab = open_tab("/")
  tab.store(:local, "progress", `{"opened":[{"street":"larkspur","number":31}]}`)
  tab.reload()
  wait(1m)
  expect is_warned(tab)
  tab.click(css(".toast button"))
  put(tab, 2, 1, 2)
  wait(1s)
  expect not is_warned(tab)
}

test "however a save is damaged, its work shows, or else the player is told and a copy is kept" {
  set_time_limit(120s)
  tab = open_tab("/")
  put(tab, 2, 1, 2)
  whole = tab.stored(:local, "progress") else panic("nothing was saved")
  var saves = List.filled_by(whole.size / 10, at => copy whole[..at * 10 + 1])
  for (part, damaged) in [("larkspur", "mill"), ("2]", "6]"), (":0", ":-1"), (":1}", ":31}")] {
    saves.push(whole.replace(part, damaged))
  }

  for save in saves + [whole] {
    tab.store(:local, "progress", save, is_heard: false)
    tab.reload()
    expect shown(tab) == if save == whole { one_placed } else { first_givens }
    expect is_warned(tab) == (save != whole)
    put(tab, 3, 2, 2)
    expect (tab.stored(:local, "progress.unread") == save) == (save != whole)

    // Otherwise the next copy would get a numbered key.
    tab.store(:local, "progress.unread", none)
  }
}

test "a save can't cover a given chime, or add a row" {
  tab = open_tab("/")
  door = `{"street":"larkspur","number":1}`
  chimes = `[[{"row":1,"place":1},4],[{"row":99,"place":0},4],[{"row":1,"place":0},2]]`
  tab.store(:local, "progress", "\{\"sheets\":[[{door},\{\"chimes\":{chimes}}]]}")
  tab.reload()
  expect shown(tab) == one_placed
}

test "a tab that has missed a save keeps that work and its lit house when it saves its own" {
  tab = open_tab("/?door=larkspur-2")
  miss_save(tab, "progress", elsewhere => {
    elsewhere.visit("/?door=larkspur-1")
    fill(elsewhere, first_answer)
  })

  expect tab.count(css(".house.solved")) == 0
  put(tab, 2, 2, 1)
  tab.visit("/?door=larkspur-1")
  expect shown(tab) == first_answer
  expect tab.name_of(css(".house.solved")) == "1 Larkspur Lane, solved"
  expect tab.name_of(css(".house.begun:not(.solved)")) == "2 Larkspur Lane, begun"
}

test "a tab that has missed a save at its own door shows that work, and doesn't save over it" {
  tab = open_tab("/")
  put(tab, 2, 1, 2)
  miss_save(tab, "progress", elsewhere => fill(elsewhere, two_placed))
  match each("place", "Undo", "Start over") {
    "place" => put(tab, 6, 1, 2)
    label => tab.click(label)
  }

  expect shown(tab) == two_placed and tab.is_disabled("Undo")
  put(tab, 3, 3, 4)
  tab.reload()
  expect shown(tab) == "12345 21..5 1245. ....3 .2... .1.4. 12345"
}

test "remembering the quiet choice and the last door leaves the saved progress as it was" {
  tab = open_tab("/")
  put(tab, 2, 1, 2)
  saved = tab.stored(:local, "progress") else panic("nothing was saved")
  for label in ["Place chimes silently", "2 Larkspur Lane", "Place chimes silently"] {
    tab.click(label)
    expect tab.stored(:local, "progress") == saved
  }
}

test "a save from the first release is still read" {
  tab = open_tab("/")
  sheet = `{"chimes":[[{"row":1,"place":0},2]],"notes":[{"cell":{"row":3,"place":0},"chime":4}]}`
  sheets = "[[{`{"street":"larkspur","number":1}`},{sheet}]]"
  opened = `[{"street":"larkspur","number":7}]`
  tab.store(:local, "progress", "\{\"sheets\":{sheets},\"opened\":{opened}}")
  tab.reload()
  expect tab.name_of(square(2, 1)) == "Row 2, first: chime 2"
  expect tab.name_of(square(4, 1)) == "Row 4, first: maybe 4"
  expect tab.name_of(css(".house.solved")) == "7 Larkspur Lane, solved"
}

test "a solved door is still saved as opened, which a tab from an earlier release can read" {
  tab = open_tab("/")
  fill(tab, first_answer)
  saved = tab.stored(:local, "progress") else panic("nothing was saved")
  expect saved.ends_with(`,"opened":[{"street":"larkspur","number":1}]}`)
}

// The model has the first two doors on Larkspur Lane, and two tabs that are each at one of them.
const givens: List<Text> = [first_givens, second_givens]
const answers: List<Text> = [first_answer, second_answer]

data Visit { door: Int, earlier: List<Text> = [] }
data Town { tables: List<Text>, lit: [Bool; 2], visits: List<Visit> }

// Any save ends the other tab's Undo.
fn Town.save(edit self, by: Int, table: Str) {
  door = @visits[by].door
  @tables[door] = table
  if table == answers[door] { @lit[door] = true }
  @visits[1 - by].earlier.clear()
}

fn Town.change(edit self, by: Int, table: Str) {
  @visits[by].earlier.push(@tables[@visits[by].door])
  @save(by, table)
}

// Places up to this many of the answer's chimes, each in the first gap.
fn play_on(edit town: Town, tab: BrowserTab, by: Int, count: Int) {
  door = town.visits[by].door
  for _ in 0..count {
    table = copy town.tables[door]
    gap = table.find('.') else return
    put(tab, gap / 6 + 1, gap % 6 + 1, Int(answers[door][gap] - '0'))
    town.change(by, "{answers[door][..gap + 1]}{table[gap + 1..]}")
  }
}

fn take_a_turn(edit town: Town, tab: BrowserTab, by: Int, edit rng: Rng) {
  door = town.visits[by].door
  match rng.below(8) {
    0 | 1 => play_on(edit town, tab, by, 1)
    2 => play_on(edit town, tab, by, 25)
    3 => if town.tables[door] != givens[door] {
      tab.click("Start over")
      town.change(by, givens[door])
    }
    4 | 5 => {
      tab.press("ctrl+z")
      if town.visits[by].earlier.pop() is some(table) { town.save(by, table) }
    }
    6 => {
      tab.click(css(".house:nth-child({2 - door})"))
      town.visits[by] = Visit { door: 1 - door }
    }
    else => {
      tab.reload()
      town.visits[by].earlier.clear()
    }
  }
}

test "two tabs that play, undo and move between doors keep each table, and every lit house" {
  set_time_limit(120s)
  var rng = random.new(each(1, 2, 3))
  tabs = [open_tab("/?door=larkspur-1"), open_tab("/?door=larkspur-2")]
  visits: List<Visit> = [Visit { door: 0 }, Visit { door: 1 }]
  var town = Town { tables: givens, lit: [false, false], visits }
  for _ in 0..50 {
    by = rng.below(2)
    take_a_turn(edit town, tabs[by], by, edit rng)
    wait(10ms)
    for at, tab in tabs {
      expect shown(tab) == town.tables[town.visits[at].door]
      expect tab.is_enabled("Undo") == not town.visits[at].earlier.is_empty()
      expect tab.texts(css(".house.solved")) == [1, 2].filter(n => town.lit[n - 1]).map(n => "{n}")
    }
  }

  expect town.lit.has(true)
}
