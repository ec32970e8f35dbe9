// Doors that come in links.
import test_tabs { BrowserTab, css, open_tab, wait }
import ./fixtures { ahead, apart, echo, first_answer, first_givens }
import ./player {
  SilentSpeaker, fill, follow_every_hint, link_for, miss_save, put, saves, shown, status,
}
import ./speaker { Speaker }

with test_tabs, Speaker = SilentSpeaker {}

const refusal = "This link doesn't hold a door that can be played."

// It has the same chimes and clue as 1 Larkspur Lane.
fn anns_link() -> Text {
  link_for(first_givens, [:apart(2, 5)], name: "Ann's <b>door</b>")
}

test "a link's door has its name as plain text, and plays with hints, sound and saved work" {
  tab = open_tab(anns_link())
  expect tab.texts(css(".plate h2")) == ["Ann's <b>door</b>"] and tab.count(css("b")) == 0
  expect tab.title() == "Ann's <b>door</b> · The Doorbell Never Repeats"
  expect shown(tab) == first_givens and not tab.is_visible(echo)
  expect tab.texts(css(".clues li")) == [apart]
  put(tab, 2, 1, 2)
  expect status(tab) == "16 chimes to place." and Speaker.strike.calls.size == 1
  tab.reload()
  expect shown(tab).starts_with("12345 21..5")
  follow_every_hint(tab)
  expect shown(tab) == first_answer and tab.is_visible("The door opens")
  tab.click(css("[role=tab]:nth-child(1)"))
  tab.click("1 Larkspur Lane")
  expect shown(tab) == first_givens and tab.is_visible("Gentle · 0/30")
}

test "a link's door says that it hangs on an earlier tune just when it does" {
  expect open_tab(link_for("12345 21345 ..... 12435 12345", [])).is_visible(echo)
  tab = open_tab(link_for("12345 21345 2.... 12435 12345", []))
  expect tab.texts(css(".clues li")) == ["There are none but the chimes in the table."]
}

test "links share their work just when their rows, chimes and clues are the same" {
  tab = open_tab(link_for(first_givens, [:apart(2, 5), :ahead(1, 5)], name: "Ann"))
  put(tab, 2, 1, 2)
  tab.visit(link_for(first_givens, [:ahead(1, 5), :apart(2, 5)], name: "Ben"))
  expect shown(tab).starts_with("12345 21..5")
  tab.visit(
    each(
      link_for(first_givens, [:apart(2, 5)]),
      link_for(first_givens, [:apart(2, 5), :ahead(1, 5), :swaps(3, 1)]),
      link_for(first_givens.replace("....3", "2...3"), [:apart(2, 5), :ahead(1, 5)]),
    )
  )

  expect shown(tab).starts_with("12345 .1..5")
}

test "a link that's cut short, or whose door isn't ready, offers the streets and saves nothing" {
  tab = open_tab("/")
  put(tab, 2, 1, 2)
  before = saves(tab)
  whole = anns_link()
  for link in [
    whole[..whole.size - 1],
    "/?friend=",
    "/?friend",
    "/?fr",
    link_for(first_givens, []),
    link_for("12345 ....5 .1... 1...5 ..... 12345", []),
    link_for("12345 21345 12... 12354 12345", []),
    link_for(first_answer, []),
    link_for(first_givens, [:apart(2, 5), :apart(1, 2)]),
    link_for("21345 21354 ..... 12345 21345", []),
  ] {
    tab.visit(link)
    for key in ["2", "down", "a", "r", "h", "ctrl+z"] { tab.press(key) }
    expect tab.is_visible(refusal) and tab.count(css(".square")) == 0
    expect tab.count(css(".house")) == 30 and tab.count(css(".toast")) == 0
    expect saves(tab) == before
  }

  tab.click("Go to 1 Larkspur Lane")
  expect shown(tab).starts_with("12345 21..5") and not tab.is_visible(refusal)
  expect listed(tab) == []
  tab.back()
  expect tab.is_visible(refusal)
}

test "two tabs share a friend's door, and one that has missed a save doesn't wipe it" {
  (tab, other) = (open_tab(anns_link()), open_tab(anns_link()))
  put(tab, 2, 1, 2)
  put(other, 3, 2, 2)
  wait(1s)
  expect shown(tab).starts_with("12345 21..5 12.5.") and tab.is_disabled("Undo")

  elsewhere = miss_save(other, "friends", it => fill(it, "12345 214.5"))
  other.click("Start over")
  expect shown(other) == shown(elsewhere) and other.is_disabled("Undo")
}

test "if friends' doors can't be read, the player is told, and keeps the streets' work" {
  tab = open_tab("/")
  put(tab, 2, 1, 2)
  tab.store(:local, "friends", `{"doors": 7`, is_heard: false)
  tab.visit(anns_link())
  warning = "Your saved list of friends' doors couldn't be read, so you're starting afresh."
  expect tab.count(css(".toast"), showing: warning) == 1
  expect tab.stored(:local, "friends.unread") == `{"doors": 7`
  tab.visit("/")
  expect shown(tab).starts_with("12345 21..5")
}

// Each door's name, and whether it's begun or solved.
fn listed(tab: BrowserTab) -> List<Text> {
  tab.click("Friends' doors")
  List.filled_by(tab.count(css(".house")), at => tab.name_of(css(".house:nth-child({at + 1})")))
}

test "friends' doors lists each door once, by its last name, and lights it when it's solved" {
  tab = open_tab("/")
  expect listed(tab) == [] and tab.is_visible(css(".vacant"))
  tab.visit(anns_link())
  expect listed(tab) == ["Ann's <b>door</b>"]
  put(tab, 2, 1, 2)
  tab.visit(link_for(first_givens, [:apart(2, 5)], name: "Ben"))
  expect shown(tab).starts_with("12345 21..5") and listed(tab) == ["Ben, begun"]
  follow_every_hint(tab)
  tab.click("Start over")
  expect tab.texts(css(".house.solved")) == ["Ben"] and tab.is_visible("Gentle · 0/30")

  tab.visit(link_for(first_givens.replace("....3", "2...3"), [:apart(2, 5)]))
  expect shown(tab).starts_with("12345 .1..5") and listed(tab) == ["Ben, solved", "A friend's door"]
  expect tab.texts(css(".house[aria-current]")) == ["A friend's door"]
  tab.click("Ben, solved")
  expect shown(tab) == first_givens and tab.texts(css(".plate h2")) == ["Ben"]
}

// Browsers already hold saves like this one.
const anns_save = `{"doors":[[{"givens":[[1,2,3,4,5],[2,1,3,4,5],[null,null,null,null,null],`
  + `[1,2,4,3,5],[1,2,3,4,5]],"clues":[{"ahead":[1,5]}]},{"name":"Ann","sheet":`
  + `{"chimes":[[{"row":2,"place":0},2]],"notes":[],"has_head_start":false},"is_solved":true}]]}`

test "the save of friends' doors is written as it always was, and is read back" {
  tab = open_tab("/?friend=12345-21345-00000-12435-12345.b15.416e6e.7e3f1b1e")
  for key in ["2", "1", "4", "3", "5"] { tab.press(key) }
  tab.click("Start over")
  tab.press("2")
  expect tab.stored(:local, "friends") == anns_save

  fresh = open_tab("/", browser: "fresh")
  fresh.store(:local, "friends", anns_save, is_heard: false)
  fresh.reload()
  expect listed(fresh) == ["Ann, solved"] and fresh.count(css(".toast")) == 0
  fresh.click("Ann, solved")
  expect shown(fresh) == "12345 21345 2.... 12435 12345"
  expect fresh.texts(css(".clue")) == [ahead]
}
