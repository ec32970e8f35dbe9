// Sending a door, from the setter's browser to a friend's.
import test_tabs { BrowserTab, css, open_tab, role, wait }
import ./fixtures { ahead, apart, echo, first_answer, first_givens }
import ./player {
  SilentSpeaker, add_clue, choose, fill, follow_every_hint, put, set_door, shown, square, status,
  verdict,
}
import ./speaker { Speaker }

with test_tabs, Speaker = SilentSpeaker {}

fn ready_door() -> BrowserTab {
  tab = set_door(first_answer, first_givens)
  add_clue(tab, "Kept apart", apart)
  tab
}

// Copies the link, and returns it without its host.
fn send(tab: BrowserTab, name: Str = "") -> Text {
  tab.click("Send it")
  tab.type("Name", name)
  tab.click("Copy the link")
  link = tab.copied() else panic("nothing was copied")
  expect link == tab.value("Link") and link.starts_with("http")
  expect tab.is_visible("Copied. Paste it in a message to your friend.")
  tab.click("Close")
  "/?{link.cut_text("/?").1 else panic("the link has no query")}"
}

fn has_link(tab: BrowserTab) -> Bool {
  tab.is_visible("Send it") or tab.count(css("main a, main input")) > 0
}

test "only a ready door has a link" {
  tab = set_door(first_answer, first_givens)
  expect not has_link(tab)
  add_clue(tab, "Kept apart", apart)
  expect has_link(tab)
  choose(tab, first_answer)
  expect not has_link(tab)
  choose(tab, first_givens)
  tab.click("Change the table")
  expect not has_link(tab)
}

test "a door that hints can't finish has no link until Show enough is pressed" {
  tab = set_door("12345 21435 21453 12435 21345 12345", "12345 ....5 .1... 1...5 ..... 12345")
  expect not has_link(tab)
  tab.press_in("Show enough", "enter")
  expect tab.is_focused("Send it")
  tab.press("enter")
  tab.click("Open it")
  follow_every_hint(tab)
  expect shown(tab) == "12345 21435 21453 12435 21345 12345"
  tab.click("Set a door of your own")
  expect verdict(tab) == "Ready to send." and tab.count(role(:dialog)) == 0
}

test "a door is ready when hints finish it only by crossing out a tune that rings later" {
  (answer, givens, link) = each(
    (
      "12345 21345 21435 12435 12345",
      "12345 ....5 ...3. 1...5 12345",
      "/?friend=12345-00005-00030-10005-12345...47afb291",
    ),
    (
      "12345 12354 13245 13254 12345",
      "12345 1...4 .3.4. .3... 12345",
      "/?friend=12345-10004-03040-03000-12345...8a1eca2c",
    ),
  )

  setter = set_door(answer, givens)
  expect verdict(setter) == "Ready to send." and send(setter) == link
  friend = open_tab(link, browser: "friend")
  expect shown(friend) == givens and friend.is_visible(echo)
  follow_every_hint(friend)
  expect shown(friend) == answer and friend.is_visible("The door opens")
}

test "a door opens in a fresh browser, and shares its work with the same door by another name" {
  setter = ready_door()
  friend = open_tab(send(setter, name: "Ann's <b>door</b>"), browser: "friend")
  expect friend.texts(css(".plate h2")) == ["Ann's <b>door</b>"] and shown(friend) == first_givens
  expect friend.texts(css(".clues li")) == [apart]
  put(friend, 2, 1, 2)
  expect status(friend) == "16 chimes to place."
  friend.visit("/?door=larkspur-1")
  expect shown(friend) == first_givens

  friend.visit(send(setter, name: "Ben"))
  expect shown(friend).starts_with("12345 21..5") and friend.texts(css(".house")) == ["Ben"]
  follow_every_hint(friend)
  expect friend.texts(css(".house.solved")) == ["Ben"] and friend.is_visible("Gentle · 0/30")

  setter.click(square(4, 1))
  friend.visit(send(setter))
  expect shown(friend) == "12345 .1..5 1..5. 2...3 .2... .1.4. 12345"
  expect friend.texts(css(".house:not(.solved)")) == ["A friend's door"]
}

test "changing the draft never changes a door that was sent, and playing it leaves the draft" {
  tab = ready_door()
  add_clue(tab, "In order", ahead)
  link = send(tab)
  changed = "12345 21435 12453 14253 12435 21345 12345"
  tab.click("Change the table")
  fill(tab, changed)
  tab.click("Choose the clues")
  draft = tab.stored(:local, "draft")

  tab.visit(link)
  expect tab.texts(css(".clue")) == [apart, ahead]
  follow_every_hint(tab)
  expect shown(tab) == first_answer and tab.stored(:local, "draft") == draft
}

test "the order in which chimes and clues were chosen doesn't change the link" {
  tab = ready_door()
  add_clue(tab, "In order", ahead)
  link = send(tab)
  tab.click("Remove: {apart}")
  add_clue(tab, "Kept apart", apart)
  for _ in 0..2 { tab.click(square(2, 2)) }
  expect send(tab) == link
}

test "a sent door says that it hangs on an earlier tune just when it does" {
  tab = set_door("12345 21345 21435 12435 12345", "12345 21345 ..... 12435 12345")
  expect open_tab(send(tab), browser: "friend").is_visible(echo)
  tab.click(square(3, 1))
  friend = open_tab(send(tab), browser: "friend")
  expect shown(friend) == "12345 21345 2.... 12435 12345" and not friend.is_visible(echo)
}

test "a name stops at thirty characters, and is kept with the draft" {
  set_time_limit(120s)
  tab = ready_door()
  tab.click("Send it")
  letter = each("1", "é", "🔔")
  for count in [30, 31] {
    tab.type("Name", letter.repeat(count))
    expect tab.value("Name") == letter.repeat(30)
  }

  tab.reload()
  tab.click("Send it")
  expect tab.value("Name") == letter.repeat(30)
  tab.click("Open it")
  expect tab.texts(css(".plate h2")) == [letter.repeat(30)]
}

test "a name of spaces goes in the link as it is, and opens as a door with no name" {
  tab = set_door("12345 21345 21435 12435 12345", "12345 21345 ..... 12435 12345")
  link = send(tab, name: "   ")
  expect link == "/?friend=12345-21345-00000-12435-12345..202020.d44dfa2c"
  expect open_tab(link, browser: "friend").texts(css(".plate h2")) == ["A friend's door"]
}

test "the link stops being called copied when it changes, and goes if the door isn't ready" {
  tab = ready_door()
  for label in ["Send it", "Copy the link"] { tab.click(label) }
  tab.type("Name", "Ann")
  expect not tab.is_visible("Copied. Paste it in a message to your friend.")
  open_tab("/?door=draft").click("Remove: {apart}")
  wait(1s)
  expect not has_link(tab) and tab.count(role(:dialog)) == 0
}

test "no run of clicks, keys and reloads breaks a draft that's ready" {
  set_time_limit(240s)
  ready_door().run_random_steps(80)
}
