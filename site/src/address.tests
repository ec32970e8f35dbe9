import test_tabs { css, open_tab, wait }
import ./fixtures { echo, first_answer, first_givens, friends_link, market_givens, second_givens }
import ./player { SilentSpeaker, fill, put, shown, square }
import ./speaker { Speaker }

with test_tabs, Speaker = SilentSpeaker {}

test "a link opens its door, and a bad one opens the first" {
  expect shown(open_tab("/?door=market-1", browser: "friend")) == market_givens
  tab = open_tab("/?door={each("market-31", "market-0", "nowhere-1", "market", "")}")
  expect shown(tab) == first_givens and tab.address() == "/?door=larkspur-1"
}

test "a mark sits between the two rows that it's about" {
  tab = open_tab("/?door=market-1")
  expect tab.texts(css(".tune .swap-mark")) == ["××"]
  expect tab.name_of(css(".tune:nth-child(7) .swap-mark")) == "Two pairs swap between rows 6 and 7."

  expect tab.count(css(".swap-mark.broken")) == 0
  fill(tab, "12345 ...3. ..... 4..2. 4.... 21453 12453")
  expect tab.count(css(".swap-mark.broken")) == 1
}

test "each door keeps its own table, and Back returns to the last" {
  tab = open_tab("/")
  put(tab, 2, 1, 2)
  tab.click(css("[role=tab]:nth-child(2)"))
  tab.click("1 Market Row")
  expect shown(tab) == market_givens and tab.is_disabled("Undo")
  expect tab.title() == "1 Market Row · The Doorbell Never Repeats"
  tab.back()
  expect shown(tab).starts_with("12345 21..5")
  expect tab.attribute("1 Larkspur Lane, begun", "aria-current") == "page"
}

test "the page opens at the door that was visited last" {
  open_tab("/?door=market-1").close()
  expect shown(open_tab("/")) == market_givens
}

test "the draft and a friend's door never count as the last door" {
  tab = open_tab("/?door=market-3")
  tab.click("Set a door")
  tab.visit(friends_link)
  expect shown(tab) == "12345 ..... ...3. 1...5 12345"
  tab.visit("/")
  expect tab.address() == "/?door=market-3"
  tab.visit("/?friend=x")
  expect tab.is_visible("Go to 3 Market Row")
}

test "leaving for a shorter table stops the ringing, and brings the selection along" {
  tab = open_tab("/?door=market-1")
  tab.click(square(9, 5))
  tab.click("Ring all")
  tab.click(css("[role=tab]:nth-child(1)"))
  tab.click("1 Larkspur Lane")
  wait(5s)
  expect Speaker.strike.calls.size == 1
  tab.press("2")
  expect shown(tab).starts_with("12345 21..5")
}

test "a solved house lights up, is counted, and stays lit after starting over" {
  tab = open_tab("/")
  expect tab.count(css(".house")) == 30 and tab.count(css(".house.solved")) == 0
  fill(tab, first_answer)
  tab.click("Start over")
  expect tab.name_of(css(".house.solved")) == "1 Larkspur Lane, solved"
  expect tab.texts(css("[role=tab] small"))
    == ["Gentle · 1/30", "Steady · 0/30", "Hard · 0/30", "Hardest · 0/30"]
}

test "the arrows change streets without moving about the table" {
  tab = open_tab("/")
  tab.press_in(css("[role=tab]:nth-child(1)"), "right")
  expect tab.is_focused(css("[role=tab]:nth-child(2)")) and tab.is_visible("30 Market Row")
  expect tab.attribute(square(2, 1), "aria-selected") == "true"
}

test "a solved door opens, and leads on to the next" {
  tab = open_tab("/")
  expect tab.count(css(".porch.open")) == 0 and not tab.is_visible("The door opens")
  fill(tab, first_answer)
  expect tab.count(css(".porch.open")) == 1 and tab.is_visible("The door opens")
  tab.click("On to 2 Larkspur Lane")
  expect shown(tab) == second_givens
  expect tab.count(css(".porch.open")) == 0 and tab.texts(css(".numeral")) == ["2"]
}

test "only a hard door says that it hangs on an earlier tune" {
  expect open_tab("/?door=echo-1").is_visible(echo)
  expect not open_tab("/?door=market-1").is_visible(echo)
}
