import test_tabs { open_tab }
import ./fixtures { first_givens, friends_link, market_givens }
import ./player { SilentSpeaker, shown }
import ./speaker { Speaker }

with test_tabs, Speaker = SilentSpeaker {}

test "a link opens its door, and a bad one opens the first" {
  expect shown(open_tab("/?door=market-1", browser: "friend")) == market_givens
  tab = open_tab("/?door={each("market-31", "market-0", "nowhere-1", "market", "")}")
  expect shown(tab) == first_givens and tab.address() == "/?door=larkspur-1"
}

test "the page opens at the door that was visited last" {
  open_tab("/?door=market-1").close()
  expect shown(open_tab("/")) == market_givens
}

test "the draft and a friend's door never count as the last door" {
  tab = open_tab("/?door=market-3")
  tab.click("Set a door")
  tab.visit(friends_link)
  expect shown(tab) == "12345 ..... ...3. 1...5 12345"
  tab.visit("/")
  expect tab.address() == "/?door=market-3"
  tab.visit("/?friend=x")
  expect tab.is_visible("Go to 3 Market Row")
}
