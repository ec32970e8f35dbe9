// Going from door to door.
import test_tabs { css, open_tab, wait }
import ./fixtures { market_givens }
import ./player { SilentSpeaker, put, shown, square }
import ./speaker { Speaker }

with test_tabs, Speaker = SilentSpeaker {}

test "each door keeps its own table, and Back returns to the last" {
  tab = open_tab("/")
  put(tab, 2, 1, 2)
  tab.click(css("[role=tab]:nth-child(2)"))
  tab.click("1 Market Row")
  expect shown(tab) == market_givens and tab.is_disabled("Undo")
  expect tab.title() == "1 Market Row · The Doorbell Never Repeats"
  tab.back()
  expect shown(tab).starts_with("12345 21..5")
  expect tab.attribute("1 Larkspur Lane, begun", "aria-current") == "page"
}

test "leaving for a shorter table stops the ringing, and brings the selection along" {
  tab = open_tab("/?door=market-1")
  tab.click(square(9, 5))
  tab.click("Ring all")
  tab.click(css("[role=tab]:nth-child(1)"))
  tab.click("1 Larkspur Lane")
  wait(5s)
  expect Speaker.strike.calls.size == 1
  tab.press("2")
  expect shown(tab).starts_with("12345 21..5")
}
