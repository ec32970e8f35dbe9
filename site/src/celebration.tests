// What the player sees when a door is solved.
import json
import test_tabs { BrowserTab, css, open_tab }
import ./fixtures { first_answer, second_givens }
import ./player { SilentSpeaker, fill, follow_every_hint, shown }
import ./rules/door { all_doors, first_door }
import ./speaker { Speaker }

with test_tabs, Speaker = SilentSpeaker {}

fn welcome(tab: BrowserTab) -> List<Text> { tab.texts(css(".welcome :is(p, a)")) }

test "a solved door opens, and leads on to the next" {
  tab = open_tab("/")
  expect tab.count(css(".porch.open")) == 0 and not tab.is_visible("The door opens")
  fill(tab, first_answer)
  expect tab.count(css(".porch.open")) == 1 and tab.is_visible("The door opens")
  tab.click("On to 2 Larkspur Lane")
  expect shown(tab) == second_givens
  expect tab.count(css(".porch.open")) == 0 and tab.texts(css(".numeral")) == ["2"]
}

test "a solved house lights up, is counted, and stays lit after starting over" {
  tab = open_tab("/")
  expect tab.count(css(".house")) == 30 and tab.count(css(".house.solved")) == 0
  fill(tab, first_answer)
  tab.click("Start over")
  expect tab.name_of(css(".house.solved")) == "1 Larkspur Lane, solved"
  expect tab.texts(css("[role=tab] small"))
    == ["Gentle · 1/30", "Steady · 0/30", "Hard · 0/30", "Hardest · 0/30"]
}

test "a street's last door leads to the next street, and the last street's to the first" {
  set_time_limit(120s)
  (door, greeting, way_on) = each(
    ("larkspur-30", "A squirrel answers with her mouth full.", "On to 1 Market Row"),
    ("belfry-30", "A ghost answers. Hardly anyone thinks to ring.", "On to 1 Larkspur Lane"),
  )

  tab = open_tab("/?door={door}")
  follow_every_hint(tab)
  expect welcome(tab) == [greeting, way_on]
  tab.click(way_on)
  expect "On to {tab.texts(css(".plate h2"))[0]}" == way_on
}

test "the last door in town to be solved says so, and leads nowhere" {
  tab = open_tab("/")
  others = json.encode(all_doors.filter(door => door != first_door))
  tab.store(:local, "progress", "\{\"opened\":{others}}")
  tab.reload()
  fill(tab, first_answer)
  expect welcome(tab) == [
    "A cat answers. She heard you the first time.",
    "That was the last one. Every house in town is lit.",
  ]
  expect tab.texts(css("[role=tab] small"))
    == ["Gentle · 30/30", "Steady · 30/30", "Hard · 30/30", "Hardest · 30/30"]
}
