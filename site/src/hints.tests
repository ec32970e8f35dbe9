import random
import test_tabs { BrowserTab, css, open_tab, wait }
import ./fixtures { first_answer, first_givens, four_tunes }
import ./player { SilentSpeaker, fill, follow_every_hint, put, shown, square }
import ./speaker { Speaker }

with test_tabs, Speaker = SilentSpeaker {}

fn said(tab: BrowserTab) -> List<Text> { tab.texts(css(".hint p")) }

fn listed(tab: BrowserTab) -> List<Text> { tab.texts(css(".hint li")) }

test "a hint nudges, then explains, and changes nothing until it's told to" {
  tab = open_tab("/")
  tab.click("Hint")
  expect said(tab) == ["Look at row 3. Where can chime 3 get to?"]
  expect tab.texts(css(".hinted .row-number")) == ["3"]
  tab.click("Show me")
  expect said(tab)[1] == "So chime 3 is last." and shown(tab) == first_givens
  tab.click("Fill it in")
  expect shown(tab).starts_with("12345 .1..5 1..53") and said(tab).is_empty()
  expect tab.is_focused(square(3, 2))
  tab.click("Undo")
  expect shown(tab) == first_givens and said(tab).is_empty()
}

test "a hint finds a wrong chime that breaks no rule yet" {
  tab = open_tab("/")
  put(tab, 4, 1, 1)
  expect tab.count(css("[aria-invalid=true]")) == 0
  tab.press("h")
  expect said(tab) == ["One of your chimes in row 4 isn't in the answer."]
  tab.press("h")
  expect said(tab) == ["In the answer, chime 1 doesn't sound first in row 4."]
  tab.click("Take it out")
  expect shown(tab) == first_givens
}

test "a hard door's hint crosses out a tune that has already rung" {
  tab = open_tab("/?door=echo-1")
  fill(tab, "12345 ..3.. 123.. ...3. ..... ..... ..... 42153 24153 21435 12345")
  tab.click("Hint")
  expect said(tab) == ["Look at row 3. Of the tunes that could go there, which have already rung?"]
  tab.click("Show me")
  expect listed(tab) == ["1 2 3 4 5 already rang in row 1", "1 2 3 5 4 fits so far"]
  expect tab.texts(css(".hint .crossed .order")) == ["1 2 3 4 5"]
  expect said(tab) == [
    "Given the chimes around it, swaps can bring just 2 tunes to row 3.",
    "So chime 5 is fourth and chime 4 is last.",
  ]
}

test "a hint crosses out tunes that have rung, even where its step doesn't depend on that" {
  tab = open_tab(four_tunes.address)
  fill(tab, four_tunes.table)
  tab.click("Hint")
  tab.click("Show me")
  expect listed(tab) == [
    "2 4 1 3 5 fits so far",
    "2 4 3 1 5 already rang in row 6",
    "4 2 1 3 5 already rang in row 5",
    "4 3 2 1 5 fits so far",
  ]
  expect tab.texts(css(".hint .crossed .order")) == ["2 4 3 1 5", "4 2 1 3 5"]
  expect said(tab)[1] == "So chime 5 is last."
}

test "a hint places all that the tunes which haven't rung agree on" {
  tab = open_tab("/?door=belfry-2")
  fill(tab, "12345 21435 24135 42315 24351 23415 2.... 24315 42135 24153 21453 12435 12345")
  tab.click("Hint")
  tab.click("Show me")
  expect listed(tab) == ["2 3 4 5 1 fits so far", "2 4 3 5 1 already rang in row 5"]
  expect said(tab)[1]
    == "So chime 3 is second, chime 4 is third, chime 5 is fourth and chime 1 is last."
  tab.click("Fill it in")
  expect tab.is_visible("The door opens")
}

test "a gentle door's hint knows that the home tune rang in row 1" {
  tab = open_tab("/?door=larkspur-8")
  fill(tab, "12345 1..54 .1..4 .2.4. ..4.. 21435 12345")
  tab.click("Hint")
  expect said(tab) == ["Look at row 4. Of the tunes that could go there, which have already rung?"]
  tab.click("Show me")
  expect listed(tab) == ["1 2 3 4 5 already rang in row 1", "1 2 5 4 3 fits so far"]
  expect said(tab)[1] == "So chime 1 is first, chime 5 is third and chime 3 is last."
  tab.click("Fill it in")
  expect shown(tab) == "12345 1..54 .1..4 12543 ..4.. 21435 12345"
  tab.click("Undo")
  expect shown(tab) == "12345 1..54 .1..4 .2.4. ..4.. 21435 12345"
}

test "a hint crosses out a tune that rings later" {
  tab = open_tab("/?door=larkspur-24")
  fill(tab, "12345 1.2.. .1.2. ...2. 312.. 13254 12345")
  tab.click("Hint")
  expect said(tab)
    == ["Look at row 2. Of the tunes that could go there, which are already in another row?"]
  tab.click("Show me")
  expect listed(tab) == ["1 3 2 4 5 fits so far", "1 3 2 5 4 rings later, in row 6"]
  expect tab.texts(css(".hint .crossed .order")) == ["1 3 2 5 4"]
  expect said(tab)[1] == "So chime 3 is second, chime 4 is fourth and chime 5 is last."
}

// Under 3 4 1 2 5, row 7 could only be 3 4 1 5 2, which has 5 before 2. Over 4 3 1 2 5, row 5 could
// only be 3 4 1 2 5, and chime 2 can't get from first in row 3 to fourth there.
test "a hint names the row that a tune would leave with nothing, above or below" {
  tab = open_tab("/?door=belfry-12")
  fill(tab, "12345 21354 23145 ..415 ....5 ..1.5 3.1.. 31..5 13... 31..5 ..2.. 13254 12345")
  tab.click("Hint")
  expect said(tab)
    == ["Look at row 6. For each tune that could go there, try the rows above and below."]
  tab.click("Show me")
  expect listed(tab) == [
    "2 3 1 4 5 already rang in row 3",
    "3 2 1 4 5 fits so far",
    "3 4 1 2 5 leaves no tune for row 7",
    "4 3 1 2 5 leaves no tune for row 5",
  ]
}

test "a list takes no notice of notes, or of a row that's filled after the hint is asked for" {
  tab = open_tab(four_tunes.address)
  fill(tab, four_tunes.table)
  tab.click("Pencil")
  for at, chime in [2, 4, 1, 3, 5] { put(tab, 9, at + 1, chime) }
  tab.click("Pencil")
  expect tab.texts(css(".note")).join("") == "24135"
  tab.click("Hint")
  for at, chime in [4, 3, 2, 1, 5] { put(tab, 10, at + 1, chime) }
  expect shown(tab).ends_with("43215 12345")
  tab.click("Show me")
  expect listed(tab).filter(it => it.ends_with("fits so far"))
    == ["2 4 1 3 5 fits so far", "4 3 2 1 5 fits so far"]
}

test "a hint stays while other chimes go in, and goes with a chime that it rests on" {
  tab = open_tab("/")
  put(tab, 4, 4, 5)
  tab.click("Hint")
  put(tab, 5, 1, 1)
  expect said(tab).size == 1
  tab.click(square(4, 4))
  tab.click("Erase")
  expect said(tab).is_empty()
}

test "Fill it in, after the player has gone on, displaces only the chimes that are in its way" {
  tab = open_tab("/")
  for label in ["Hint", "Show me"] { tab.click(label) }
  expect said(tab)[1] == "So chime 3 is last."

  // Row 3 gets chime 3 in a wrong spot, chime 2 in its spot, and one right chime. Row 4's is wrong.
  gone_on = "12345 21..5 13452 1...3 .2... .1.4. 12345"
  fill(tab, gone_on)
  tab.click("Pencil")
  tab.click("Fill it in")
  expect shown(tab) == "12345 21..5 1.453 1...3 .2... .1.4. 12345"
  expect said(tab).is_empty() and tab.is_focused(square(3, 2))
  tab.click("Undo")
  expect shown(tab) == gone_on and said(tab).is_empty()
}

test "Take it out, after the player has gone on, takes only the chime that it named" {
  tab = open_tab("/")
  put(tab, 4, 1, 1)
  for label in ["Hint", "Show me"] { tab.click(label) }
  gone_on = "12345 31..5 1..5. 1.4.3 .2... .1.4. 12345"
  fill(tab, gone_on)
  expect said(tab) == ["In the answer, chime 1 doesn't sound first in row 4."]
  tab.click("Take it out")
  expect shown(tab) == "12345 31..5 1..5. ..4.3 .2... .1.4. 12345"
  expect said(tab).is_empty() and tab.is_focused(square(4, 1))
  tab.click("Undo")
  expect shown(tab) == gone_on
}

test "a hint goes once it has been acted on by hand, here or in another tab" {
  (tab, other) = (open_tab("/"), open_tab("/"))
  actor = each(tab, other)
  put(tab, 4, 1, 1)
  tab.click("Hint")
  expect said(tab) == ["One of your chimes in row 4 isn't in the answer."]
  put(actor, 4, 1, 2)
  wait(1s)
  expect said(tab).is_empty()
  tab.click("Hint")
  expect said(tab) == ["Look at row 3. Where can chime 2 get to?"]
  put(actor, 3, 2, 2)
  wait(1s)
  expect said(tab).is_empty()
}

test "a hint can be closed, and doesn't follow the player to another door" {
  tab = open_tab("/")
  tab.click("Hint")
  tab.click("Close the hint")
  expect said(tab).is_empty()
  tab.click("Hint")
  tab.click("2 Larkspur Lane")
  expect said(tab).is_empty()
}

test "a hint about a mistake stays behind, even if the next door has that chime in that spot" {
  tab = open_tab("/")
  put(tab, 4, 3, 5)
  tab.click("Hint")
  expect said(tab) == ["One of your chimes in row 4 isn't in the answer."]
  tab.click("2 Larkspur Lane")
  expect tab.name_of(square(4, 3)) == "Row 4, third: chime 5" and said(tab).is_empty()
}

test "hints alone finish one of the hardest doors" {
  set_time_limit(120s)
  tab = open_tab("/?door=belfry-2")
  follow_every_hint(tab)
  expect shown(tab)
    == "12345 21435 24135 42315 24351 23415 23451 24315 42135 24153 21453 12435 12345"
}

test "Hint points out a wrong chime that went in while another hint was up" {
  tab = open_tab("/")
  for label in ["Hint", "Show me"] { tab.click(label) }
  put(tab, 4, 1, 1)
  tab.click("Hint")
  expect said(tab) == ["One of your chimes in row 4 isn't in the answer."]
}

fn is_wrong_in(table: Str, row: Int) -> Bool {
  [0, 1, 2, 3, 4]
    .map(place => (row - 1) * 6 + place)
    .any(at => { table[at] != '.' and table[at] != first_answer[at] })
}

test "whatever came before, asking gets a row with a wrong chime just when there is one" {
  set_time_limit(120s)
  var rng = random.new(each(1, 2, 3))
  tab = open_tab("/")
  for _ in 0..60 {
    match rng.below(5) {
      0 => put(tab, 2 + rng.below(5), 1 + rng.below(5), 1 + rng.below(5))
      1 => tab.press("ctrl+z")
      2 => if tab.count(css(".hint")) > 0 { tab.click(css(".hint .primary")) }
      else => {
        if rng.below(2) == 0 { tab.press("h") } else { tab.click("Hint") }
        table = shown(tab)
        row = tab.texts(css(".hinted .row-number"))[0].to_int() else panic("isn't a row")
        is_blamed = ["One of your chimes", "In the answer"].any(it => said(tab)[0].starts_with(it))
        expect is_blamed == [2, 3, 4, 5, 6].any(other => is_wrong_in(table, other))
        expect is_blamed == is_wrong_in(table, row)
      }
    }
  }
}
