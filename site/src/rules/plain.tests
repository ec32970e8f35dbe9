// The rules once more, written from the README for tests to compare the page with. It shares none
// of the page's reasoning, and has to stay that way. A row is a text such as "21.54".
import ./clue { Clue }

pub const places = [0, 1, 2, 3, 4]

pub fn swapped(row: Str) -> List<Text> {
  ["10234", "02134", "01324", "01243", "10324", "10243", "02143"].map(order => {
    order.bytes.map(digit => "{Char(row[digit - '0'])}").join("")
  })
}

pub fn matches(row: Str, pattern: Str) -> Bool {
  places.all(place => pattern[place] == '.' or pattern[place] == row[place])
}

// Whether the clue lets `next` follow these rows.
pub fn keeps(clue: Clue, rows: [Text], next: Str) -> Bool {
  above = rows[rows.size - 1]
  match clue {
    :apart(a, b) => not next.contains("{a}{b}") and not next.contains("{b}{a}")
    :ahead(a, b) => next.cut_text("{b}").0.contains("{a}")
    :never_at(chime, place) => next[place..place + 1] != "{chime}"
    :restless(chime) => above.find_bytes("{chime}") != next.find_bytes("{chime}")
    :swaps(row, pairs) => row != rows.size or places.count(at => above[at] != next[at]) == 2 * pairs
  }
}

// Every table that starts on 1 2 3 4 5 and fits the patterns and the clues, if tunes may repeat.
pub fn tables_fitting(patterns: [Text], clues: [Clue]) -> List<List<Text>> {
  var tables: List<List<Text>> = [["12345"]]
  for pattern in patterns[1..] {
    tables = tables.flat_map(rows => {
      swapped(rows[rows.size - 1])
        .filter(next => matches(next, pattern) and clues.all(clue => keeps(clue, rows, next)))
        .map(next => rows + [next])
    })
  }

  tables
}

pub fn has_no_repeat(rows: [Text]) -> Bool { Set.of(rows).size == rows.size - 1 }

fn places_of(chime: Int, row: Str) -> List<Int> {
  places.filter(place => row[place..place + 1] == "{chime}")
}

fn is_tune(row: Str) -> Bool { row.bytes.sorted() == "12345".bytes }

// What the page should say of a table, which may have gaps and mistakes, from the top down.
pub fn complaints_about(rows: [Text], clues: [Clue]) -> List<Text> {
  var said = List<Text>()
  for at, row in rows {
    above = if at == 0 { "....." } else { rows[at - 1][..] }
    for chime in 1..=5 {
      here = places_of(chime, row)
      if here.size > 1 { said.push("Row {at + 1} has chime {chime} more than once.") }
      if places_of(chime, above).any(from => here.any(to => to > from + 1 or to < from - 1)) {
        said.push("Chime {chime} moves more than one place between rows {at} and {at + 1}.")
      }
    }

    for earlier in 0..at {
      if is_tune(row) and rows[earlier] == row and at - earlier != rows.size - 1 {
        said.push("Row {at + 1} repeats the tune of row {earlier + 1}.")
      }
    }

    for clue in clues {
      if is_seen_broken(clue, at, above, row) {
        said.push("Row {at + 1} breaks a clue: {clue.text()}")
      }
    }
  }

  said
}

fn is_seen_broken(clue: Clue, at: Int, above: Str, row: Str) -> Bool {
  match clue {
    :apart(a, b) => row.contains("{a}{b}") or row.contains("{b}{a}")
    :ahead(a, b) => row.cut_text("{b}").1 is some(after) and after.contains("{a}")
    :never_at(chime, place) => places_of(chime, row).has(place)
    :restless(chime) => places_of(chime, row).any(place => above[place] == row[place])
    :swaps(marked, pairs) => marked == at
      and is_tune(above)
      and is_tune(row)
      and places.count(place => above[place] != row[place]) != 2 * pairs
  }
}

const ordinals = ["first", "second", "third", "fourth", "last"]

pub fn ordinal_of(place: Int) -> Str { ordinals[place] }

// Whether the chime can be in this spot, and still get to wherever else the table has it.
pub fn can_be(chime: Int, place: Int, rows: [Text], at: Int) -> Bool {
  for other, row in rows {
    if places_of(chime, row).any(to => (to - place).abs() > (other - at).abs()) { return false }
  }

  rows[at][place] == '.' or places_of(chime, rows[at]).has(place)
}

fn can_sit(tune: Str, rows: [Text], at: Int) -> Bool {
  places.all(place => can_be(Int(tune[place] - '0'), place, rows, at))
}

// The tunes that are one change from this one, and match the pattern.
fn beside(tune: Str, pattern: Str) -> List<Text> {
  swapped(tune).filter(next => matches(next, pattern))
}

// Every tune that swaps can bring to a row, in counting order.
pub fn tunes_for(rows: [Text], at: Int) -> List<Text> {
  var starts: List<Text> = [""]
  for place in places {
    starts = starts.flat_map(start => {
      [1, 2, 3, 4, 5]
        .filter(chime => not start.contains("{chime}") and can_be(chime, place, rows, at))
        .map(chime => "{start}{chime}")
    })
  }

  starts.filter(tune => {
    not beside(tune, rows[at - 1]).is_empty() and not beside(tune, rows[at + 1]).is_empty()
  })
}

// All that a hint could truly say against having the tune in this row, without looking ahead.
pub fn objections_to(tune: Str, rows: [Text], at: Int, clues: [Clue]) -> List<Text> {
  var said = List<Text>()
  for clue in clues {
    suits_above = beside(tune, rows[at - 1]).any(it => not is_seen_broken(clue, at, it, tune))
    suits_below = beside(tune, rows[at + 1]).any(it => not is_seen_broken(clue, at + 1, tune, it))
    match clue {
      :apart(a, b) if not suits_above => said.push("{a} is next to {b}")
      :ahead(a, b) if not suits_above => said.push("{b} is before {a}")
      :never_at(chime, place) if not suits_above => said.push("{chime} is {ordinals[place]}")
      :restless(chime) if not suits_above or not suits_below => said.push("{chime} would stay put")
      :swaps(_, pairs) if not suits_above => said.push("breaks the {"×".repeat(pairs)} above")
      :swaps(_, pairs) if not suits_below => said.push("breaks the {"×".repeat(pairs)} below")
      else => {}
    }
  }

  for other, row in rows {
    if row == tune and other < at { said.push("already rang in row {other + 1}") }
    if row == tune and other > at { said.push("rings later, in row {other + 1}") }
  }

  said
}

// And all that it could say after trying the rows on each side.
pub fn dead_ends_of(tune: Str, rows: [Text], at: Int, clues: [Clue]) -> List<Text> {
  var said = List<Text>()
  for side in [at - 1, at + 1] {
    has_a_way_on = swapped(tune).any(next => {
      var tried: List<Text> = rows
      tried[at] = tune
      tried[side] = next
      lower = max(at, side)
      can_sit(next, rows, side)
        and (side == rows.size - 1 or not rows[..side].has(next))
        and clues.all(clue => {
          not is_seen_broken(clue, lower, tried[lower - 1], tried[lower])
            and not is_seen_broken(clue, side, ".....", next)
        })
    })

    if not has_a_way_on { said.push("leaves no tune for row {side + 1}") }
  }

  said
}
