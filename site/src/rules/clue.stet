// Clues are the extra rules of one puzzle.
import json { Json }
import ./tune { Change, Chime, Pairs, Place, Tune, all_chimes, chime_count }

pub type Clue =
  | apart(Chime, Chime)
  | ahead(Chime, Chime)
  | never_at(Chime, Place)
  | restless(Chime)
  | swaps(row: Size, pairs: Pairs)  // This many pairs swap on the way to that row.

pub Clue is Json

pub table ClueKind | title: Str {
  apart            | "Kept apart"
  ahead            | "In order"
  never_at         | "Never there"
  restless         | "On the move"
  swaps            | "Swap marks"
}

pub table kind_of(clue: Clue) -> ClueKind {
  :apart(_, _)    => :apart
  :ahead(_, _)    => :ahead
  :never_at(_, _) => :never_at
  :restless(_)    => :restless
  :swaps(_, _)    => :swaps
}

// Every clue that could be given about a table of this many rows, once each, and kind by kind. The
// order mustn't change, since the streets' doors draw their clues from this list by position, and a
// friend's door is saved under its clues in this order.
pub fn possible_clues(row_count: Size) -> List<Clue> {
  var clues = List<Clue>()
  for a in all_chimes {
    for b in a + 1..=chime_count { clues.push(:apart(a, b)) }
  }

  for a in all_chimes {
    for b in all_chimes {
      if a != b { clues.push(:ahead(a, b)) }
    }
  }

  for chime in all_chimes {
    for place in 0..chime_count { clues.push(:never_at(chime, place)) }
  }

  for chime in all_chimes { clues.push(:restless(chime)) }
  for row in 1..row_count { clues.extend([:swaps(row, 1), :swaps(row, 2)]) }
  clues
}

pub fn Clue.allows(self, tune: Tune) -> Bool {
  match self {
    :apart(a, b) => (tune.place_of(a) - tune.place_of(b)).abs() != 1
    :ahead(a, b) => tune.place_of(a) < tune.place_of(b)
    :never_at(chime, place) => tune.chimes[place] != chime
    :restless(_) | :swaps(_, _) => true
  }
}

// Whether `tune` may be in this row when `above` is in the row before it.
pub fn Clue.allows_change(self, row: Int, above: Tune, tune: Tune) -> Bool {
  match self {
    :restless(chime) => above.place_of(chime) != tune.place_of(chime)
    :swaps(at, pairs) => at != row or chimes_moved(above, tune) == 2 * pairs
    :apart(_, _) | :ahead(_, _) | :never_at(_, _) => true
  }
}

pub fn chimes_moved(above: Tune, tune: Tune) -> Int {
  var moved = 0
  for place in 0..chime_count {
    if above.chimes[place] != tune.chimes[place] { moved += 1 }
  }

  moved
}

// The other proofs take a clue's meaning from the functions above, so this says it again in the
// terms of the clue's own words.
pub proof fn clues_mean_what_they_say(above: Tune, row: Size, change: Change) {
  spec tune = above.after(change)
  spec chimes = tune.chimes
  claim every a: Chime, b: Chime {
    Clue.apart(a, b).allows(tune) == every next in 1..chime_count {
      (chimes[next - 1], chimes[next]) != (a, b) and (chimes[next - 1], chimes[next]) != (b, a)
    }
  }

  claim every a: Chime, b: Chime {
    Clue.ahead(a, b).allows(tune) == any later in 0..chime_count {
      chimes[later] == b and any earlier in 0..later { chimes[earlier] == a }
    }
  }

  claim every chime: Chime, place: Place {
    Clue.never_at(chime, place).allows(tune) == (tune.place_of(chime) != place)
  }

  claim every chime: Chime {
    Clue.restless(chime).allows_change(row, above, tune)
      == every place in 0..chime_count { above.chimes[place] != chime or chimes[place] != chime }
  }

  claim every at: Size, pairs: Pairs {
    Clue.swaps(at, pairs).allows_change(row, above, tune) == (at != row or change.pairs == pairs)
  }
}

pub fn Clue.holds_in(self, rows: [Tune]) -> Bool {
  claim result
    == ((every tune in rows { @allows(tune) })
      and every row in 1..rows.size { @allows_change(row, rows[row - 1], rows[row]) })

  for row, tune in rows {
    if not @allows(tune) { return false }
    if row > 0 and not @allows_change(row, rows[row - 1], tune) { return false }
  }

  true
}

// A mark is drawn beside its two rows, and any other clue is listed as a sentence.
pub fn Clue.is_mark(self) -> Bool { self is :swaps(_, _) }

pub fn Clue.text(self) -> Text {
  match self {
    :apart(a, b) => "Chimes {a} and {b} are never side by side in a tune."
    :ahead(a, b) => "Chime {a} always sounds somewhere before chime {b}."
    :never_at(chime, place) => "Chime {chime} never sounds {ordinal(place)}."
    :restless(chime) => "Chime {chime} moves at every change."
    :swaps(row, 1) => "One pair swaps between rows {row} and {row + 1}."
    :swaps(row, _) => "Two pairs swap between rows {row} and {row + 1}."
  }
}

pub table ordinal(place: Place) -> Str {
  0 => "first"
  1 => "second"
  2 => "third"
  3 => "fourth"
  4 => "last"
}
