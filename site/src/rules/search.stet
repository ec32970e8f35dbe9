// Searches for a table that fits a grid and its clues. Unlike a hint it tries tunes out, so it
// misses nothing.
import ./clue { Clue }
import ./grid { Line, completes, fits }
import ./peal { Peal, changes_by_neighbors, is_peal }
import ./reach { reach_in }
import ./tune { Tune }

// `besides` is a table that's already known, which doesn't count.
pub data Wanted {
  grid: List<Line>,
  clues: List<Clue> = [],
  may_repeat: Bool = false,
  besides: List<Tune> = [],
}

pub spec fn is_wanted(rows: [Tune], wanted: Wanted) -> Bool {
  completes(rows, wanted.grid)
    and changes_by_neighbors(rows)
    and (every clue in wanted.clues { clue.holds_in(rows) })
    and (wanted.may_repeat or is_peal(rows))
    and rows != wanted.besides
}

// For each row, the tunes that haven't been ruled out.
type Choices = List<List<Tune>>

spec fn is_among(rows: [Tune], choices: [List<Tune>]) -> Bool {
  rows.size == choices.size and every row in 0..rows.size { choices[row].has(rows[row]) }
}

pub fn find_table(wanted: Wanted) -> List<Tune>? {
  claim if result is some(rows) { is_wanted(rows, wanted) }
  claim every rows: List<Tune> {
    if is_wanted(rows, wanted) { result is not none }
  }

  choices = List.filled_by(wanted.grid.size, row => tunes_for(wanted, row))
  var setbacks = List.filled(choices.size, 0)
  find_among(choices, wanted, edit setbacks)
}

fn tunes_for(wanted: Wanted, row: Size) -> List<Tune> {
  require row < wanted.grid.size
  claim every rows: List<Tune> {
    if is_wanted(rows, wanted) { result.has(rows[row]) }
  }

  reach_in(wanted.grid, row).tunes().filter(tune => wanted.clues.all(clue => clue.allows(tune)))
}

// `setbacks` counts the tunes that have been tried in vain in each row.
fn find_among(take choices: Choices, wanted: Wanted, edit setbacks: [Int]) -> List<Tune>? {
  claim if result is some(rows) { is_wanted(rows, wanted) }
  claim every rows: List<Tune> {
    if is_wanted(rows, wanted) and is_among(rows, choices) { result is not none }
  }

  left = narrowed(choices, wanted)
  if left.any(it => it.is_empty()) { return none }
  row = tightest_row(left, setbacks) else {
    only = left.map(it => it[0])
    return if checks_out(only, wanted) { only } else { none }
  }

  // The tunes that are farthest from 1 2 3 4 5 go first, since they make a livelier braid.
  tunes = left[row].reversed()
  for at, tune in tunes {
    invariant every rows: List<Tune> {
      if is_wanted(rows, wanted) and is_among(rows, left) { not tunes[..at].has(rows[row]) }
    }

    var tried = copy left
    tried[row] = [tune]
    if find_among(tried, wanted, edit setbacks) is some(found) { return found }
    setbacks[row] += 1
  }

  none
}

// The open row with the fewest tunes for its setbacks. Where a few rows can't be filled whatever
// the others have, that soon brings the search to them.
fn tightest_row(choices: [List<Tune>], setbacks: [Int]) -> Size? {
  claim if result is some(row) {
    row < choices.size
  } else {
    every tunes in choices { tunes.size <= 1 }
  }

  var tightest: Size? = none
  for row, tunes in choices {
    if tunes.size <= 1 { continue }
    if tightest is some(best)
        and choices[best].size * (setbacks[row] + 1) <= tunes.size * (setbacks[best] + 1) {
      continue
    }

    tightest = row
  }

  tightest
}

// Rules out tunes until each that's left has a way up and a way down, and isn't another row's only
// one.
fn narrowed(choices: [List<Tune>], wanted: Wanted) -> Choices {
  claim every rows: List<Tune> {
    if is_wanted(rows, wanted) and is_among(rows, choices) { is_among(rows, result) }
  }

  var left: Choices = choices, is_shrinking = true
  while is_shrinking {
    is_shrinking = false
    for row in 0..choices.size {
      kept = survivors(left, row, wanted)
      if kept.size < left[row].size { is_shrinking = true }
      left[row] = kept
    }
  }

  left
}

fn survivors(choices: [List<Tune>], row: Size, wanted: Wanted) -> List<Tune> {
  require row < choices.size
  claim every rows: List<Tune> {
    if is_wanted(rows, wanted) and is_among(rows, choices) { result.has(rows[row]) }
  }

  last = choices.size - 1
  may_repeat = wanted.may_repeat or row == 0 or row == last
  choices[row].filter(tune => {
    (may_repeat or not is_taken(tune, choices, row))
      and (row == 0 or choices[row - 1].any(above => leads_to(above, tune, row, wanted.clues)))
      and (row == last or choices[row + 1].any(next => leads_to(tune, next, row + 1, wanted.clues)))
  })
}

// Whether another row has no other tune left.
fn is_taken(tune: Tune, choices: [List<Tune>], row: Size) -> Bool {
  for other, tunes in choices {
    if other != row and tunes.size == 1 and tunes[0] == tune { return true }
  }

  false
}

// Whether `tune` may be in this row when `above` is in the row before it.
fn leads_to(above: Tune, tune: Tune, row: Size, clues: [Clue]) -> Bool {
  above.is_beside(tune) and clues.all(clue => clue.allows_change(row, above, tune))
}

fn checks_out(rows: [Tune], wanted: Wanted) -> Bool {
  claim result == is_wanted(rows, wanted)

  if rows.size != wanted.grid.size { return false }
  for row, tune in rows {
    if not fits(tune, wanted.grid[row]) { return false }
    if row > 0 and not rows[row - 1].is_beside(tune) { return false }
  }

  wanted.clues.all(clue => clue.holds_in(rows))
    and (wanted.may_repeat or Peal.of(rows) is not none)
    and rows != wanted.besides
}
