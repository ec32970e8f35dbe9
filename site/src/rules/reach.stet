// A chime moves one place at a time, so each one that's placed limits where it can be in the rows
// around it.
import ./grid { Line, completes, fits }
import ./peal { changes_by_neighbors }
import ./tune { Chime, Place, Tune, all_chimes, chime_count }

// The places from `first` to `last`, which are none at all if `last` is the smaller.
pub data Span { first: Int, last: Int }

// Where each chime can be in one row.
pub data Reach { spans: [Span; chime_count], line: Line }

// Whether the tune fits the row, and each of its chimes has time to get to wherever the grid has
// it.
pub spec fn is_within_reach(tune: Tune, grid: [Line], row: Size) -> Bool {
  fits(tune, grid[row])
    and every chime in all_chimes { has_time(chime, tune.place_of(chime), grid, row) }
}

spec fn has_time(chime: Chime, from: Int, grid: [Line], row: Size) -> Bool {
  every other in 0..grid.size {
    every to in 0..chime_count {
      if grid[other][to] == chime { (from - to).abs() <= (row - other).abs() }
    }
  }
}

pub fn reach_in(grid: [Line], row: Size) -> Reach {
  require row < grid.size
  claim result.line == grid[row]
  claim every tune: Tune {
    if is_within_reach(tune, grid, row) { result.admits(tune) }
  }

  claim every rows: List<Tune> {
    if completes(rows, grid) and changes_by_neighbors(rows) { result.admits(rows[row]) }
  }

  spans = [
    span_of(grid, row, 1),
    span_of(grid, row, 2),
    span_of(grid, row, 3),
    span_of(grid, row, 4),
    span_of(grid, row, 5),
  ]
  Reach { spans, line: grid[row] }
}

fn span_of(grid: [Line], row: Size, chime: Chime) -> Span {
  require row < grid.size
  claim every rows: List<Tune> {
    if completes(rows, grid) and changes_by_neighbors(rows) {
      result.first <= rows[row].place_of(chime) <= result.last
    }
  }

  claim every place in 0..chime_count {
    if has_time(chime, place, grid, row) { result.first <= place <= result.last }
  }

  var first = 0, last = chime_count - 1
  for other_row, line in grid {
    invariant every place in 0..chime_count {
      if has_time(chime, place, grid, row) { first <= place <= last }
    }

    invariant every rows: List<Tune> {
      if completes(rows, grid) and changes_by_neighbors(rows) {
        first <= rows[row].place_of(chime) <= last
      }
    }

    place = line.find(chime) else continue
    prove every rows: List<Tune> {
      if completes(rows, grid) and changes_by_neighbors(rows) {
        (rows[row].place_of(chime) - place).abs() <= (row - other_row).abs()
      }
    } by {
      moves_a_place_a_row(rows, chime, min(row, other_row), max(row, other_row))
    }

    distance = (row - other_row).abs()
    first = max(first, place - distance)
    last = min(last, place + distance)
  }

  Span { first, last }
}

proof fn moves_a_place_a_row(rows: [Tune], chime: Chime, from: Int, to: Int) {
  claim if changes_by_neighbors(rows) and 0 <= from <= to < rows.size {
    from - to <= rows[to].place_of(chime) - rows[from].place_of(chime) <= to - from
  }

  if 0 <= from < to { moves_a_place_a_row(rows, chime, from, to - 1) }
}

pub fn Reach.has(self, chime: Chime, place: Place) -> Bool {
  span = @spans[chime - 1]
  span.first <= place <= span.last and (@line[place] is none or @line[place] == chime)
}

pub fn Reach.admits(self, tune: Tune) -> Bool {
  for place in 0..chime_count {
    if not @has(tune.chimes[place], place) { return false }
  }

  true
}

// The tunes that have every chime within its reach, in counting order.
pub fn Reach.tunes(self) -> List<Tune> {
  claim every tune: Tune {
    if @admits(tune) { result.has(tune) }
  }

  @tunes_starting(all_chimes, 0)
}

// Only the first `length` chimes of `start` have been chosen.
fn Reach.tunes_starting(self, start: [Chime; chime_count], length: Size) -> List<Tune> {
  require length <= chime_count
  claim every tune: Tune {
    if @admits(tune) and begins(tune, start, length) { result.has(tune) }
  }

  if length == chime_count {
    return if Tune.of(start) is some(tune) { [tune] } else { [] }
  }

  var found = List<Tune>()
  for chime in 1..=chime_count {
    invariant every tune: Tune {
      if @admits(tune) and begins(tune, start, length) and tune.chimes[length] < chime {
        found.has(tune)
      }
    }

    if not @has(chime, length) or start[..length].has(chime) { continue }
    var longer = start
    longer[length] = chime
    found.append(@tunes_starting(longer, length + 1))
  }

  found
}

spec fn begins(tune: Tune, start: [Chime; chime_count], length: Int) -> Bool {
  every place in 0..chime_count {
    if place < length { tune.chimes[place] == start[place] }
  }
}

// The one place that's left to the chime, if it has just one.
pub fn Reach.only_place(self, chime: Chime) -> Place? {
  claim every tune: Tune {
    if result is some(place) and @admits(tune) { tune.chimes[place] == chime }
  }

  var found: Place? = none
  for place in 0..chime_count {
    if not @has(chime, place) { continue }
    if found is not none { return none }
    found = place
  }

  found
}
