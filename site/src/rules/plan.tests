import random { Rng }
import ./design { RowCount }
import ./grid { chime_at }
import ./hint { hint_for }
import ./plain { has_no_repeat, keeps, tables_fitting }
import ./puzzle { Puzzle }
import ./samples { any_round_trip, lines, rows_of, thinned, tunes }
import ./sheet { Sheet }
import ./step { merged }

fn cells_shown_in(grid: [Line]) -> List<Cell> {
  List
    .filled_by(grid.size * 5, at => Cell { row: at / 5, place: at % 5 })
    .filter(cell => chime_at(grid, cell) is not none)
}

fn plan_of(answer: Str, shown: Str, clues: [Clue]) -> Plan {
  Plan(Peal.of(tunes(answer)) else panic("no peal"), Set.of(cells_shown_in(lines(shown))), clues)
}

test "each verdict is given where it applies" {
  short = "12345 21345 21435 12435 12345"
  expect plan_of(short, short, []).verdict() == :nothing_left
  expect plan_of(short, "12345 21345 ..... 12435 12345", []).verdict() == :ready

  answer = "12345 21435 12453 21453 12435 21345 12345"
  shown = "12345 .1..5 1..5. ....3 .2... .1.4. 12345"
  expect plan_of(answer, shown, []).verdict() == :ambiguous(Cell { row: 3, place: 0 })
  expect plan_of(answer, shown, [:apart(2, 5)]).verdict() == :ready

  hard = plan_of("12345 21435 21453 12435 21345 12345", "12345 ....5 .1... 1...5 ..... 12345", [])
  expect hard.verdict() == :too_hard
}

// The street solver stops short here, but the hint solver doesn't.
test "a door is ready if hints finish it" {
  answer = "12345 13245 31254 32154 23154 21354 12345"
  expect plan_of(answer, "12345 ....5 ...5. 32... ..... ..35. 12345", [:apart(1, 4)]).verdict()
    == :ready
}

fn any_plan(rows: Size, percent_shown: Int, edit rng: Rng) -> Plan {
  loop {
    answer = Peal.of(any_round_trip(rows, edit rng)) else continue
    shown = cells_shown_in(thinned(answer.rows, percent_shown, edit rng))
    return Plan(answer, Set.of(shown), rng.sample(possible_clues(rows), rng.below(12)))
  }
}

test "verdicts, decoys and true clues agree with the plain rules" (seed: u32) {
  set_time_limit(120s)
  var rng = random.new(seed)
  plan = any_plan(5 + rng.below(4), [20, 30, 40, 50, 60, 95][rng.below(6)], edit rng)
  (givens, answer) = (rows_of(plan.design.givens), rows_of(plan.answer.rows.map(line_of)))
  if_repeating = tables_fitting(givens, plan.design.clues)
  tables = if_repeating.filter(has_no_repeat)
  match plan.verdict() {
    :nothing_left => expect givens == answer
    :ambiguous(Cell { row, place }) =>
      expect givens[row][place] == '.' and tables.any(it => it[row][place] != answer[row][place])
    :too_hard | :ready => expect givens != answer and tables == [answer]
  }

  if plan.design.puzzle() is some(puzzle) {
    expect (puzzle.decoy is not none) == (if_repeating.size > 1)
  }

  for clue in possible_clues(answer.size) {
    is_true = List.filled_by(answer.size - 1, at => keeps(clue, answer[..at + 1], answer[at + 1]))
    expect plan.true_clues().has(clue) == not is_true.has(false)
  }
}

fn showing_too(plan: Plan, cells: [Cell]) -> Plan {
  Plan(plan.answer, Set.of(cells_shown_in(plan.design.givens) + cells), plan.design.clues)
}

test "Show enough makes a door ready, with no chime to spare, and never short of a hint" (
  rows: RowCount,
  seed: u32,
) {
  set_time_limit(240s)
  var rng = random.new(seed)
  plan = any_plan(rows, rng.below(25), edit rng)
  added = plan.enough()
  expect added.is_empty() == (plan.verdict() == :ready)
  for cell in added {
    expect showing_too(plan, added.filter(it => it != cell)).verdict() != :ready
  }

  ready = showing_too(plan, added)
  expect ready.verdict() == :ready
  puzzle = ready.design.puzzle() else panic("no puzzle")

  // One player follows the hints, and another puts in the right chimes in any order.
  var grid = copy puzzle.givens
  while hint_for(puzzle, grid) is some(:step(step)) {
    grid[step.row] = merged(grid[step.row], step.found)
  }

  expect grid == plan.answer.rows.map(line_of)
  grid = copy puzzle.givens
  var gaps = gap_cells(grid)
  rng.shuffle(edit gaps)
  for cell in gaps {
    expect hint_for(puzzle, grid) is some(:step(_))
    grid[cell.row][cell.place] = plan.answer.rows[cell.row].chimes[cell.place]
  }
}

// The table that a player ends with, who has these chimes and then only follows hints.
fn after_every_hint(puzzle: Puzzle, cells: [Cell]) -> List<Line> {
  var sheet = Sheet {}
  for cell in cells {
    sheet.place(cell, puzzle.answer.rows[cell.row].chimes[cell.place])
  }

  while hint_for(puzzle, sheet.over(puzzle.givens)) is some(hint) {
    sheet = hint.followed_on(sheet)
  }

  sheet.over(puzzle.givens)
}

test "showing one more chime of a ready door leaves it ready, since hints still finish it" (
  seed: u32,
) {
  set_time_limit(240s)
  var rng = random.new(seed)
  plan = any_plan(5 + rng.below(4), rng.below(25), edit rng)
  ready = showing_too(plan, plan.enough())
  puzzle = ready.design.puzzle() else panic("no puzzle")
  gaps = gap_cells(puzzle.givens)
  for cell in gaps {
    expect after_every_hint(puzzle, [cell]) == plan.answer.rows.map(line_of)
    easier = showing_too(ready, [cell])
    expect easier.verdict() == if gaps.size > 1 { :ready } else { :nothing_left }
    expect easier.enough() == []
  }
}
