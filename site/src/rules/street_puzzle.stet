// Makes the puzzle for each door on the streets. The door is the seed, so everyone gets the same
// one, and any change in what's drawn at random would change it. The work here only proposes, and
// `Puzzle.for_street` decides.
import random { Rng }
import ./clue { Clue, ClueKind, chimes_moved, kind_of, possible_clues }
import ./door { Door, Street }
import ./grid { Cell, Line, empty_line, gaps_in, line_of }
import ./peal { Peal }
import ./puzzle { Puzzle }
import ./reach { reach_in }
import ./shortlist { Skill }
import ./street_solver { solve_for_street }
import ./tune { Chime, Tune, all_chimes, chime_count, home_tune }

pub fn puzzle_at(door: Door) -> Puzzle {
  // On the harder streets, the answer can't be found without avoiding an earlier tune.
  claim if door.street is :echo | :belfry { result.decoy is not none }

  var rng = random.stream(Int(door.street), door.number)
  loop {
    puzzle = propose(door.street, edit rng) else continue
    if puzzle.decoy is not none or not door.street.skill.avoids_repeats { return puzzle }
  }
}

fn propose(street: Street, edit rng: Rng) -> Puzzle? {
  answer = try wander(street.rows, edit rng)
  if not is_lively(answer.rows) { return none }
  sentences = pick_sentences(answer.rows, street.sentences, edit rng)
  if sentences.size < street.fewest_sentences() { return none }
  marks = rng.sample(marks_for(answer.rows), street.marks)
  givens = thin_out(answer.rows, sentences + marks, street, edit rng)
  clues = needed_clues(givens, sentences + marks, street.skill)
  if clues.count(clue => not clue.is_mark()) < street.fewest_sentences() { return none }
  if street.skill.looks_ahead and can_finish(givens, clues, :memory) { return none }
  Puzzle.for_street(givens, clues, street.skill)
}

// Makes changes at random, without going too far to get home. It's none if it gets cornered.
fn wander(row_count: Size, edit rng: Rng) -> Peal? {
  var ends = List.filled(row_count, empty_line)
  ends[row_count - 1] = line_of(home_tune)
  var rows: List<Tune> = [home_tune]
  for row in 1..row_count - 1 {
    reach = reach_in(ends, row)
    choices = rows[row - 1].neighbors().filter(tune => reach.admits(tune) and not rows.has(tune))
    rows.push(try rng.choice(choices))
  }

  rows.push(home_tune)
  Peal.of(rows)
}

// A braid is dull if a thread hangs straight, if none goes far, or if most of its changes swap just
// one pair.
fn is_lively(rows: [Tune]) -> Bool {
  trips = all_chimes.map(chime => farthest_trip(rows, chime))
  double_swaps = marks_for(rows).count(mark => mark is :swaps(_, 2))
  not trips.has(0)
    and trips.any(trip => trip >= min(rows.size / 3, 3))
    and 2 * double_swaps >= rows.size - 1
}

fn farthest_trip(rows: [Tune], chime: Chime) -> Int {
  rows.map(tune => (tune.place_of(chime) - home_tune.place_of(chime)).abs()).max() else 0
}

fn marks_for(rows: [Tune]) -> List<Clue> {
  List.filled_by(rows.size - 1, above => {
    Clue.swaps(above + 1, chimes_moved(rows[above], rows[above + 1]) / 2)
  })
}

// Picks true clues, each of a different kind. Two chimes that keep apart come first, if any do.
fn pick_sentences(rows: [Tune], count: Int, edit rng: Rng) -> List<Clue> {
  possible = possible_clues(rows.size)
  var kinds: List<ClueKind> = [:apart, :ahead, :never_at, :restless]
  rng.shuffle(edit kinds[1..])
  var picked = List<Clue>()
  for kind in kinds {
    if picked.size == count { break }
    choices = possible.filter(clue => kind_of(clue) == kind and clue.holds_in(rows))
    if rng.choice(choices) is some(clue) { picked.push(clue) }
  }

  picked
}

// Takes chimes out of the answer in a random order, wherever the rest are enough to find them
// again.
fn thin_out(rows: [Tune], clues: [Clue], street: Street, edit rng: Rng) -> List<Line> {
  var cells = List<Cell>()
  for row in 1..rows.size - 1 {
    for place in 0..chime_count { cells.push(Cell { row, place }) }
  }

  rng.shuffle(edit cells)
  var grid = rows.map(line_of)
  for cell in cells {
    if cells.size - gaps_in(grid) <= street.givens { break }
    grid[cell.row][cell.place] = none
    if not can_finish(grid, clues, street.skill) {
      grid[cell.row][cell.place] = rows[cell.row].chimes[cell.place]
    }
  }

  grid
}

// Marks are dropped first, since a clue in words is more fun to use.
fn needed_clues(givens: [Line], clues: [Clue], skill: Skill) -> List<Clue> {
  var needed: List<Clue> = clues
  for clue in reverse clues {
    others = needed.filter(it => it != clue)
    if can_finish(givens, others, skill) { needed = others }
  }

  needed
}

fn can_finish(grid: [Line], clues: [Clue], skill: Skill) -> Bool {
  gaps_in(solve_for_street(grid, clues, skill)) == 0
}
