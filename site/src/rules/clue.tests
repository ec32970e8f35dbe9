import random
import ./door { all_doors }
import ./grid { line_of }
import ./plain { ordinal_of, places }
import ./samples { rows_of, tune, tunes }
import ./street_puzzle { puzzle_at }

test "each clue about one tune allows just what its words say" {
  expect Clue.apart(2, 5).text() == "Chimes 2 and 5 are never side by side in a tune."
  expect Clue.apart(2, 5).allows(tune("21534"))
  expect not Clue.apart(2, 5).allows(tune("12534")) and not Clue.apart(2, 5).allows(tune("15234"))

  expect Clue.ahead(1, 4).text() == "Chime 1 always sounds somewhere before chime 4."
  expect Clue.ahead(1, 4).allows(tune("21354")) and not Clue.ahead(1, 4).allows(tune("24135"))

  expect Clue.never_at(3, 4).text() == "Chime 3 never sounds last."
  expect Clue.never_at(3, 4).allows(tune("12435")) and not Clue.never_at(3, 4).allows(tune("12453"))
}

test "each clue about changes allows just what its words say" {
  rows = tunes("12345 21435 12435 12345")
  expect Clue.restless(2).text() == "Chime 2 moves at every change."
  expect Clue.restless(2).holds_in(rows[..3]) and not Clue.restless(2).holds_in(rows)

  expect Clue.swaps(1, 2).text() == "Two pairs swap between rows 1 and 2."
  expect Clue.swaps(1, 2).holds_in(rows) and not Clue.swaps(1, 1).holds_in(rows)
  expect Clue.swaps(2, 1).text() == "One pair swaps between rows 2 and 3."
  expect Clue.swaps(2, 1).holds_in(rows) and not Clue.swaps(2, 2).holds_in(rows)
}

// Judges a table by a clue's sentence alone, as a player has to.
fn bears_out(table: [Tune], sentence: Str) -> Bool {
  rows = rows_of(table.map(line_of))
  words = sentence.strip_suffix(".") else panic("a sentence ends in a period")
  numbers = words.split(' ').list().filter_map(word => word.to_int())
  (a, b) = (numbers[0], numbers[numbers.size - 1])
  if words.starts_with("Chimes") and words.contains("never") {
    // "Ring all" plays one row after another, and that counts unless the sentence says otherwise.
    passages: List<Text> = if words.ends_with("in a tune") { rows } else { [rows.join("")] }
    passages.all(heard => not heard.contains("{a}{b}") and not heard.contains("{b}{a}"))
  } else if words.contains("always sounds somewhere before") {
    rows.all(row => row.cut_text("{b}").0.contains("{a}"))
  } else if places.first_where(at => words.ends_with("never sounds {ordinal_of(at)}")) is some(at) {
    rows.all(row => row.find_bytes("{a}") != at)
  } else if words.ends_with("moves at every change") {
    places.all(at => not rows.map(row => row[at..at + 1]).join("").contains("{a}{a}"))
  } else if words.contains("between rows") {
    moved = places.count(at => rows[a - 1][at] != rows[b - 1][at])
    moved == if words.starts_with("One pair") { 2 } else { 4 }
  } else {
    panic("this can't read: {sentence}")
  }
}

test "read as written, each clue allows its door's answer, and just the tables that its rule does" {
  set_time_limit(120s)
  var rng = random.new(1)
  for door in all_doors {
    puzzle = puzzle_at(door)
    for clue in puzzle.clues { expect bears_out(puzzle.answer.rows, clue.text()) }

    // Each of these follows the answer down to some row, and then wanders off.
    for kept in 1..puzzle.answer.rows.size {
      var rows: List<Tune> = copy puzzle.answer.rows[..kept]
      while rows.size < puzzle.answer.rows.size {
        rows.push(rows[rows.size - 1].after(Change.all[rng.below(Change.all.size)]))
      }

      for clue in puzzle.clues { expect bears_out(rows, clue.text()) == clue.holds_in(rows) }
    }
  }
}
