// Puts hints into words. A nudge says where to look, and an explanation gives the step away.
import ./clue { ordinal }
import ./hint { Hint }
import ./shortlist { Objection }
import ./step { Step }

pub fn nudge(hint: Hint) -> Text {
  row = hint.row() + 1
  match hint {
    :mistake(_, _) => "One of your chimes in row {row} isn't in the answer."
    :step(Step { reason: :only_place(chime), .. }) =>
      "Look at row {row}. Where can chime {chime} get to?"
    :step(Step { reason: :shortlist(options), .. }) => {
      objections = options.filter_map(option => option.objection)
      "Look at row {row}. {question_for(objections, hint.row())}"
    }
  }
}

fn question_for(objections: [Objection], row: Size) -> Str {
  if objections.any(it => it is :strands(_)) {
    "For each tune that could go there, try the rows above and below."
  } else if objections.any(it => it is :repeats(other) and other > row) {
    "Of the tunes that could go there, which are already in another row?"
  } else if objections.any(it => it is :repeats(_)) {
    "Of the tunes that could go there, which have already rung?"
  } else if objections.is_empty() {
    "Which swaps could join it to the rows around it?"
  } else {
    "Of the tunes that could go there, which keep the clues?"
  }
}

pub fn explanation(hint: Hint) -> Text {
  row = hint.row() + 1
  match hint {
    :mistake(cell, chime) =>
      "In the answer, chime {chime} doesn't sound {ordinal(cell.place)} in row {row}."
    :step(Step { reason: :only_place(_), .. }) => "A chime moves one place a row at most, and every other spot in row {row} is taken or out of its reach."
    :step(Step { reason: :shortlist(options), .. }) => "Given the chimes around it, swaps can bring just {options.size.with_noun("tune", "tunes")} to row {row}."
  }
}

pub fn conclusion(step: Step) -> Text {
  var parts = List<Text>()
  for place, found in step.found {
    if found is some(chime) { parts.push("chime {chime} is {ordinal(place)}") }
  }

  last = parts.pop() else panic("a step places a chime")
  if parts.is_empty() { "So {last}." } else { "So {parts.join(", ")} and {last}." }
}

// Why a tune is crossed out of this row's shortlist.
pub fn objection_text(objection: Objection, row: Size) -> Text {
  match objection {
    :breaks(:apart(a, b)) => "{a} is next to {b}"
    :breaks(:ahead(a, b)) => "{b} is before {a}"
    :breaks(:never_at(chime, place)) => "{chime} is {ordinal(place)}"
    :breaks(:restless(chime)) => "{chime} would stay put"
    :breaks(:swaps(at, pairs)) =>
      "breaks the {"×".repeat(pairs)} {if at == row { "above" } else { "below" }}"
    :repeats(earlier) if earlier < row => "already rang in row {earlier + 1}"
    :repeats(later) => "rings later, in row {later + 1}"
    :strands(neighbor) => "leaves no tune for row {neighbor + 1}"
  }
}
