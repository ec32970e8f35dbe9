import random
import ./samples { any_round_trip, lines, thinned }

fn anns_door() -> Invitation {
  givens = lines("12345 .1..5 1..5. ....3 .2... .1.4. 12345")
  Invitation { design: Design(givens, [:apart(2, 5)]), name: "Ann" }
}

// Links that have been sent have to go on opening.
test "a link's code doesn't change" {
  clues: List<Clue> = [:swaps(4, 1), :restless(1), :never_at(5, 0), :ahead(3, 5), :apart(2, 5)]
  design = Design(lines("12345 21345 ..... 1.4.5 12345"), clues + [Clue.swaps(2, 2)])
  expect Invitation { design, name: "Zoë" }.code()
    == "12345-21345-00000-10405-12345.a25-b35-n51-r1-xx2-x4.5a6fc3ab.14aa8535"
}

test "any invitation reads back from its code" (seed: u32, rows: RowCount, name: Name) {
  var rng = random.new(seed)
  givens = thinned(any_round_trip(rows, edit rng), 40, edit rng)
  clues = rng.sample(possible_clues(rows), rng.below(60))
  invitation = Invitation { design: Design(givens, clues), name }
  expect invitation.design.clues.size == clues.size
  expect Invitation.from_code(invitation.code()) == invitation
}

test "a code that's cut short anywhere, or has any character changed, can't be read" {
  code = anns_door().code()
  expect Invitation.from_code(code) == anns_door()
  for at in 0..code.size {
    expect Invitation.from_code(code[..at]) is none
    other = if code[at] == '1' { "2" } else { "1" }
    expect Invitation.from_code("{code[..at]}{other}{code[at + 1..]}") is none
  }
}

test "a code with the right checksum still has to hold what a setter could have chosen" {
  rows = "12345-21345-00000-12435-12345"
  expect Invitation.from_code(sealed("{rows}.a25-xx4.{"41".repeat(30)}")) is not none
  body = each(
    "12345-00000-12345..",
    "12345{"-00000".repeat(12)}-12345..",
    "12345-21345-00600-12435-12345..",
    "12345-21345-0000-12435-12345..",
    "{rows}.a22.",
    "{rows}.b33.",
    "{rows}.x0.",
    "{rows}.x5.",
    "{rows}.a25-.",
    "{rows}..ff",
    "{rows}..{"41".repeat(31)}",
    "{rows}.",
    "{rows}...",
  )

  expect Invitation.from_code(sealed(body)) is none
}

test "no text breaks the reader" (body: Text) { _ = Invitation.from_code(sealed(body)) }

test "a blank name stands for a friend's, and any other is kept as it was typed" {
  expect title_for(each("", "  ", "\u{a0}\u{3000}")) == "A friend's door"
  expect title_for(" Ann  B") == " Ann  B"
}
