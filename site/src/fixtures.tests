// The doors, tables and sentences that several page tests use. A table is written as `shown` in
// player.tests writes it.

// These are for 1 Larkspur Lane.
pub const first_givens = "12345 .1..5 1..5. ....3 .2... .1.4. 12345"
pub const one_placed = "12345 21..5 1..5. ....3 .2... .1.4. 12345"
pub const two_placed = "12345 21..5 12.5. ....3 .2... .1.4. 12345"
pub const first_answer = "12345 21435 12453 21453 12435 21345 12345"

// Both of these clues are true of that answer.
pub const apart = "Chimes 2 and 5 are never side by side in a tune."
pub const ahead = "Chime 1 always sounds somewhere before chime 5."

// These are for 2 Larkspur Lane.
pub const second_givens = "12345 2.... .2... .15.. .2.5. ...35 12345"
pub const second_answer = "12345 21354 12534 21543 12453 12435 12345"

// These are for 1 Market Row.
pub const market_givens = "12345 ...3. ..... 4..2. 4.... ..... .2..3 .1... 12345"
pub const market_answer = "12345 12435 14253 41523 41253 14235 12453 21435 12345"

// A hard door has this line among its clues.
pub const echo = "At least one step here depends on avoiding an earlier tune."

// It opens the table 12345 ..... ...3. 1...5 12345, with no clue.
pub const friends_link = "/?friend=12345-00000-00030-10005-12345...ca8c35b4"

// A door's address, and a table to fill in there.
pub data Position { address: Text, table: Text }

// Its hint lists four tunes for row 8, two of which have already rung.
pub const four_tunes = Position {
  address: "/?door=echo-26",
  table: "12345 21435 24153 42153 42135 24315 42315 ..... ..... ..... 12345",
}

// No hint has more than seven tunes and five chimes to place. These two do, for rows 2 and 12.
pub const longest_hint_at_top = Position {
  address: "/?door=market-21",
  table: "12345 ..... ....5 ..1.5 ....5 32415 23145 21345 12345",
}

pub const longest_hint_at_bottom = Position {
  address: "/?door=belfry-10",
  table: "12345 21354 12354 13245 31254 31245 3...5 ..... ..... ..... 1.... ..... 12345",
}

// It gives the status line as much as it ever has to say.
pub const longest_status = Position {
  address: "/?door=belfry-7",
  table: "12345 ..24. ..... ..... 1.... ..... ..... ..... ..... 5.2.. 52... ..... 12345",
}
