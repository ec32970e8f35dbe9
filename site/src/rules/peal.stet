// A peal is a finished table of tunes, which keeps all of the doorbell's rules.
import ./tune { Tune, moves_one_place_at_most }

pub type Peal { pub readonly rows: List<Tune> }
  claim is_peal(@rows)

// Each row is a Tune, so it has each chime once.
pub spec fn is_peal(rows: [Tune]) -> Bool {
  rows.size >= 2 and changes_by_neighbors(rows) and only_ends_match(rows)
}

pub spec fn changes_by_neighbors(rows: [Tune]) -> Bool {
  every row in 1..rows.size {
    rows[row - 1] != rows[row] and moves_one_place_at_most(rows[row - 1], rows[row])
  }
}

pub spec fn only_ends_match(rows: [Tune]) -> Bool {
  every later in 0..rows.size {
    every earlier in 0..later {
      (rows[earlier] == rows[later]) == (earlier == 0 and later == rows.size - 1)
    }
  }
}

pub fn Peal.of(rows: [Tune]) -> Peal? {
  claim (result is not none) == is_peal(rows)
  claim if result is some(peal) { peal.rows == rows }

  if rows.size < 2 { return none }
  for later in 1..rows.size {
    if not rows[later - 1].neighbors().has(rows[later]) { return none }
    for earlier in 0..later {
      are_ends = earlier == 0 and later == rows.size - 1
      if (rows[earlier] == rows[later]) != are_ends { return none }
    }
  }

  Peal { rows }
}
