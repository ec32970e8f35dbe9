// A tune is one order of the five chimes, and a change turns one tune into the next.

pub const chime_count = 5

pub type Chime = Int where 1 <= it <= chime_count

// A position in a tune, where 0 sounds first.
pub type Place = Int where 0 <= it < chime_count

pub const all_chimes: [Chime; chime_count] = [1, 2, 3, 4, 5]

pub type Tune { pub readonly chimes: [Chime; chime_count] }
  // Every tune has each chime once.
  claim has_each_chime_once(@chimes)

pub spec fn has_each_chime_once(chimes: [Chime; chime_count]) -> Bool {
  (every chime in all_chimes {
    any place in 0..chime_count { chimes[place] == chime }
  })
    and every later in 0..chime_count {
      every earlier in 0..later { chimes[earlier] != chimes[later] }
    }
}

// Every table starts and ends on this tune.
pub const home_tune = Tune { chimes: all_chimes }

pub fn Tune.of(chimes: [Chime; chime_count]) -> Tune? {
  claim (result is not none) == has_each_chime_once(chimes)
  claim if result is some(tune) { tune.chimes == chimes }

  if all_chimes.all(chime => chimes.has(chime)) { Tune { chimes } } else { none }
}

pub fn Tune.place_of(self, chime: Chime) -> Place {
  claim @chimes[result] == chime

  @chimes.find(chime) else panic("a tune has every chime")
}

// The tune as people write it, such as "2 1 3 5 4".
pub fn Tune.text(self) -> Text { @chimes.map(chime => "{chime}").join(" ") }

// Five chimes have room for two pairs at most.
pub type Pairs = Int where 1 <= it <= 2

// The seven ways to swap one or more neighboring pairs, named by the places that swap. `sources`
// says which place each chime of the next tune comes from.
pub table Change | sources: [Place; chime_count] | pairs: Pairs {
  swap_12        | [1, 0, 2, 3, 4]               | 1
  swap_23        | [0, 2, 1, 3, 4]               | 1
  swap_34        | [0, 1, 3, 2, 4]               | 1
  swap_45        | [0, 1, 2, 4, 3]               | 1
  swap_12_34     | [1, 0, 3, 2, 4]               | 2
  swap_12_45     | [1, 0, 2, 4, 3]               | 2
  swap_23_45     | [0, 2, 1, 4, 3]               | 2
}

// Making the same change twice gives the first tune back, so this also looks up the table.
pub fn Tune.after(self, change: Change) -> Tune {
  [a, b, c, d, e] = change.sources
  Tune { chimes: [@chimes[a], @chimes[b], @chimes[c], @chimes[d], @chimes[e]] }
}

// The seven tunes that are one change away, which can go in the row above or the row below.
pub fn Tune.neighbors(self) -> List<Tune> {
  // The two ways of putting the rule agree: to swap neighbors is to change the order while no
  // chime moves more than one place.
  claim every next: Tune {
    result.has(next) == (self != next and moves_one_place_at_most(self, next))
  }

  claim every above: Tune {
    if self != above and moves_one_place_at_most(above, self) { result.has(above) }
  }

  prove every next: Tune {
    if self != next and moves_one_place_at_most(self, next) {
      Change.all.any(change => @after(change) == next)
    }
  } by {
    small_moves_are_swaps(self, next)
  }

  Change.all.map(change => @after(change))
}

// Whether the other tune is one of this one's neighbors. It's quicker than listing them.
pub fn Tune.is_beside(self, other: Tune) -> Bool {
  claim result == (self != other and moves_one_place_at_most(self, other))

  for place in 0..chime_count {
    chime = @chimes[place]
    is_near = other.chimes[place] == chime
      or (place > 0 and other.chimes[place - 1] == chime)
      or (place < chime_count - 1 and other.chimes[place + 1] == chime)
    if not is_near { return false }
  }

  self != other
}

proof fn small_moves_are_swaps(tune: Tune, next: Tune) {
  claim if tune != next and moves_one_place_at_most(tune, next) {
    Change.all.any(change => tune.after(change) == next)
  }

  if tune == next or not moves_one_place_at_most(tune, next) { return }
  (from, to) = (tune.chimes, next.chimes)
  prove to[0] == from[0] or to[0] == from[1]
  prove to[1] == from[0] or to[1] == from[1] or to[1] == from[2]
  prove to[2] == from[1] or to[2] == from[2] or to[2] == from[3]
  prove to[3] == from[2] or to[3] == from[3] or to[3] == from[4]
  prove to[4] == from[3] or to[4] == from[4]
}

pub spec fn moves_one_place_at_most(tune: Tune, next: Tune) -> Bool {
  every from in 0..chime_count {
    every to in 0..chime_count {
      if tune.chimes[from] == next.chimes[to] { -1 <= to - from <= 1 }
    }
  }
}
