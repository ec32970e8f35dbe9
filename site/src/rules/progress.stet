// All that the browser keeps of a player's work.
import json { Json }
import ./door { Door, Street, all_doors }
import ./sheet { Sheet }

pub type Progress {
  pub readonly sheets: Map<Door, Sheet> = Map(),
  pub readonly solved: Set<Door> = Set(),
}
  // No change, not even one that's added later, puts a light out or touches the work at two doors.
  claim every method {
    (every door in old @solved { @solved.has(door) }) and every door: Door, other: Door {
      door == other
        or @sheets.get(door) == old @sheets.get(door)
        or @sheets.get(other) == old @sheets.get(other)
    }
  }

// Browsers already hold saves that say "opened".
pub Progress is Json { solved as "opened" }

pub fn Progress.new() -> Progress { Progress {} }

pub fn Progress.sheet_at(self, door: Door) -> Sheet { @sheets.get(door) else Sheet {} }

pub fn Progress.is_solved(self, door: Door) -> Bool { @solved.has(door) }

pub fn Progress.solved_on(self, street: Street) -> Int {
  @solved.count(door => door.street == street)
}

// The next door along that hasn't been solved. After the last street comes the first.
pub fn Progress.next_unsolved(self, after: Door) -> Door? {
  at = all_doors.find(after) else panic("every door is listed")
  (all_doors[at + 1..] + all_doors[..at]).first_where(door => not @is_solved(door))
}

// `seen` is the sheet that the player was looking at when they made the change.
pub fn Progress.record(edit self, door: Door, seen: Sheet, sheet: Sheet, solves: Bool) {
  // Work that the player hasn't seen is never replaced, and any other change is recorded.
  spec is_up_to_date = (old @sheets.get(door) else Sheet {}) == seen
  claim if is_up_to_date { @sheets.get(door) == sheet } else { identical(self, old self) }

  // Work at one door never touches another's, and a door that has been solved stays so.
  claim every other: Door {
    if other != door { @sheets.get(other) == old @sheets.get(other) }
  }

  claim every other: Door {
    @solved.has(other) == (old @solved.has(other) or (other == door and solves and is_up_to_date))
  }

  if @sheet_at(door) != seen { return }
  @sheets[door] = sheet
  if solves { @solved.add(door) }
}
