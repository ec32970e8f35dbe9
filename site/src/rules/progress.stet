// All that the browser keeps of a player's work.
import json { Json }
import ./door { Door, Street, all_doors }
import ./sheet { Sheet }

pub type Progress {
  pub readonly sheets: Map<Door, Sheet> = Map(),
  pub readonly opened: Set<Door> = Set(),
}
  // No change, not even one that's added later, closes a door or touches the work at two.
  claim every method {
    (every door in old @opened { @opened.has(door) }) and every door: Door, other: Door {
      door == other
        or @sheets.get(door) == old @sheets.get(door)
        or @sheets.get(other) == old @sheets.get(other)
    }
  }

pub Progress is Json

pub fn Progress.new() -> Progress { Progress {} }

pub fn Progress.sheet_at(self, door: Door) -> Sheet { @sheets.get(door) else Sheet {} }

pub fn Progress.opened_on(self, street: Street) -> Int {
  @opened.count(door => door.street == street)
}

// The next door along that hasn't been opened. After the last street comes the first.
pub fn Progress.next_closed(self, after: Door) -> Door? {
  at = all_doors.find(after) else panic("every door is listed")
  (all_doors[at + 1..] + all_doors[..at]).first_where(door => not @opened.has(door))
}

// `seen` is the sheet that the player was looking at when they made the change.
pub fn Progress.record(edit self, door: Door, seen: Sheet, sheet: Sheet, is_solved: Bool) {
  // Work that the player hasn't seen is never replaced, and any other change is recorded.
  spec is_up_to_date = (old @sheets.get(door) else Sheet {}) == seen
  claim if is_up_to_date { @sheets.get(door) == sheet } else { identical(self, old self) }

  // Work at one door never touches another's, and a door that has been opened stays open.
  claim every other: Door {
    if other != door { @sheets.get(other) == old @sheets.get(other) }
  }

  claim every other: Door {
    @opened.has(other)
      == (old @opened.has(other) or (other == door and is_solved and is_up_to_date))
  }

  if @sheet_at(door) != seen { return }
  @sheets[door] = sheet
  if is_solved { @opened.add(door) }
}
