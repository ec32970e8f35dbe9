// All that the browser keeps of the doors that came in links.
import json { Json }
import ./design { Design }
import ./invitation { Invitation, Name }
import ./sheet { Sheet }

pub data Friend is Json { name: Name, sheet: Sheet = Sheet {}, is_solved: Bool = false }

pub type Friends { pub readonly doors: Map<Design, Friend> = Map() }
  // No change, not even one that's added later, loses a door, puts its light out, or touches two.
  claim every method {
    (every design, was in old @doors {
      @doors.get(design) is some(now) and (now.is_solved or not was.is_solved)
    })
      and every design: Design, other: Design {
        design == other
          or @doors.get(design) == old @doors.get(design)
          or @doors.get(other) == old @doors.get(other)
      }
  }

pub Friends is Json

pub fn Friends.new() -> Friends { Friends {} }

pub fn Friends.sheet_at(self, design: Design) -> Sheet { @doors.get(design)?.sheet else Sheet {} }

pub fn Friends.is_solved(self, design: Design) -> Bool { @doors.get(design)?.is_solved else false }

// Lists the door under this name, and changes no work.
pub fn Friends.list(edit self, invitation: Invitation) {
  claim @doors.get(invitation.design)?.name == invitation.name
  claim every design: Design {
    @sheet_at(design) == old @sheet_at(design) and @is_solved(design) == old @is_solved(design)
  }

  @doors.get_or_insert(invitation.design, Friend { name: invitation.name }).name = invitation.name
}

// `seen` is the sheet that the player was looking at when they made the change.
pub fn Friends.record(edit self, invitation: Invitation, seen: Sheet, sheet: Sheet, solves: Bool) {
  // Work that the player hasn't seen is never replaced, and any other change is recorded.
  spec design = invitation.design
  claim if old @sheet_at(design) == seen {
    @sheet_at(design) == sheet and @is_solved(design) == (solves or old @is_solved(design))
  } else {
    identical(self, old self)
  }

  claim every other: Design {
    if other != design { @doors.get(other) == old @doors.get(other) }
  }

  if @sheet_at(invitation.design) != seen { return }
  edit friend = @doors.get_or_insert(invitation.design, Friend { name: invitation.name })
  friend.sheet = sheet
  if solves { friend.is_solved = true }
}
