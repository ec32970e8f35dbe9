// What has been written in one scene, and where it belongs. It's what is saved after each move, and
// what Undo brings back.
import ./design { RowCount }
import ./door { Door }
import ./invitation { Invitation }
import ./sheet { Sheet }

pub type Work = street(Door, Sheet) | friend(Invitation, Sheet) | draft(RowCount, Sheet)

pub fn Work.sheet(self) -> Sheet {
  match self {
    :street(_, sheet) | :friend(_, sheet) | :draft(_, sheet) => sheet
  }
}

pub fn Work.with_sheet(self, sheet: Sheet) -> Work {
  match self {
    :street(door, _) => :street(door, sheet)
    :friend(invitation, _) => :friend(invitation, sheet)
    :draft(rows, _) => :draft(rows, sheet)
  }
}
