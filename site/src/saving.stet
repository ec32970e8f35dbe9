// Keeps the player's work in the browser. app.stet claims that only the functions here write it.
// The streets, friends' doors and the draft have a save each, so damage to one can't cost another.
import storage
import widgets/toasts
import ./rules/door { Door }
import ./rules/draft { Draft }
import ./rules/friends { Friends }
import ./rules/invitation { Invitation }
import ./rules/progress { Progress }
import ./rules/scene { Scene }
import ./rules/sheet { Sheet }
import ./rules/work { Work }

var street_changes = 0
var friend_changes = 0
var draft_changes = 0

// How often another tab has changed the save that has this scene's work.
pub fn outside_changes(scene: Scene) -> Int {
  match scene {
    :street(_) => @street_changes
    :friend(_) => @friend_changes
    :draft => @draft_changes
    :bad_link => 0
  }
}

live slot = storage.slot("progress", Progress(), on.outside_change: @street_changes += 1)
pub live progress = @slot.value

live friends_slot = storage.slot("friends", Friends(), on.outside_change: @friend_changes += 1)
pub live friends = @friends_slot.value

live draft_slot = storage.slot("draft", Draft {}, on.outside_change: @draft_changes += 1)
pub live draft = @draft_slot.value

task warn_if_unreadable {
  run while @slot.is_unreadable
  warn_of_lost("progress")
}

task warn_if_friends_unreadable {
  run while @friends_slot.is_unreadable
  warn_of_lost("list of friends' doors")
}

task warn_if_draft_unreadable {
  run while @draft_slot.is_unreadable
  warn_of_lost("draft")
}

fn warn_of_lost(work: Str) {
  words = "Your saved {work} couldn't be read, so you're starting afresh."
  toasts.show(words, kind: :warning, duration: 0s)
}

pub fn work_at(scene: Scene) -> Work? {
  match scene {
    :street(door) => Work.street(door, @progress.sheet_at(door))
    :friend(invitation) => Work.friend(invitation, @friends.sheet_at(invitation.design))
    :draft => Work.draft(@draft.rows, @draft.sheet)
    :bad_link => none
  }
}

// `solves` says whether the work finishes its puzzle.
pub fn record(work: Work, solves: Bool) {
  match work {
    :street(door, sheet) => record_street(door, sheet, solves)
    :friend(invitation, sheet) => record_friend(invitation, sheet, solves)
    :draft(rows, sheet) => record_draft(@draft.with_table(rows, sheet))
  }
}

// This changes the newest save and not `progress`, which may be behind what another tab has done.
pub fn record_street(door: Door, sheet: Sheet, solves: Bool) {
  claim Progress.record called

  seen = @progress.sheet_at(door)
  @slot.change(it => it.record(door, seen, sheet, solves))
}

pub fn list_friend(invitation: Invitation) {
  claim Friends.list called

  @friends_slot.change(it => it.list(invitation))
}

pub fn record_friend(invitation: Invitation, sheet: Sheet, solves: Bool) {
  claim Friends.record called

  seen = @friends.sheet_at(invitation.design)
  @friends_slot.change(it => it.record(invitation, seen, sheet, solves))
}

pub fn record_draft(changed: Draft) {
  claim Draft.record called

  seen = copy @draft
  @draft_slot.change(it => it.record(seen, changed))
}
