// Keeps the player's progress in the browser. app.stet claims that only `record` writes it.
import storage
import widgets/toasts
import ./rules/door { Door }
import ./rules/progress { Progress }
import ./rules/sheet { Sheet }

// How often another tab has saved.
pub var outside_changes = 0

live slot = storage.slot("progress", Progress(), on.outside_change: @outside_changes += 1)
pub live progress = @slot.value

task warn_if_unreadable {
  run while @slot.is_unreadable

  toasts.show(
    "Your saved progress couldn't be read, so you're starting afresh.",
    kind: :warning,
    duration: 0s,
  )
}

// This changes the newest save and not `progress`, which may be behind what another tab has done.
pub fn record(door: Door, sheet: Sheet, is_solved: Bool) {
  claim Progress.record called

  seen = @progress.sheet_at(door)
  @slot.change(it => it.record(door, seen, sheet, is_solved))
}
