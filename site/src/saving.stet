// All that the page keeps in the browser. app.stet claims that nothing else writes there.
import storage
import ./rules/door { Door, first_door }
import ./rules/progress { Progress }
import ./rules/sheet { Sheet }

// How often another tab has saved its progress.
pub var outside_changes = 0

live progress_slot = storage.slot("progress", Progress(), on.outside_change: @outside_changes += 1)
live door_slot = storage.slot("last-door", first_door)
live quiet_slot = storage.slot("quiet", false)

pub live progress = @progress_slot.value
pub live last_door = @door_slot.value
pub live is_quiet = @quiet_slot.value

// This changes the newest save and not `progress`, which may be behind what another tab has done.
pub fn record(door: Door, sheet: Sheet, is_solved: Bool) {
  claim Progress.record called

  @progress_slot.change(it => it.record(door, sheet, is_solved))
}

pub fn remember_door(door: Door) { @door_slot.set(door) }

pub fn remember_quiet(is_quiet: Bool) { @quiet_slot.set(is_quiet) }
