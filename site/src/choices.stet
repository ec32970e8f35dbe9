// The two choices that the browser remembers. They're kept apart from the player's progress, so
// that saving one can't touch that.
import storage
import ./rules/door { Door, first_door }

live door_slot = storage.slot("last-door", first_door)
pub live last_door = @door_slot.value

pub fn remember_door(door: Door) { @door_slot.set(door) }

live quiet_slot = storage.slot("quiet", false)
pub live is_quiet = @quiet_slot.value

pub fn remember_quiet(is_quiet: Bool) { @quiet_slot.set(is_quiet) }
