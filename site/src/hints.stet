// The hint that the player has asked for.
import ./game
import ./moves
import ./rules/grid { Line }
import ./rules/hint { Hint, hint_for, is_right }
import ./rules/scene { Scene }
import ./screens

// Taking a head start changes the givens, and so ends a hint.
data Asked { scene: Scene, givens: List<Line>, grid: List<Line>, hint: Hint }

var asked: Asked? = none
pub var is_explained = false

pub live current: Hint? = if @asked is some(it)
    and it.scene == game.scene
    and it.givens == game.givens
    and it.hint.still_helps(it.grid, game.grid) {
  it.hint
} else {
  none
}

// The proofs about following a hint take it to be one for this door's puzzle.
tested claim if @current is some(hint) { game.puzzle is some(puzzle) and is_right(hint, puzzle) }

// Otherwise Undo would bring an old hint back.
task forget_when_done {
  restart on @current
  if @current is none { dismiss() }
}

// Asking again gives more away, unless there's now a mistake to point out first.
pub fn ask() {
  // The table is whatever is saved, so asking can't change it.
  claim never uses Storage.set

  puzzle = game.puzzle else return
  hint = hint_for(puzzle, game.grid) else return
  is_overtaken = @current is some(:step(_)) and hint is :mistake(_, _)
  if @current is not none and not is_overtaken { return explain() }
  @asked = Asked { scene: game.scene, givens: game.givens, grid: game.grid, hint }
  @is_explained = false
  bring_into_view()
}

pub fn explain() {
  claim never uses Storage.set

  @is_explained = true
  bring_into_view()
}

// On a phone the hint stays on the screen with the chimes, so it's the row that has to come.
fn bring_into_view() {
  if screens.is_upright() or screens.is_sideways() {
    if @current is some(hint) { Window.scroll_to("row-{hint.row()}") }
  } else {
    Window.scroll_into_view("hint")
  }
}

// Turning a phone lays the page out afresh. Any other change of size may be the browser's bars
// sliding away as the player scrolls.
task keep_in_view {
  run while @current is not none

  loop {
    was_sideways = screens.is_sideways()
    await Window.wait_for(["resize"])
    if screens.is_sideways() != was_sideways { bring_into_view() }
  }
}

pub fn follow() {
  if @current is some(hint) { moves.follow(hint) }
}

pub fn dismiss() { @asked = none }
