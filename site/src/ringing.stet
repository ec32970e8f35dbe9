// Plays chimes, rows and the whole table.
import ./choices
import ./game
import ./rules/grid { Cell, chime_at }
import ./rules/tune { Chime, chime_count }
import ./speaker { Speaker }

const beat = 260ms

// The square that's sounding now.
pub var playhead: Cell? = none

// How often each chime has been struck. Its tube swings whenever that changes.
pub var strikes = [0; chime_count]

// This silences only what the page plays by itself. A bell that's pressed always rings.
pub live is_quiet = choices.is_quiet

pub fn toggle_quiet() {
  choices.remember_quiet(not @is_quiet)
  stop()
}

// Answers the player's placing of a chime.
pub fn echo(chime: Chime) {
  if @is_quiet { @strikes[chime - 1] += 1 } else { strike(chime) }
}

fn strike(chime: Chime) {
  @strikes[chime - 1] += 1
  Speaker.strike(chime)
}

pub fn ring_row(row: Size) { ring(row, row) }

var visitors = 0

// The doorbell plays each visitor the next tune. The last row is the first again, so it's left out.
pub fn ring_for_visitor() {
  ring_row(@visitors % (game.grid.size - 1))
  @visitors += 1
}

pub fn leave_door() {
  stop()
  @visitors = 0
}

pub fn toggle_table() {
  if @is_ringing { stop() } else { ring(0, game.grid.size - 1) }
}

// The pause lets the chime that finished the table be heard first.
pub fn ring_to_celebrate() {
  if not @is_quiet { ring(0, game.grid.size - 1, after: 3 * beat) }
}

pub live is_ringing = ring.running

pub fn stop() {
  ring.stop()
  @playhead = none
}

action ring(first_row: Size, last_row: Size, after: Duration = 0ms) {
  restart if running

  @playhead = none
  if after > 0ms { await sleep(after) }
  for row in first_row..=last_row {
    // The draft can lose rows while it's being rung.
    if row >= game.grid.size { break }

    // A beat's rest sets each tune apart from the one before it.
    if row > first_row { await sleep(beat) }
    for place in 0..chime_count {
      cell = Cell { row, place }
      @playhead = cell
      if chime_at(game.grid, cell) is some(chime) { strike(chime) } else { Speaker.knock() }
      await sleep(beat)
    }
  }

  @playhead = none
}
