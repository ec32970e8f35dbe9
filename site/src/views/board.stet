// The table of chimes, with the braid behind it.
import icons { Icon }
import ../game
import ../hints
import ../ringing
import ../rules/clue { Clue, ordinal }
import ../rules/grid { Cell, chime_at }
import ../rules/tune { Chime, chime_count }
import ../selection
import ../setting
import ../weaving { Drag }
import ./braid { Braid }
import ./clues { is_broken }
import ./disc { Disc }

pub view Board() {
  <div
    class="board light"
    class.solved={game.is_solved}
    class.choosing={setting.is_choosing}
    style.--rows="{game.grid.size}"
  >
    <div class="loom" class.faint={setting.is_choosing}><Braid grid={game.grid}/></div>
    if setting.is_choosing { <div class="loom"><Braid grid={game.givens}/></div> }
    <div role="grid" aria-label="Tunes">
      for row in 0..game.grid.size { <Row row={row}/> }
    </div>
  </div>
}

pub fn focus_selection() {
  Window.focus("square-{selection.cell.row}-{selection.cell.place}")
}

view Row(row: Size) {
  <div
    role="row"
    id="row-{row}"
    class="tune"
    class.hinted={hints.current?.row() == row}
    class.ringing={ringing.playhead?.row == row}
  >
    <div role="rowheader" class="gutter">
      <span class="row-number">"{row + 1}"</span>
      for clue in game.clues key clue {
        if clue is :swaps(at, pairs) and at == row { <SwapMark clue={clue} pairs={pairs}/> }
      }
    </div>
    for place in 0..chime_count { <Square cell={Cell { row, place }}/> }
    <div role="gridcell" class="gutter">
      <button class="plain bell" aria-label="Ring row {row + 1}" on.click={ringing.ring_row(row)}>
        <Icon name={icons.bell}/>
      </button>
    </div>
  </div>
}

view SwapMark(clue: Clue, pairs: Int) {
  <span
    class="swap-mark"
    class.broken={is_broken(clue)}
    role="img"
    aria-label={clue.text()}
    data-tip={clue.text()}
  >
    {"×".repeat(pairs)}
  </span>
}

view Square(cell: Cell) {
  var drag: Drag? = none
  live placed = chime_at(game.grid, cell)
  live is_given = game.is_given(cell)
  live is_selected = selection.cell == cell
  live is_wrong = @placed is some(chime) and game.faults.any(fault => fault.involves(cell, chime))
  live notes = game.sheet.notes_at(cell)
  live is_in_doubt = setting.verdict == :ambiguous(cell)
  live choice = if setting.is_choosing { choice_text(@is_given, @is_in_doubt) } else { "" }

  <div
    role="gridcell"
    id="square-{cell.row}-{cell.place}"
    class="square"
    tabindex={if @is_selected { 0 } else { -1 }}
    class.sounding={ringing.playhead == cell}
    class.draggable={@placed is not none and not game.is_locked}
    class.given={@is_given}
    class.in-doubt={@is_in_doubt}
    aria-label="Row {cell.row + 1}, {ordinal(cell.place)}: {contents_text(@placed, @notes)}{@choice}"
    aria-readonly={not game.can_change(cell)}
    aria-selected={@is_selected}
    aria-invalid={@is_wrong}
    on.click={
      selection.pick(cell)
      setting.toggle_shown(cell)
    }
    on.keydown={
      if setting.is_choosing and event.key is "Enter" | " " {
        event.prevent_default()
        if not event.repeat { setting.toggle_shown(cell) }
      }
    }
    on.pointerdown={
      if starts_drag(event) and @placed is some(chime) {
        @drag = Drag { chime, start: cell, pointer: event.id }
      }
    }
    on.pointermove={if @drag is some(held) { @drag = held.go_on(event) }}
    on.pointerup={@drag = none}
    on.pointercancel={@drag = none}
    on.lostpointercapture={@drag = none}
  >
    if @placed is some(chime) { <Disc chime={chime}/> } else { <Gap notes={@notes}/> }
  </div>
}

// A finger or a pen in the margin around a chime scrolls the page. The browser reports its first
// move before it takes over, and that can reach the next square.
fn starts_drag(event: PointerEvent) -> Bool {
  is_scrolling = (event.touch or event.pen) and event.target_is_self
  event.button == 0 and not is_scrolling
}

fn contents_text(placed: Chime?, notes: [Chime]) -> Text {
  if placed is some(chime) { return "chime {chime}" }
  if notes.is_empty() { "empty" } else { "maybe {notes.map(chime => "{chime}").join(" or ")}" }
}

table choice_text(is_shown: Bool, is_in_doubt: Bool) -> Str {
  true  | _     => ", shown"
  false | false => ", hidden"
  false | true  => ", hidden, and another table differs here"
}

view Gap(notes: List<Chime>) {
  <span class="gap" class.noted={not notes.is_empty()}>
    for chime in notes { <span class="note chime-{chime}">"{chime}"</span> }
  </span>
}
