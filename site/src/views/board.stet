// The table of chimes, with the braid behind it.
import ../game
import ../rules/braid { strands_in }
import ../rules/clue { Clue, ordinal }
import ../rules/grid { Cell, chime_at }
import ../rules/tune { chime_count }
import ./chime { Disc }

pub view Board() {
  <div class="board light" style.--rows="{game.grid.size}">
    <Braid/>
    <div role="grid" aria-label="Tunes">
      for row in 0..game.grid.size { <Row row={row}/> }
    </div>
  </div>
}

view Braid() {
  <svg
    class="braid"
    viewBox="0 0 {chime_count * 100} {game.grid.size * 100}"
    preserveAspectRatio="none"
    aria-hidden="true"
  >
    for strand in strands_in(game.grid) key strand {
      <g class="strand chime-{strand.chime}" class.leap={strand.is_leap()}>
        <path class="casing" d={strand.path()}/>
        <path class="thread" d={strand.path()}/>
      </g>
    }
  </svg>
}

view Row(row: Size) {
  <div role="row" class="tune">
    <div role="rowheader" class="gutter">
      <span class="row-number">"{row + 1}"</span>
      for clue in game.puzzle.clues key clue {
        if clue is :swaps(at, pairs) and at == row { <SwapMark clue={clue} pairs={pairs}/> }
      }
    </div>
    for place in 0..chime_count { <Square cell={Cell { row, place }}/> }
  </div>
}

view SwapMark(clue: Clue, pairs: Int) {
  <span class="swap-mark" role="img" aria-label={clue.text()} data-tip={clue.text()}>
    {"×".repeat(pairs)}
  </span>
}

view Square(cell: Cell) {
  live placed = chime_at(game.grid, cell)
  live is_given = game.is_given(cell)
  live contents = if @placed is some(chime) { "chime {chime}" } else { "empty" }

  <div
    role="gridcell"
    class="square"
    class.given={@is_given}
    aria-label="Row {cell.row + 1}, {ordinal(cell.place)}: {@contents}"
    aria-readonly={@is_given}
  >
    if @placed is some(chime) { <Disc chime={chime}/> } else { <span class="gap"></span> }
  </div>
}
