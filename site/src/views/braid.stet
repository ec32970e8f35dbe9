// The threads that follow each chime down a grid. They stretch to fill the element around them.
import ../rules/braid { strands_in }
import ../rules/grid { Line }
import ../rules/tune { chime_count }

pub view Braid(grid: List<Line>) {
  <svg
    class="braid"
    viewBox="0 0 {chime_count * 100} {grid.size * 100}"
    preserveAspectRatio="none"
    aria-hidden="true"
  >
    for strand in strands_in(grid) key strand {
      <g class="strand chime-{strand.chime}" class.leap={strand.is_leap()}>
        <path class="casing" d={strand.path()}/>
        <path class="thread" d={strand.path()}/>
      </g>
    }
  </svg>
}
