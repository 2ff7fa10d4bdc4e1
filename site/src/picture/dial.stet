// The meter seen from above, inside the ring of a stopwatch. Upstream is at the top.
import ../rules/meter { Direction }

pub view Dial(turns: F64, progress: F64, direction: Direction) {
  <svg class="dial {direction.name}" viewBox="-50 -50 100 100" aria-hidden="true">
    <circle class="water" r="42"/>
    <circle class="ring" r="47"/>
    <circle
      class="ring elapsed"
      r="47"
      pathLength="1"
      stroke-dasharray="{progress} 1"
      transform="rotate(-90)"
    />
    <path class="vane" d="M -1.5 0 V 24 L -7 28 L 0 41 L 7 28 L 1.5 24 V 0 Z"/>
    // At their true rate the cups would only flicker, so they're drawn turning more slowly.
    <g transform="rotate({24.0 * turns})">
      for cup in 0..6 {
        <path
          class="cup"
          class.marked={cup == 0}
          d="M 0 0 V -12 L 14 -17 L 0 -25 V -12"
          transform="rotate({60 * cup})"
        />
      }
    </g>
    <circle class="cup" r="3"/>
  </svg>
}
