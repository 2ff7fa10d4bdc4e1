// The valley behind the tape. The river's surface is honest, so a trainee can learn to read it.
import random
import ../rules/river { Patch, River }
import ./frame { Point, bank_top, depth_y, mark_x, path, tape_x, upstream }

const fleck_count = 90
const flecks_per_arrow = 3
const tree_count = 26

pub view Landscape(river: River, rise: F64) {
  <defs>
    <linearGradient id="sky" x2="0" y2="1">
      <stop offset="0" stop-color="#a9d3e0"/>
      <stop offset="1" stop-color="#fbefd0"/>
    </linearGradient>
    <linearGradient id="meadow" x2="0" y2="1">
      <stop offset="0" stop-color="#b5c47e"/>
      <stop offset="1" stop-color="#78a04f"/>
    </linearGradient>
    <linearGradient id="surface" x2="0" y2="1">
      <stop offset="0" stop-color="#e2f0e6"/>
      <stop offset="0.35" stop-color="#8fc6cb"/>
      <stop offset="1" stop-color="#4697a6"/>
    </linearGradient>
  </defs>
  <rect width={frame.width} height="140" fill="url(#sky)"/>
  <circle class="sun" cx="668" cy="46" r="24"/>
  <path class="cloud" d="M 300 44 h 110 M 335 32 h 50 M 690 58 h 90 M 90 26 h 70"/>
  <path
    class="far-hills"
    d="M 0 72 Q 90 30 190 62 T 360 66 Q 430 44 510 84 Q 590 58 660 78 T 830 52 T 1000 60 V 140 H 0 Z"
  />
  <path
    class="near-hills"
    d="M 0 84 Q 150 66 300 100 T 520 124 Q 640 94 780 96 T 1000 78 V 140 H 0 Z"
  />
  <path d="M 0 118 Q 250 122 500 130 Q 750 120 1000 116 V 320 H 0 Z" fill="url(#meadow)"/>
  <path class="shore" d={course(river, 48.0)}/>
  <path d={course(river, 0.0)} fill="url(#surface)"/>
  for weed in river.weeds key weed.center.bits() { <Weed river={river} weed={weed}/> }
  <Foam river={river}/>
  for eddy in river.eddies key eddy.center.bits() { <Rock river={river} eddy={eddy}/> }
  <Arrows river={river} rise={rise}/>
  <Trees river={river}/>
}

// The outline of the river, which runs straight past the tape and meanders in the distance.
fn course(river: River, spread: F64) -> Text {
  near = bank(mark_x(river, river.near_edge) - spread)
  far = bank(mark_x(river, river.far_edge) + spread)
  path(near + far.reversed())
}

fn bank(x: F64) -> List<Point> {
  List.filled_by(91, i => {
    scale = 1.0 - F64(i) / 100.0
    remoteness = max(0.5 - scale, 0.0) / 0.4
    narrowed = x + (frame.width / 2.0 - x) * 0.8 * remoteness * remoteness
    ragged = narrowed + 40.0 * (1.0 - scale) * (26.0 * scale + x / 200.0).sin()
    point = upstream(ragged, scale)
    Point { ..point, x: point.x + 60.0 * remoteness * (8.0 * remoteness * remoteness).sin() }
  })
}

// Each fleck drifts as the water under it does, so those in an eddy go the other way.
data Fleck { x: F64, speed: F64, is_returning: Bool }

fn fleck_for(river: River, i: Int) -> Fleck {
  at = F64(river.near_edge)
    + F64(river.far_edge - river.near_edge) * (F64(i) + 0.5) / F64(fleck_count)
  speed = river.surface_speed(at)
  Fleck { x: tape_x(river, at), speed: max(speed.abs(), 40.0), is_returning: speed < 0.0 }
}

view Foam(river: River) {
  for i in 0..fleck_count {
    fleck = fleck_for(river, i)
    seconds = 3200.0 / fleck.speed

    // Steps of the golden ratio scatter the flecks evenly along their way.
    head_start = (F64(i) * 0.618).floor_mod(1.0)
    <ellipse
      class="fleck with-motion"
      class.returning={fleck.is_returning}
      cx={fleck.x}
      cy={frame.waterline}
      rx={4 + i * i % 7}
      ry="1.5"
      style.animation-duration="{seconds}s"
      style.animation-delay="{-seconds * head_start}s"
    />
  }
}

// With reduced motion these stand in for the foam. They're drawn from its flecks, so they can tell
// no more than it does.
view Arrows(river: River, rise: F64) {
  <defs>
    <marker id="arrowhead" overflow="visible" orient="auto">
      <path d="M 0.8 0 L -2.6 1.8 V -1.8 Z" fill="context-stroke"/>
    </marker>
  </defs>
  for i in 1..fleck_count by flecks_per_arrow {
    fleck = fleck_for(river, i)
    near = Point { x: fleck.x, y: depth_y(-rise) - 6.0 }
    far = near.moved_upstream(9.0 + 0.036 * fleck.speed)
    (tail, head) = if fleck.is_returning { (near, far) } else { (far, near) }
    <line
      class="arrow without-motion"
      class.returning={fleck.is_returning}
      x1={tail.x}
      y1={tail.y}
      x2={head.x}
      y2={head.y}
      marker-end="url(#arrowhead)"
    />
  }
}

fn half_width(river: River, patch: Patch) -> F64 {
  tape_x(river, patch.radius) - tape_x(river, 0.0)
}

view Rock(river: River, eddy: Patch) {
  live x = tape_x(river, eddy.center)
  live size = half_width(river, eddy) / 60.0

  <g transform="{upstream(@x, 0.88).placing(min(@size, 1.2))} scale(1 0.3)">
    <path
      class="swirl"
      d="M 0 -8 A 12 12 0 1 1 -16 6 M -8 -24 A 25 25 0 0 1 24 8 M 12 26 A 29 29 0 0 1 -28 -6 M -30 -26 A 40 40 0 0 1 20 -34 M 40 4 A 40 40 0 0 1 6 40"
    />
  </g>
  <g transform={upstream(@x, 0.6).placing(0.75 * @size.sqrt())}>
    <ellipse class="wash" rx="66" ry="8"/>
    <path class="rock" d="M -54 1 Q -56 -26 -30 -42 L -2 -52 Q 30 -50 44 -28 L 55 1 Q 0 9 -54 1"/>
    <path class="rock-light" d="M -2 -52 Q 30 -50 44 -28 L 14 -22 L -14 -34 Z"/>
  </g>
}

view Weed(river: River, weed: Patch) {
  for i in 0..22 {
    x = tape_x(river, weed.center + weed.radius * (F64(i) / 10.5 - 1.0))
    scale = 0.52 + 0.42 * (F64(i) * 0.618).floor_mod(1.0)
    <g transform={upstream(x, scale).placing(scale)}>
      <path class="weed" d="M -8 -6 q -8 6 -2 14 M 0 -8 q -5 8 2 18 M 8 -6 q -2 7 5 13"/>
      <circle class="blossom" cy="-8" r="2.2"/>
    </g>
  }
}

data Tree { foot: Point, size: F64, shade: Int }

// These run from the farthest to the nearest, on alternate banks.
fn plant_trees(river: River) -> List<Tree> {
  var rng = random.new(river.pool_depth.bits())
  List.filled_by(tree_count, i => {
    scale = 0.14 + 0.5 * (F64(i) / F64(tree_count)).powi(2)
    setback = 60.0 + (20.0 + 300.0 * rng.float()) / scale * (1.0 - scale)
    x = if i % 2 == 0 { -setback } else { frame.width + setback }
    Tree {
      foot: upstream(x, scale, y: bank_top),
      size: scale * (1.2 + 0.6 * rng.float()),
      shade: rng.below(3),
    }
  })
}

view Trees(river: River) {
  for i, tree in plant_trees(river) key i {
    <g class="tree shade-{tree.shade}" transform={tree.foot.placing(tree.size)}>
      <ellipse class="shadow" cx="-12" rx="42" ry="5"/>
      <path class="trunk" d="M -5 0 L -3 -60 H 3 L 5 0 Z"/>
      <path d="M -22 -32 A 26 26 0 0 1 -36 -78 A 28 28 0 0 1 -18 -116 A 22 22 0 0 1 24 -108 A 24 24 0 0 1 38 -74 A 24 24 0 0 1 22 -32 Z"/>
      <path class="glint" d="M 2 -122 A 20 20 0 0 1 20 -104 A 20 20 0 0 1 33 -78 Q 4 -86 2 -122"/>
    </g>
  }
}
