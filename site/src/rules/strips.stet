// The midsection method, which lets each vertical stand for the water halfway to its neighbors.
//
// All that the notebook holds is a whole number, so its sums are exact. Lengths are in centimeters,
// speeds in millimeters a second, and flows in liters a second. Upstream is negative.
import ./rounding { divide_rounded }

// A liter is this many boxes of a centimeter by a centimeter by a millimeter.
const boxes_per_liter = 10_000

pub type Depth = Int where it >= 0

// What is known of the water under one mark on the tape.
pub data Vertical { at: Int, depth: Depth = 0, speed: Int = 0 }

pub data Strip { from: Int, to: Int, vertical: Vertical } where from <= to

pub fn Strip.width(self) -> Int { @to - @from }

pub fn Strip.flow(self) -> Int {
  // It's the width times the depth times the speed, to the nearest liter a second.
  claim (result * 10_000 - (@to - @from) * @vertical.depth * @vertical.speed).abs() <= 5000

  // Water that runs upstream never adds, and water that runs downstream never subtracts.
  claim if @vertical.speed <= 0 { result <= 0 }
  claim if @vertical.speed >= 0 { result >= 0 }

  divide_rounded(@width() * @vertical.depth * @vertical.speed, boxes_per_liter)
}

// The strips run from `start` to `end`, and each begins just where the one before it stops.
pub spec fn covers(strips: [Strip], start: Int, end: Int) -> Bool {
  strips.size > 0
    and strips[0].from == start
    and strips[strips.size - 1].to == end
    and every i in 1..strips.size { strips[i - 1].to == strips[i].from }
}

// Each boundary is as far from the vertical before it as from the one after, to the centimeter.
pub spec fn meet_halfway(strips: [Strip]) -> Bool {
  every i in 1..strips.size {
    (2 * strips[i].from - strips[i - 1].vertical.at - strips[i].vertical.at).abs() <= 1
  }
}

pub fn cut(verticals: [Vertical]) -> List<Strip> {
  proved require verticals.size > 0
  proved require every i in 1..verticals.size { verticals[i - 1].at < verticals[i].at }
  claim covers(result, verticals[0].at, verticals[verticals.size - 1].at)
  claim result.size == verticals.size
  claim every i, strip in result { strip.vertical == verticals[i] }
  claim every strip in result { strip.from <= strip.vertical.at <= strip.to }
  claim meet_halfway(result)

  List.filled_by(verticals.size, i => {
    vertical = verticals[i]
    previous = verticals[max(i - 1, 0)]
    next = verticals[min(i + 1, verticals.size - 1)]
    Strip { from: halfway(previous, vertical), to: halfway(vertical, next), vertical }
  })
}

fn halfway(a: Vertical, b: Vertical) -> Int { (a.at + b.at) / 2 }

// No water is left out or counted twice. Each centimeter of the width is in exactly one strip, and
// nothing beyond the width is in any.
pub proof fn counted_once(strips: [Strip], start: Int, end: Int, mark: Int) {
  require covers(strips, start, end)
  claim start <= end
  claim strips.count(strip => strip.from <= mark < strip.to)
    == if start <= mark < end { 1 } else { 0 }

  if strips.size > 1 { counted_once(strips[1..], strips[0].to, end, mark) }
}
