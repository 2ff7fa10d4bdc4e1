// The river's true flow, at the level that it had when the trainee arrived.
import ./river { River, nearest }
import ./strips { Strip, covers }

// `flow` is the net flow, and `upstream` is how much runs the other way, in liters a second.
// `eddy_width` is the number of centimeters over which it does.
pub data Water { flow: Int = 0, upstream: Int = 0, eddy_width: Int = 0 }

// This has the water from the near edge up to each centimeter of the river. Running totals let any
// cutting of the river add up to the very same whole, whatever the rounding.
pub data Truth { near_edge: Int, running: List<Water> }

pub fn Truth.new(river: River) -> Truth {
  var running: List<Water> = [Water {}]
  var flow = 0.0, upstream = 0.0, eddy_width = 0
  for mark in river.near_edge..river.far_edge {
    sliver = flow_per_centimeter(river, F64(mark) + 0.5)
    flow += sliver
    if sliver < 0.0 {
      upstream -= sliver
      eddy_width += 1
    }

    running.push(Water { flow: nearest(flow), upstream: nearest(upstream), eddy_width })
  }

  Truth { near_edge: river.near_edge, running }
}

pub fn flow_per_centimeter(river: River, at: F64) -> F64 {
  river.depth(at) * river.mean_speed(at) / 10_000.0
}

pub fn Truth.between(self, from: Int, to: Int) -> Water {
  claim result.flow == flow_between(self, from, to)

  (start, end) = (@running[from - @near_edge], @running[to - @near_edge])
  Water {
    flow: end.flow - start.flow,
    upstream: end.upstream - start.upstream,
    eddy_width: end.eddy_width - start.eddy_width,
  }
}

pub proof fn parts_make_the_whole(truth: Truth, strips: [Strip], start: Int, end: Int) {
  require covers(strips, start, end)
  claim strips.sum(strip => flow_between(truth, strip.from, strip.to))
    == flow_between(truth, start, end)

  if strips.size > 1 { parts_make_the_whole(truth, strips[1..], strips[0].to, end) }
}

pub spec fn flow_between(truth: Truth, from: Int, to: Int) -> Int {
  (truth.running.get(to - truth.near_edge)?.flow else 0)
    - (truth.running.get(from - truth.near_edge)?.flow else 0)
}
