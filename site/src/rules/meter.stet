// The current meter, which is a wheel of cups on a rod, with a vane that swings with the water.
import ./rounding { divide_rounded }

// This much water goes by for each turn of the cups.
pub const millimeters_per_turn = 300

// Heights are named by how far down from the surface they are. The cups have to be under water and
// clear of the bed, so each height needs a least depth, in centimeters.
pub table Height | label: Str | fraction_down: F64 | least_depth: Int {
  upper          | "0.2"      | 0.2                | 25
  middle         | "0.6"      | 0.6                | 12
  lower          | "0.8"      | 0.8                | 25
}

pub type Direction = downstream | upstream

pub const shortest_count = 10
pub type CountSeconds = Int where shortest_count <= it <= 60

// `started` is in seconds since the gauging began.
pub data Count { turns: Size, seconds: CountSeconds, direction: Direction, started: Int = 0 }

// The cups turn the same way in any current, so it's the vane that gives the speed its sign.
pub fn Count.speed(self) -> Int {
  claim 2 * (result.abs() * @seconds - 300 * @turns).abs() <= @seconds
  claim (result < 0) == (@direction == :upstream and @turns > 0)

  speed = divide_rounded(millimeters_per_turn * @turns, @seconds)
  if @direction == :upstream { -speed } else { speed }
}

expect Count { turns: 61, seconds: 40, direction: :downstream }.speed() == 458
expect Count { turns: 7, seconds: 10, direction: :upstream }.speed() == -210
