// A station is a mark on the tape where the depth has been sounded, with the counts taken there.
import ./meter { Count, Height }
import ./rounding { divide_rounded }
import ./strips { Depth, Vertical }

// `sounded` is in seconds since the gauging began.
pub data Station {
  key at: Int,
  depth: Depth,
  sounded: Int = 0,
  upper: Count? = none,
  middle: Count? = none,
  lower: Count? = none,
}

pub fn Station.count(self, height: Height) -> Count? {
  match height {
    :upper => @upper
    :middle => @middle
    :lower => @lower
  }
}

pub spec fn Station.readings(self) -> Int {
  [@upper, @middle, @lower].count(count => count is not none)
}

// A second count at the same height takes the place of the first.
pub fn Station.with_count(self, height: Height, count: Count) -> Station {
  claim result.at == @at and result.depth == @depth and result.sounded == @sounded
  claim every other: Height {
    result.count(other) == if other == height { some(count) } else { @count(other) }
  }

  match height {
    :upper => Station { ..self, upper: count }
    :middle => Station { ..self, middle: count }
    :lower => Station { ..self, lower: count }
  }
}

pub fn Station.is_metered(self) -> Bool {
  claim result == any height: Height { @count(height) is not none }

  @upper is not none or @middle is not none or @lower is not none
}

pub fn Station.mixes_middle_with_another(self) -> Bool {
  @middle is not none and (@upper is not none or @lower is not none)
}

pub fn Station.vertical(self) -> Vertical {
  claim result.at == @at and result.depth == @depth

  // The speed is the mean of its counts, with 0.6 taken twice, to the nearest millimeter a second.
  spec speeds = @speeds_at(:upper) + @speeds_at(:middle) + @speeds_at(:middle) + @speeds_at(:lower)
  claim 2 * (result.speed * speeds.size - speeds.sum()).abs() <= speeds.size

  // The counts' direction carries through to the station's speed.
  claim if runs(self, :upstream) { result.speed <= 0 }
  claim if runs(self, :downstream) { result.speed >= 0 }

  speed = mean_speed(@upper?.speed(), @middle?.speed(), @lower?.speed())
  Vertical { at: @at, depth: @depth, speed }
}

spec fn Station.speeds_at(self, height: Height) -> [Int] {
  if @count(height) is some(count) { [count.speed()] } else { [] }
}

spec fn runs(station: Station, direction: meter.Direction) -> Bool {
  every height: Height {
    if station.count(height) is some(count) { count.direction == direction }
  }
}

// Giving the middle height twice the weight yields all three of the standard formulas: 0.6 alone,
// the mean of 0.2 and 0.8, and the mean of those two results.
pub fn mean_speed(upper: Int?, middle: Int?, lower: Int?) -> Int {
  weight = one_if_known(upper) + 2 * one_if_known(middle) + one_if_known(lower)
  if weight == 0 { return 0 }
  divide_rounded((upper else 0) + 2 * (middle else 0) + (lower else 0), weight)
}

fn one_if_known(speed: Int?) -> Int {
  if speed is none { 0 } else { 1 }
}

expect mean_speed(none, 420, none) == 420
expect mean_speed(600, none, 300) == 450
expect mean_speed(600, 350, 300) == 400
expect mean_speed(600, 300, none) == 400
expect mean_speed(-150, none, -50) == -100
