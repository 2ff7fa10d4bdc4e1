import math
import ./meter

fn marks(river: River) -> List<F64> {
  List.filled_by(
    (river.far_edge - river.near_edge) / 10 - 1,
    i => F64(river.near_edge + 10 * (i + 1)),
  )
}

test "a number always gives the same river, and the next number gives another" {
  expect generate(:bend, 7) == generate(:bend, 7)
  expect generate(:bend, 7) != generate(:bend, 8)
}

test "every river is wet from edge to edge, and can be waded" (reach: Reach, number: RiverNumber) {
  river = generate(reach, number)
  expect river.sound(river.near_edge) == 0 and river.sound(river.far_edge) == 0
  expect marks(river)
    .all(at => 0.0 < river.depth(at) < 95.0 and river.mean_speed(at).abs() < 1200.0)
}

test "water runs upstream behind each rock, and nowhere else" (reach: Reach, number: RiverNumber) {
  river = generate(reach, number)
  expect river.eddies.all(eddy => river.mean_speed(eddy.center) < -80.0)
  for at in marks(river) {
    if river.mean_speed(at) < 0.0 {
      expect river.eddies.any(eddy => (at - eddy.center).abs() < eddy.radius)
    }
  }
}

test "the speeds down a vertical average out to its mean speed" (
  reach: Reach,
  number: RiverNumber,
) {
  river = generate(reach, number)
  speeds = List.filled_by(200, i => river.speed(500.0, (F64(i) + 0.5) / 200.0))
  expect (math.sum(speeds) / 200.0 - river.mean_speed(500.0)).abs() < 1.0
}

test "over weed, 0.6 reads low and the mean of 0.2 and 0.8 doesn't" (number: RiverNumber) {
  river = generate(:weeds, number)
  at = river.weeds[0].center
  expect river.speed(at, 0.6) / river.mean_speed(at) < 0.8
  expect 0.98 < (river.speed(at, 0.2) + river.speed(at, 0.8)) / 2.0 / river.mean_speed(at) < 1.02
}

fn mean_miss(river: River, seconds: Int) -> F64 {
  truth = river.speed(500.0, 0.6)
  misses = List.filled_by(
    400,
    i => (F64(river.count(500, :middle, 2 * i, seconds).speed()) / truth - 1.0).abs(),
  )
  math.sum(misses) / 400.0
}

test "a long count is much steadier than a short one" (number: RiverNumber) {
  river = generate(:run, number)
  expect mean_miss(river, 60) < 0.035 and mean_miss(river, 10) > 0.06
}

test "a risen river is deeper and faster" {
  river = generate(:run, 1)
  expect river.sound(500, rise: 10.0) == river.sound(500) + 10
  expect river.count(500, :middle, 0, 60, rise: 10.0).turns > river.count(500, :middle, 0, 60).turns
}

test "a speed is found at the depth where the meter would read it" (
  reach: Reach,
  number: RiverNumber,
) {
  river = generate(reach, number)
  for at in marks(river) {
    speed = river.speed(at, 0.8)
    expect (river.depth_of_speed(at, speed) - 0.8 * river.depth(at)).abs() < 0.001
    expect river.depth_of_speed(at, -speed) == 0.0
  }
}

// Only the moves are saved, and friends share a river by its number. If this fails, put the rivers
// back, and don't record new sums.
test "a numbered river never changes between releases" {
  set_time_limit(120s)
  (reach, recorded) = each(
    (Reach.run, 912679399),
    (Reach.bend, 925991116),
    (Reach.weeds, 201837152),
    (Reach.boulders, 103268041),
    (Reach.storm, 907501246),
  )
  var sum = 0
  for number in 1..=last_river_number {
    river = generate(reach, number)
    at = river.near_edge + 10 * (1 + number % 74)
    count = river.count(at, meter.Height.all[number % 3], number % 1000, 10 + number % 51)
    for reading in [river.near_edge, river.far_edge, river.sound(at), count.speed()] {
      sum = (31 * sum + reading).floor_mod(1_000_000_007)
    }
  }

  expect sum == recorded
}
