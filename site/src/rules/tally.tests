import ./strips { Vertical }

// Each strip is a square meter, so its flow in liters is its speed in millimeters.
fn tally_of(speeds: [Int], permitted_percent: Int) -> Tally {
  square_meters = List.filled_by(speeds.size, i => {
    vertical = Vertical { at: 100 * i + 50, depth: 100, speed: speeds[i] }
    Strip { from: 100 * i, to: 100 * i + 100, vertical }
  })

  Tally(square_meters, permitted_percent)
}

fn flags(tally: Tally) -> List<Bool> { tally.lines.map(line => line.is_flagged) }

test "upstream flow comes off the total" {
  tally = tally_of([500, -120, 300], 50)
  expect (tally.downstream(), tally.upstream(), tally.total) == (800, 120, 680)
}

test "a strip on the limit passes, and one a hair over is flagged and printed as over" {
  tally = tally_of([2500, 2501, 2499, 2500], 25)
  expect flags(tally) == [false, true, false, false]
  expect tally.lines.filter_map(line => line.share) == [250, 251, 250, 250]
  expect tally.flagged() == 1
}

test "a strong eddy is flagged, and a weak one isn't" {
  expect flags(tally_of([-400, -50, 200, 1250], 30)) == [true, false, false, true]
}

test "when the flows cancel, every strip that carries water is flagged" {
  tally = tally_of([200, 0, -200], 10)
  expect flags(tally) == [true, false, true]
  expect tally.lines.all(line => line.share is none)
}

test "a total that runs upstream is shared out by its size" {
  expect flags(tally_of([-90, -10, 0], 50)) == [true, false, false]
}

expect tally_of([], 10).total == 0
