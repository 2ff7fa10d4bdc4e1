import ./fixtures { canal, crossing }

test "a station costs the wade, the sounding, setting the meter and the count" {
  gauging = replay(:run, canal, crossing([500], [:middle], 40))
  expect gauging.clock == 20 + 15 + 15 + 40 and gauging.counts_left == 13

  // It makes 80 turns in 40 s, which is 0.6 m/s, through a strip of 4 m by 0.6 m.
  expect gauging.notebook.stations[0].middle?.turns == 80
  expect gauging.tally().total == 1440
}

test "nothing is measured before the tape is up, or after the debrief" {
  expect replay(:run, canal, []).refusal(:sound(500)) == :wrong_phase
  expect replay(:run, canal, [:stretch_tape, :finish]).refusal(:sound(500)) == :wrong_phase
}

test "a station is on a mark in the water" {
  expect replay(:run, canal, [:stretch_tape]).refusal(:sound(each(50, 100, 505, 900)))
    == :not_a_station
}

test "a station is sounded once, before it's counted" {
  gauging = replay(:run, canal, [:stretch_tape, :sound(500)])
  expect gauging.refusal(:sound(500)) == :already_sounded
  expect gauging.refusal(:count(510, :middle, 40)) == :not_sounded
}

test "shallow water only takes the meter at 0.6" {
  gauging = replay(:run, canal, [:stretch_tape, :sound(110), :sound(130)])
  expect gauging.notebook.stations.map(station => station.depth) == [10, 18]
  expect gauging.refusal(:count(110, :middle, 40)) == :too_shallow
  expect gauging.refusal(:count(130, :middle, 40)) is none
  expect gauging.refusal(:count(130, each(Height.upper, Height.lower), 40)) == :too_shallow
}

test "water that's exactly as deep as a height needs will do, and a centimeter less won't" {
  (height, needed) = each((Height.upper, 25.0), (Height.middle, 12.0), (Height.lower, 25.0))
  moves: List<Move> = [:stretch_tape, :sound(500)]
  enough = replay(:run, River { ..canal, pool_depth: needed }, moves)
  less = replay(:run, River { ..canal, pool_depth: needed - 1.0 }, moves)
  expect enough.refusal(:count(500, height, 40)) is none
  expect less.refusal(:count(500, height, 40)) == :too_shallow
}

test "she can go on for just as long as the shortest count would fit" {
  // These end at 1,475 s and 1,476 s. The shortest count takes 25 s, and she's out at 1,500 s.
  moves = crossing(List.filled(18, 500), [:middle], 60) + [Move.count(500, :middle, 30)]
  expect replay(:storm, canal, moves + [Move.count(500, :middle, 30)]).can_go_on()
  expect not replay(:storm, canal, moves + [Move.count(500, :middle, 31)]).can_go_on()
}

test "she can't go on without a count, or after the debrief" {
  moves = crossing(List.filled(13, 500), [:middle], 10)
  expect replay(:run, canal, moves).can_go_on()
  last = each(Move.count(500, :middle, 10), Move.finish)
  expect not replay(:run, canal, moves + [last]).can_go_on()
}

test "recounts use up the counts too" {
  gauging = replay(:run, canal, crossing(List.filled(14, 500), [:middle], 10))
  expect gauging.refusal(:count(500, :middle, 10)) == :no_counts_left
}

test "she can't start what the river won't let her finish" {
  // The storm closes the river at 1,500 s, and this takes 35 + 19 * 75 = 1,460 s.
  gauging = replay(:storm, canal, crossing(List.filled(19, 500), [:middle], 60))
  expect gauging.refusal(:count(500, :middle, 25)) is none
  expect gauging.refusal(:count(500, :middle, 26)) == :too_late
}

test "any saved moves can be replayed" (moves: List<Move>) {
  gauging = replay(:run, canal, [Move.stretch_tape] + moves)
  expect gauging.tally().lines.sum(line => line.strip.width()) == 800
}

test "a late sounding includes the rise" {
  // It ends at 1,476 s, when the river is up 11.4 cm.
  moves = crossing(List.filled(19, 500), [:middle], 60) + [Move.sound(510)]
  expect replay(:storm, canal, moves).notebook.station(510)?.depth == 71
}

test "each exercise flags by its own share" {
  moves = crossing([150, 230, 300, 360, 420, 480, 540, 610, 690, 780, 860], [:middle], 30)
  shares = replay(:storm, canal, moves).tally().lines.filter_map(line => line.share)
  expect shares == [0, 30, 75, 93, 100, 109, 115, 124, 132, 124, 81, 24, 0]

  // None of those is over 15%, three are over 12%, and five are over 10%.
  flagged = Reach.all.map(reach => replay(reach, canal, moves).tally().flagged())
  expect flagged == [0, 3, 0, 3, 5]
}

test "counts at three heights are all kept, in whatever order they're taken" {
  first = each(0..3)
  step = each(1, 2)
  heights = List.filled_by(3, i => Height.all[(first + i * step) % 3])
  station = replay(:run, canal, crossing([500], heights, 40)).notebook.stations[0]

  // The speeds are 0.6 * 1.18 * h^0.18 m/s, where h is 0.8, 0.4 and 0.2 of the way up.
  expect Height.all.filter_map(height => station.count(height)?.turns) == [91, 80, 71]
}

test "in deep water, a count is offered just when trying it would give a reading" (
  last: CountSeconds,
  seconds: CountSeconds,
) {
  // This leaves her from 40 s to 90 s.
  moves = crossing(List.filled(18, 500), [:middle], 60) + [Move.count(500, :middle, last)]
  gauging = replay(:storm, canal, moves)
  for at in 200..=800 by 10 {
    var tried = copy gauging
    for move in crossing([at], [:middle], seconds) { tried.play(move) }
    is_offered = gauging.count_refusal(at, :middle, seconds) is none
    expect is_offered == (tried.counts_left < gauging.counts_left)
  }
}

test "deleting takes a station's counts at every height, and gives nothing back" {
  before = replay(:run, canal, crossing([300, 500, 700], Height.all, 40))
  var after = copy before
  after.play(:delete(500))
  expect after.notebook.stations == [before.notebook.stations[0], before.notebook.stations[2]]
  expect (after.clock, after.counts_left, after.standing_at) == (before.clock, 5, 700)
}

test "a deleted station is sounded afresh, after a wade from where she last worked" {
  var gauging = replay(:run, canal, crossing([500, 700], [:middle], 40) + [Move.delete(500)])
  expect gauging.refusal(:count(500, :middle, 40)) == :not_sounded
  gauging.play(:sound(500))
  expect gauging.notebook.station(500) == Station { at: 500, depth: 60, sounded: 170 + 10 + 15 }
}

test "only a sounded station can be deleted, and only while she's wading" {
  moves = crossing([500], [:middle], 40)
  expect replay(:run, canal, moves).refusal(:delete(each(100, 510, 900))) == :nothing_to_delete
  expect replay(:run, canal, moves + [Move.delete(500)]).refusal(:delete(500)) == :nothing_to_delete
  expect replay(:run, canal, moves + [Move.finish]).refusal(:delete(500)) == :wrong_phase
}

test "she can delete with no count left, or in the last second" {
  spent = replay(:run, canal, crossing(List.filled(14, 500), [:middle], 10))
  moves = crossing(List.filled(19, 500), [:middle], 60) + [Move.count(500, :middle, 25)]
  late = replay(:storm, canal, moves)
  expect spent.counts_left == 0 and spent.refusal(:delete(500)) is none
  expect late.clock == 1500 and late.refusal(:delete(500)) is none
}

test "with her last station deleted, going on takes time to sound it again or to wade to another" {
  // She's out at 1,500 s. A sounding and the shortest count take 40 s, and this leaves her that.
  moves = crossing(List.filled(18, 500), [:middle], 60)
  expect replay(:storm, canal, moves + [Move.count(500, :middle, 60), :delete(500)]).can_go_on()

  // These leave her 35 s, of which she can spend 10 s wading 2 m to the other station.
  (other, seconds, can_go_on) = each((700, 30, true), (710, 28, false))
  late =
    replay(:storm, canal, moves + [Move.sound(other), :count(500, :middle, seconds), :delete(500)])
  expect late.clock == 1465 and late.can_go_on() == can_go_on
}

test "a station that's too shallow is no reason to go on, however near it is" {
  // She sounds it before the rise, and ends 10 cm from it, with 39 s left and no station there.
  (near, is_deep_enough) = each((110, false), (130, true))
  moves = crossing([near], [], 60) + fixtures.work_at(List.filled(18, 500), [:middle], 60)
  late = replay(:storm, canal, moves + [Move.count(500, :middle, 11), :sound(120), :delete(120)])
  expect late.clock == 1461 and late.can_go_on() == is_deep_enough
}
