import ./channels { generate }
import ./fixtures { alder_4_plan, alder_80_plan, alder_9_plan, canal, crossing, thunder_42_plan }
import ./gauging { Move, replay }
import ./reach { Reach }
import ./river { Patch, Wave }

const even_marks = [140, 200, 260, 320, 380, 440, 500, 560, 620, 680, 740, 800, 860]

fn errors(debrief: Debrief) -> List<Int> { Cause.all.map(cause => debrief.error(cause)) }

test "the canal's true flow is what calculus gives" {
  // It's 8 m by 0.6 m by 0.6 m/s, times the mean of sin^0.88, which is 0.6614.
  expect Debrief(replay(:run, canal, [])).truth.flow == 1905
}

test "one station in midstream is an error of spacing" {
  debrief = Debrief(replay(:run, canal, crossing([500], [:middle], 40)))
  expect errors(debrief) == [1440 - 1905, 0, 0, 0, 0]
  expect debrief.stars() == 0 and debrief.largest_cause() == :spacing
}

test "an empty notebook earns nothing, though it has no flags" {
  expect Debrief(replay(:run, canal, [])).stars() == 0
}

test "an even crossing of the canal earns every star" {
  expect Debrief(replay(:run, canal, crossing(even_marks, [:middle], 40))).stars() == 3
}

test "a missed eddy costs its own flow, and what was booked in its place" {
  river = River { ..canal, eddies: [Patch { center: 350.0, radius: 40.0 }] }
  debrief = Debrief(replay(:run, river, crossing([500], [:middle], 40)))

  // The strip takes the eddy's 0.6 m to be 0.6 m deep and running downstream at 0.6 m/s.
  expect debrief.truth.eddy_width == 60 and debrief.truth.upstream == 74
  expect debrief.error(:eddies) == 216 + 74
}

test "weed is blamed on the height, and two counts mend it" {
  river = River { ..canal, weeds: [Patch { center: 500.0, radius: 100.0 }] }

  // At 0.6 the speed is 0.6 * 2.18 * 0.4^1.18 = 0.444 m/s.
  expect Debrief(replay(:run, river, crossing([500], [:middle], 60))).error(:height) == 1066 - 1440
  expect Debrief(replay(:run, river, crossing([500], [:upper, :lower], 60))).error(:height) == 2
}

test "a surge during a short count is blamed on the count" {
  // The count starts at 50 s, and spans the upper half of this pulse, whose mean is 2 / pi.
  river = River { ..canal, pulses: [Wave { size: 0.314, length: 20.0, phase: 3.14159 }] }
  debrief = Debrief(replay(:run, river, crossing([500], [:middle], 10)))
  expect errors(debrief) == [1440 - 1905, 0, 288, 0, 0]
}

test "a count that's taken late is blamed on the rise" {
  // The last count starts at 1,400 s, when the river is up 9.5 cm and runs at 0.680 m/s.
  moves = crossing(List.filled(19, 500), [:middle], 60)
  expect Debrief(replay(:storm, canal, moves)).error(:rising) == 1632 - 1440
}

test "a sounding that's taken late is blamed on the rise too" {
  // The sounding at 5 m ends at 1,400 s, when the river is up 9.5 cm. The count starts at 1,415 s,
  // when it runs at 0.683 m/s. Its strip is 2.5 m wide, and books 0.70 m of depth for 0.60.
  moves = crossing(List.filled(18, 400), [:middle], 60) + crossing([500], [:middle], 60)
  expect Debrief(replay(:storm, canal, moves)).accounts[2].error(:rising) == 1195 - 900
}

test "an eddy's reading that's stretched over open water is blamed on the eddy" {
  river = River { ..canal, eddies: [Patch { center: 500.0, radius: 40.0 }] }
  account = Debrief(replay(:run, river, crossing([500], [:middle], 40))).accounts[1]
  expect account.booked == -792 and account.error(:spacing) == 0
  expect account.error(:eddies) == -792 - account.truth.flow
}

test "a miss that prints as 5.0% is within 5%" {
  debrief = Debrief {
    accounts: [],
    truth: Water { flow: 10_000 },
    reported: 9496,
    flagged: 0,
    wide_gap_count: 0,
    permitted_scatter_percent: 5,
  }

  expect debrief.meets(:close) and not Debrief { ..debrief, reported: 9495 }.meets(:close)
}

// A gauging of 10,000 liters a second with no flags, whose whole miss has one cause.
fn missed_by(error: Int, cause: Cause) -> Debrief {
  due_to = Cause.all.map(other => if other == cause { error } else { 0 })
  account = Account {
    strip: Strip { from: 100, to: 900, vertical: Vertical { at: 500 } },
    booked: 10_000 + error,
    truth: Water { flow: 10_000 },
    spacing: due_to[0],
    eddies: due_to[1],
    counts: due_to[2],
    height: due_to[3],
    rising: due_to[4],
  }

  Debrief {
    accounts: [account],
    truth: account.truth,
    reported: account.booked,
    flagged: 0,
    wide_gap_count: 0,
    permitted_scatter_percent: 5,
  }
}

test "any cause may print as 2.0% either way, and 2.1% costs the third star" {
  cause = Cause.all[each(0..5)]
  sign = each(1, -1)
  expect missed_by(204 * sign, cause).stars() == 3
  expect missed_by(205 * sign, cause).stars() == 2
}

test "one flag or one wide gap costs two stars, however good the total" {
  expect Debrief { ..missed_by(0, :spacing), flagged: 1 }.stars() == 1
  expect Debrief { ..missed_by(0, :spacing), wide_gap_count: 1 }.stars() == 1
}

test "a scatter may print as its limit, and a tenth more costs the third star" {
  (limit, liters) = each((5, 504), (12, 1204))
  for (size, stars) in [(liters, 3), (liters + 1, 2)] {
    accounts = missed_by(size / 2, :counts).accounts + missed_by(size / 2 - size, :counts).accounts
    debrief = Debrief { ..missed_by(0, :counts), accounts, permitted_scatter_percent: limit }
    expect debrief.stars() == stars and debrief.lost_star_to_scatter() == (stars == 2)
  }
}

test "the scatters on either side of the limit come from 151 liters in 3,002, and 121 in 2,377" {
  (number, moves, liters, true_flow) =
    each((80, alder_80_plan(), 151, 3002), (9, alder_9_plan(), 121, 2377))
  debrief = Debrief(replay(:run, generate(:run, number), moves))
  expect debrief.accounts.sum(account => account.counts.abs()) == liters
  expect debrief.truth.flow == true_flow
}

test "careful gaugings report 3,232 liters on Alder Run No. 4, and 2,746 on Thunder Flats No. 42" {
  (reach, number, moves, total) =
    each((Reach.run, 4, alder_4_plan(40), 3232), (Reach.storm, 42, thunder_42_plan(), 2746))
  expect Debrief(replay(reach, generate(reach, number), moves)).reported == total
}
