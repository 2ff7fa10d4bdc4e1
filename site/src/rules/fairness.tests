// Checks that the exercises can be won by good practice, and not by the mistakes that they're
// about.
import ./advice { relief_for }
import ./channels { generate }
import ./debrief { Debrief }
import ./fixtures { crossing }
import ./gauging { Gauging, replay }
import ./meter { Height }
import ./reach { Reach }
import ./river { nearest }

const rivers_tried = 20

data Plan { stations: Int, heights: List<Height> = [:middle], seconds: Int = 40 }

// Crosses with evenly spaced stations, and then follows the page's advice about any flags.
fn follow(plan: Plan, reach: Reach, number: Int) -> Gauging {
  river = generate(reach, number)
  gap = F64(river.far_edge - river.near_edge) / (F64(plan.stations) + 0.2)
  marks =
    List.filled_by(plan.stations, i => river.near_edge + 10 * nearest((F64(i) + 0.6) * gap / 10.0))
  var gauging = replay(reach, river, crossing(marks, plan.heights, plan.seconds))
  for _ in 0..gauging.counts_left {
    heaviest = gauging.tally().lines.filter(line => line.is_flagged).max_by(line => line.flow.abs())
      else break
    at = relief_for(heaviest.strip) else panic("a flagged strip can't be split")
    for move in crossing([at], plan.heights, plan.seconds) { gauging.play(move) }
  }

  gauging
}

fn wins(reach: Reach, plan: Plan) -> Int {
  List
    .filled_by(rivers_tried, i => Debrief(follow(plan, reach, i + 1)).stars())
    .count(stars => stars == 3)
}

test "a sensible plan earns three stars on most rivers of every kind" {
  most = rivers_tried / 2 + 1
  expect wins(:run, Plan { stations: 12 }) >= most
  expect wins(:bend, Plan { stations: 18 }) >= most
  expect wins(:weeds, Plan { stations: 11, heights: [:upper, :lower] }) >= most
  expect wins(:boulders, Plan { stations: 24 }) >= most
  expect wins(:storm, Plan { stations: 17, seconds: 20 }) >= most
}

test "the mistake that an exercise warns of seldom earns them" {
  few = rivers_tried / 4
  expect wins(:bend, Plan { stations: 7 }) <= few
  expect wins(:weeds, Plan { stations: 22 }) <= few
  expect wins(:boulders, Plan { stations: 10 }) <= few
  expect wins(:storm, Plan { stations: 17, seconds: 60 }) <= few
}

test "a sensible plan seldom earns them with 10 s counts, on any kind of river" {
  few = rivers_tried / 4
  expect wins(:run, Plan { stations: 12, seconds: 10 }) <= few
  expect wins(:bend, Plan { stations: 18, seconds: 10 }) <= few
  expect wins(:weeds, Plan { stations: 11, heights: [:upper, :lower], seconds: 10 }) <= few
  expect wins(:boulders, Plan { stations: 24, seconds: 10 }) <= few
  expect wins(:storm, Plan { stations: 17, seconds: 10 }) <= few
}
