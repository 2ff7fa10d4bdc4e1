// Plays generated visits to generated rivers, through to the debrief. The claims say nothing about
// a calculation that panics, or about the river's own arithmetic.
import ./advice { relief_for, station_in_gap }
import ./channels { RiverNumber, generate }
import ./debrief { Debrief }
import ./gauging { Gauging, replay }
import ./meter { CountSeconds, Height }
import ./reach { Reach }
import ./river { River, nearest }

// Generated moves would nearly all be refused, so this always names a mark in the water.
data Stop { mark: u8, heights: List<Height>, seconds: CountSeconds, luck: u8 }

fn visit(reach: Reach, river: River, stops: [Stop]) -> Gauging {
  marks = (river.far_edge - river.near_edge) / 10 - 1
  var gauging = replay(reach, river, [:stretch_tape])
  for stop in stops {
    at = river.near_edge + 10 * (1 + Int(stop.mark) % marks)
    gauging.play(:sound(at))
    for height in stop.heights { gauging.play(:count(at, height, stop.seconds)) }

    // Most stations stay, so that the notebooks are still full ones.
    if stop.luck % 5 == 4 { gauging.play(:delete(at)) }
  }

  gauging
}

test "every visit gets a debrief, which blames nothing that wasn't there" (
  reach: Reach,
  number: RiverNumber,
  stops: List<Stop>,
) {
  river = generate(reach, number)
  gauging = visit(reach, river, stops)
  debrief = Debrief(gauging)
  if gauging.tally().flagged() > 0 { expect debrief.stars() <= 1 }
  if river.eddies.is_empty() { expect debrief.error(:eddies) == 0 }
  if gauging.rise() == 0.0 { expect debrief.error(:rising) == 0 }
}

test "in a steady current, short counts only get the blame for half a turn" (
  reach: Reach,
  number: RiverNumber,
  stops: List<Stop>,
) {
  river = River { ..generate(reach, number), pulses: [] }
  for account in Debrief(visit(reach, river, stops)).accounts {
    // Half a turn in 10 s is 15 mm/s. Rounding can add 2 mm/s to that, and then a liter.
    area = account.strip.width() * account.strip.vertical.depth
    expect 10_000 * account.error(:counts).abs() <= 17 * area + 10_000
  }
}

test "the true flow runs downstream, and is what a station on every mark would find" (
  reach: Reach,
  number: RiverNumber,
) {
  river = generate(reach, number)
  var boxes = 0.0
  for at in river.near_edge..river.far_edge by 10 {
    boxes += 10.0 * river.depth(F64(at)) * river.mean_speed(F64(at))
  }

  truth = Debrief(visit(reach, river, [])).truth.flow
  expect truth > 0 and (truth - nearest(boxes / 10_000.0)).abs() <= 2
}

test "a station that's advised is on a mark in the water, and has no count yet" (
  reach: Reach,
  number: RiverNumber,
  stops: List<Stop>,
) {
  gauging = visit(reach, generate(reach, number), stops)
  for line in gauging.tally().lines.filter(line => line.is_flagged) {
    at = relief_for(line.strip) else continue
    expect at % 10 == 0 and gauging.river.near_edge < at < gauging.river.far_edge
    expect not gauging.notebook.stations.any(station => station.at == at and station.is_metered())
  }
}

test "counting where a gap's link leads splits that gap, unless it proves too shallow" (
  reach: Reach,
  number: RiverNumber,
  stops: List<Stop>,
) {
  gauging = visit(reach, generate(reach, number), stops)
  for gap in gauging.notebook.wide_gaps() {
    at = station_in_gap(gauging, gap) else continue
    var followed = copy gauging
    followed.play(:sound(at))
    followed.play(:count(at, :middle, 10))
    depth = followed.notebook.station(at)?.depth else panic("the link led nowhere")
    expect followed.notebook.wide_gaps().has(gap) == (depth < 12)
  }
}
