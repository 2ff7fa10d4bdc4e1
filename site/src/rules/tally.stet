// Adds the strips up, and flags those that carry too much of the river.
import ./strips { Strip }

// `share` is in tenths of a percent, and there's none while the total is zero.
pub data Line { strip: Strip, flow: Int, share: Int?, is_flagged: Bool }

pub type Tally { pub readonly lines: List<Line>, pub readonly total: Int }
  claim @total == @lines.sum(line => line.flow)
  claim every line in @lines { line.flow == line.strip.flow() }
  claim every line in @lines { is_share(line.share, line.flow, @total) }

// A share is the size of a flow over the size of the total, rounded up to a tenth of a percent.
spec fn is_share(share: Int?, flow: Int, total: Int) -> Bool {
  tenths = share else return total == 0
  (tenths - 1) * total.abs() < 1000 * flow.abs() <= tenths * total.abs()
}

pub fn Tally.new(strips: [Strip], permitted_percent: Int) -> Tally {
  claim result.lines.map(line => line.strip) == strips

  // A strip is judged by the size of its flow, so a strong eddy is flagged too.
  claim every line in result.lines {
    line.is_flagged == (100 * line.flow.abs() > permitted_percent * result.total.abs())
  }

  // The share that's printed never seems to contradict the flag beside it.
  claim every line in result.lines {
    if line.share is some(share) { line.is_flagged == (share > 10 * permitted_percent) }
  }

  total = strips.sum(strip => strip.flow())
  Tally { lines: strips.map(strip => line_for(strip, total, permitted_percent)), total }
}

fn line_for(strip: Strip, total: Int, permitted_percent: Int) -> Line {
  flow = strip.flow()
  if total == 0 {
    return Line { strip, flow, share: none, is_flagged: flow != 0 }
  }

  // Rounding up keeps a strip that's barely over the limit from being printed as just on it.
  share = (1000 * flow.abs()).ceil_div(total.abs())
  Line { strip, flow, share, is_flagged: share > 10 * permitted_percent }
}

pub fn Tally.downstream(self) -> Int {
  @lines.sum(line => if line.strip.vertical.speed > 0 { line.flow.abs() } else { 0 })
}

pub fn Tally.upstream(self) -> Int {
  @lines.sum(line => if line.strip.vertical.speed < 0 { line.flow.abs() } else { 0 })
}

pub fn Tally.flagged(self) -> Int {
  claim (result == 0) == every line in @lines { not line.is_flagged }

  @lines.count(line => line.is_flagged)
}

pub proof fn upstream_subtracts(tally: Tally) {
  claim tally.total == tally.downstream() - tally.upstream()

  // What's subtracted is all of the flow that runs upstream, and nothing else.
  claim tally.upstream() == tally.lines.sum(line => max(-line.flow, 0))
}
