// The running total, and how it's shared among the strips.
import ../figures { cubic_meters, percent }
import ../outing
import ../picture/bars { Bar, Bars }
import ../rules/tally { Line }

fn bar_for(line: Line) -> Bar {
  share = line.share else 0
  height = if line.flow < 0 { -share } else { share }
  Bar {
    strip: line.strip,
    percent: F64(height) / 10.0,
    label: percent(share),
    tone: if line.is_flagged { :warning } else if line.flow < 0 { :upstream } else { :plain },
  }
}

pub view Shares() {
  <header class="caption">
    <h3>"Each strip's share of your total"</h3>
    <p>"Flow so far " <b id="total">"{cubic_meters(outing.tally.total)} m³/s"</b></p>
  </header>
  <Bars
    river={outing.river}
    bars={outing.tally.lines.map(bar_for)}
    guide_percent={outing.reach.permitted_percent}
    label="The strips' shares, which the notebook lists too"
  />
}
