// The instructor's word on what to do next.
import ../figures { meters, span }
import ../kit
import ../outing
import ../rules/advice { station_in_gap, station_to_try }
import ../rules/gaps { widest }

pub view Guidance() {
  live flagged = outing.tally.flagged()
  live heaviest = outing.tally.lines.max_by(line => line.flow.abs())
  live metered = outing.gauging.notebook.stations.count(station => station.is_metered())
  live permitted = outing.reach.permitted_percent
  live fewest = Int(100).ceil_div(@permitted)

  <p id="guidance" class="aside" role="status">
    if not outing.can_go_on and outing.gauging.counts_left > 0 {
      "The river is getting too high to wade. Finish, and see how you did."
    } else if kit.count_refusal is some(refusal) {
      {refusal.message}
    } else if outing.gauging.rise() > 0.0 {
      "The river is rising, and each reading is further from the flow that you came to measure."
    } else if @metered == 0 {
      "Click the river to choose a station. "
      <span class="with-motion">"The foam shows where the water is fast."</span>
      <span class="without-motion">"The arrows are longer where the water is fast."</span>
    } else if @metered < @fewest {
      "Work your way across. It takes at least {@fewest} stations to get every strip down to {@permitted}%."
    } else if @flagged > 0 {
      "{@flagged.with_noun("strip carries", "strips carry")} over {@permitted}% of the flow, so you need more stations. "
      if @heaviest is some(line) and station_to_try(outing.gauging, line.strip) is some(at) {
        <TryLink at={at}/>
      }
    } else if widest(outing.wide_gaps) is some(gap) {
      "The widest gap, {span(gap.from, gap.to)} m, leaves over a sixth of the water with no count. "
      if station_in_gap(outing.gauging, gap) is some(at) { <TryLink at={at}/> }
    } else {
      "No strip is over its share. Look for gaps that could hide a surprise, and then finish."
    }
  </p>
}

pub view TryLink(at: Int) {
  fn follow() {
    kit.go_to(F64(at))
    Window.focus("count")
    Window.scroll_into_view("stage")
  }

  // Following the link ends a count, which may bring a link to another mark in its place.
  <button key={at} class="link" on.click={follow()}>"Try {meters(at)} m"</button>
}
