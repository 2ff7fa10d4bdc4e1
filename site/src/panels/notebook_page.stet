// The notebook as the trainee sees it, with a line for each strip.
import fields
import icons { Icon }
import extra/data_table { column }
import ../figures { cubic_meters, meters, meters_per_second, percent, span }
import ../rules/advice { station_in_gap, station_to_try }
import ../rules/gauging { Gauging }
import ../rules/meter { Height }
import ../rules/station { Station }
import ../rules/tally { Line }
import ./guidance { TryLink }

data Row {
  station: Text,
  counts: List<Text>,
  span: Text,
  width: Text,
  depth: Text,
  speed: Text,
  flow: Text,
  share: Text,
  is_upstream: Bool,
  is_flagged: Bool,
  relief: Int?,
}

Row is fields.Fields

fn row_for(line: Line, gauging: Gauging, has_links: Bool) -> Row {
  (strip, vertical) = (line.strip, line.strip.vertical)
  station = gauging.notebook.station(vertical.at)
  Row {
    station: meters(vertical.at),
    counts: if station is some(metered) { counts_at(metered) } else { ["water's edge"] },
    span: span(strip.from, strip.to),
    width: meters(strip.width()),
    depth: meters(vertical.depth),
    speed: meters_per_second(vertical.speed),
    flow: cubic_meters(line.flow),
    share: line.share.map(percent) else "–",
    is_upstream: vertical.speed < 0,
    is_flagged: line.is_flagged,
    relief: if has_links { station_to_try(gauging, strip) } else { none },
  }
}

fn counts_at(station: Station) -> List<Text> {
  Height.all.filter_map(height => {
    count = try station.count(height)
    "{count.turns} in {count.seconds} s at {height.label}"
  })
}

// The lines stay in the tape's order, so that each strip is seen to begin where the last one ends.
fn figure(field: Str, label: Str) -> data_table.Column {
  column(field, label, sortable: false, numeric: true)
}

// A link moves the trainee, so only the present gauging's notebook may have any.
pub view NotebookPage(gauging: Gauging, has_links: Bool) {
  live tally = gauging.tally()
  live rows = @tally.lines.map(line => row_for(line, gauging, has_links))
  live columns = [
    figure("station", "Station, m"),
    column("counts", "Turns", sortable: false),
    figure("span", "Strip, m"),
    figure("width", "Width, m"),
    figure("depth", "× Depth, m"),
    figure("speed", "× Speed, m/s"),
    figure("flow", "= Flow, m³/s"),
    figure("share", "Share"),
    column("is_flagged", "Note", sortable: false),
  ]
  live table =
    data_table.table(@rows, row => row.station, @columns, data_table.Query { page_size: 50 })

  // In here the arrows scroll the table, so they're kept from the shortcuts that move the trainee.
  <section
    class="paper panel notebook"
    aria-label="Notebook"
    on.keydown.left={event.stop_propagation()}
    on.keydown.right={event.stop_propagation()}
  >
    <h2>"Notebook"</h2>
    <data_table.Table table={@table} label="Strips" cards={false} class="pin-first">
      view cell(row, field) {
        match field {
          "counts" => <Turns counts={row.counts}/>
          "is_flagged" => <Note row={row}/>
          "flow" => <b class.upstream={row.is_upstream}>{row.flow}</b>
          "share" => <span class.flagged={row.is_flagged}>{row.share}</span>
          else => "{@table.cell_text(row, field)}"
        }
      }
    </data_table.Table>
    <WideGaps gauging={gauging} has_links={has_links}/>
    <Uncounted stations={gauging.notebook.stations}/>
    <p id="sum">
      "{cubic_meters(@tally.downstream())} downstream − {cubic_meters(@tally.upstream())} upstream = "
      <b>"{cubic_meters(@tally.total)} m³/s"</b>
    </p>
  </section>
}

// The line may break between a station's counts, but not within one.
view Turns(counts: [Text]) {
  for i, count in counts key i {
    if i > 0 { ", " }
    <span class="count">{count}</span>
  }
}

view Note(row: Row) {
  <span class="note">
    if row.is_upstream { <span class="upstream">"Upstream"</span> }
    if row.is_flagged {
      <span class="flagged"><Icon name={icons.flag}/>"Needs more stations"</span>
      if row.relief is some(at) { <TryLink at={at}/> }
    }
  </span>
}

view WideGaps(gauging: Gauging, has_links: Bool) {
  live gaps = gauging.notebook.wide_gaps()

  if @gaps.is_empty() { return }

  <div id="gaps" class="aside">
    <p>"Wide gaps, where over a sixth of the water's width has no count:"</p>
    <ul>
      for gap in @gaps key gap.from {
        <li>
          <b>"{span(gap.from, gap.to)} m"</b>
          if has_links and station_in_gap(gauging, gap) is some(at) { <TryLink at={at}/> }
        </li>
      }
    </ul>
  </div>
}

view Uncounted(stations: [Station]) {
  live soundings = stations.filter(station => not station.is_metered())

  if not @soundings.is_empty() {
    entries = @soundings.map(station => "{meters(station.depth)} m deep at {meters(station.at)} m")
    <p id="uncounted" class="muted">
      "Soundings with no count, which make no strip: {entries.join(", ")}."
    </p>
  }
}
