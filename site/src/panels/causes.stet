// Where the error came from: a tab for each cause, and a chart of the chosen one, strip by strip.
import widgets/tabs
import ../figures { cubic_meters, meters, signed_percent }
import ../picture/bars { Bar, Bars }
import ../rules/debrief { Cause, Debrief }
import ../rules/gauging { Gauging }
import ../rules/river { River }

// A bar that fills its half of the track is at least this large an error, so small ones look small.
const least_track_percent = 5.0

fn percent_of(debrief: Debrief, liters: Int) -> F64 {
  100.0 * F64(liters) / F64(debrief.truth.flow)
}

pub view Causes(gauging: Gauging, debrief: Debrief, edit cause: Cause) {
  <section class="paper panel" aria-label="Causes of error">
    <h3>"Where the error came from"</h3>
    <tabs.Tabs
      id="causes"
      aria-label="Causes"
      items={Cause.all}
      selected={@cause}
      on.select={@cause = value}
      is_vertical={true}
    >
      view label(listed) { <CauseLine debrief={debrief} cause={listed}/> }
    </tabs.Tabs>
    <tabs.Panel id="causes">
      <p id="lesson" class="aside">{lesson(gauging, debrief, @cause)}</p>
    </tabs.Panel>
  </section>
}

view CauseLine(debrief: Debrief, cause: Cause) {
  live error = debrief.error(cause)
  live largest = percent_of(debrief, debrief.error(debrief.largest_cause())).abs()
  live length = 50.0 * percent_of(debrief, @error) / max(@largest, least_track_percent)

  <span>{cause.label}</span>
  <span class="track">
    <i style.left="{50.0 + min(@length, 0.0)}%" style.width="{@length.abs()}%"></i>
  </span>
  <b>{signed_percent(@error, debrief.truth.flow)}</b>
}

fn lesson(gauging: Gauging, debrief: Debrief, cause: Cause) -> Text {
  worst = worst_strip(debrief, cause)
  match cause {
    :spacing => "A strip takes the water to be the same right across it, and an edge's strip takes it to be dry. {worst}"
    :eddies if debrief.truth.eddy_width == 0 => "No water ran upstream in this river."
    :eddies => "{cubic_meters(debrief.truth.upstream)} m³/s ran upstream, under {meters(debrief.truth.eddy_width)} m of the tape. "
      + "Your notebook subtracted {cubic_meters(gauging.tally().upstream())}. {worst}"
    :counts => "The current surges and slackens, and it takes about 40 seconds to even out. {worst}"
    :height if gauging.notebook.stations.any(station => station.mixes_middle_with_another()) =>
      "Where you counted at 0.6 and at another height, 0.6 stayed in at double weight. "
        + "Over weed, 0.2 and 0.8 alone do better. {worst}"
    :height =>
      "A count at 0.6 gives the mean speed over gravel, but over weed it takes 0.2 and 0.8. {worst}"
    :rising if gauging.rise() == 0.0 => "You were out before the level changed."
    :rising => "The river rose {gauging.rise().to_fixed(1)} cm while you worked, and the true flow is the one that you found on arrival. {worst}"
  }
}

fn worst_strip(debrief: Debrief, cause: Cause) -> Text {
  worst =
    debrief.accounts.max_by(account => account.error(cause).abs()) else panic("there are no strips")
  error = worst.error(cause)
  if error == 0 { return "It cost you nothing." }

  way = if error > 0 { "high" } else { "low" }
  "The worst strip, from {meters(worst.strip.from)} to {meters(worst.strip.to)} m, was {cubic_meters(error.abs())} m³/s too {way}."
}

pub view CauseChart(river: River, debrief: Debrief, cause: Cause) {
  live errors = debrief.accounts.map(account => Bar {
    strip: account.strip,
    percent: percent_of(debrief, account.error(cause)),
    label: signed_percent(account.error(cause), debrief.truth.flow),
    tone: :warning,
  })

  live tallest = @errors.map(bar => bar.percent).max() else 0.0

  <header class="caption">
    <h3>"{cause.label}: the error in each strip"</h3>
    <small class="muted">"As a share of the true flow. Above the line, you booked too much."</small>
  </header>
  <Bars
    river={river}
    bars={@errors}
    guide_percent={max(@tallest.floor().to_int_clamped(), 1)}
    label="The error in each strip"
  />
}
