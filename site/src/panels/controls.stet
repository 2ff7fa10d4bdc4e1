// The controls for working at a station.
import browser
import icons { Icon }
import widgets/dialog
import ../count_show
import ../figures { meters, minutes }
import ../kit
import ../outing
import ../pointer
import ./guidance { Guidance }
import ./meter_controls { MeterControls }

pub view Controls() {
  <section class="paper panel" aria-label="Field kit">
    <Limits/>
    <Place/>
    <MeterControls/>
    <Guidance/>
    <button class="finish" class.primary={not outing.can_go_on} on.click={await finish()}>
      "Finish, and see the river"
    </button>
  </section>
}

fn finish() {
  count_show.end()
  if outing.can_go_on and loose_end() is some(detail) {
    asked_about = outing.gauging
    is_sure = await dialog.confirm(
      "Finish already?",
      detail: detail,
      accept: "Finish anyway",
      decline: "Keep wading",
    )

    // Another tab may have moved on meanwhile, and her answer wasn't about its gauging.
    if not is_sure or outing.gauging != asked_about { return }
  }

  outing.finish()
  Window.focus("verdict")
}

fn loose_end() -> Text? {
  if outing.gauging.counts_left == outing.reach.counts {
    return "You haven't taken any counts yet."
  }

  // With no counts, there are no flags or gaps to warn her.
  if not outing.gauging.notebook.stations.any(station => station.is_metered()) {
    return "You've deleted every count that you took."
  }

  (flagged, wide) = (outing.tally.flagged(), outing.wide_gaps.size)
  var sentences = List<Text>()
  if flagged > 0 {
    sentences.push("{flagged.with_noun("strip still needs", "strips still need")} more stations.")
  }

  if wide > 0 {
    sentences.push("{wide.with_noun("wide gap still needs", "wide gaps still need")} a count.")
  }

  if sentences.is_empty() { none } else { sentences.join(" ") }
}

view Limits() {
  live steady_for = outing.reach.steady_seconds() - outing.gauging.clock

  <dl class="limits">
    <div><dt>"counts left"</dt><dd id="counts-left">"{outing.gauging.counts_left}"</dd></div>
    if @steady_for >= 0 {
      <div><dt>"until it rises"</dt><dd id="time-left">{minutes(@steady_for)}</dd></div>
    } else {
      <div class="flagged">
        <dt>"to get out"</dt>
        <dd id="time-left">{minutes(outing.reach.closing_seconds() - outing.gauging.clock)}</dd>
      </div>
    }
    <div class.flagged={@steady_for < 0}>
      <dt>"cm of rise"</dt>
      <dd id="rise">{outing.gauging.rise().to_fixed(1)}</dd>
    </div>
  </dl>
}

fn delete_station() {
  // A count that she's still watching is already saved, and would go too.
  count_show.end()
  station = kit.station else return
  seen = outing.saved_visit
  if station.is_metered() {
    is_sure = await dialog.confirm(
      "Delete the station at {meters(station.at)} m?",
      detail: "Its sounding and its counts leave your notebook. You won't get back the counts or the time.",
      accept: "Delete it",
      decline: "Keep it",
      is_destructive: true,
    )

    if not is_sure { return }
  }

  outing.delete_station(station.at, seen)
  if outing.phase == :wading { Window.focus("place") }
}

view Place() {
  <div class="step">
    <header>
      <h3>"Station" <output id="rod-at">"{meters(kit.rod_at)} m"</output></h3>
      if kit.station is not none {
        <button class="ghost small" on.click={await delete_station()}>
          <Icon name={icons.trash_2}/>"Delete this station"
        </button>
      }
    </header>
    <div class="slider">
      <button class="icon small" aria-label="Back 10 cm" on.click={kit.step(-1)}>
        <Icon name={icons.chevron_left}/>
      </button>
      <input
        id="place"
        type="range"
        aria-label="Place on the tape"
        aria-valuetext="{meters(kit.rod_at)} m"
        min={kit.first_mark}
        max={kit.last_mark}
        step="10"
        value={kit.rod_at}
        on.input={kit.go_to(F64(value))}
        on.mount={pointer.guard_slider(element)}
      />
      <button class="icon small" aria-label="On 10 cm" on.click={kit.step(1)}>
        <Icon name={icons.chevron_right}/>
      </button>
    </div>
    <button
      class.sounded={kit.station is not none}
      aria-disabled={outing.gauging.refusal(:sound(kit.rod_at)) is not none}
      on.click={kit.sound()}
    >
      if kit.station is some(station) {
        "{meters(station.depth)} m deep"
      } else {
        "Sound the depth"
      }
    </button>
  </div>
}
