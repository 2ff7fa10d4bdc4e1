// The controls for setting the meter and counting its turns.
import ../count_show
import ../figures { meters_per_second }
import ../kit
import ../picture/dial { Dial }
import ../rules/meter { Count, Height }

const count_lengths = [10, 20, 40, 60]

pub view MeterControls() {
  <div class="choice" role="group" aria-label="Meter height">
    <span>"Meter height" <small>"of the way down"</small></span>
    <div class="segmented">
      for height in Height.all {
        <button aria-pressed={height == kit.height} on.click={kit.set_height(height)}>
          {height.label}
        </button>
      }
    </div>
  </div>
  <div class="choice" role="group" aria-label="Seconds to count">
    <span>"Count for" <small>"seconds"</small></span>
    <div class="segmented">
      for seconds in count_lengths {
        <button aria-pressed={seconds == kit.seconds} on.click={kit.set_seconds(seconds)}>
          "{seconds}"
        </button>
      }
    </div>
  </div>
  <button
    id="count"
    class="primary"
    aria-disabled={count_show.is_playing or kit.count_refusal is not none}
    on.click={kit.start_count()}
  >
    if kit.station is none {
      "Sound, then count"
    } else if kit.station?.count(kit.height) is none {
      "Count the turns"
    } else {
      "Replace this count"
    }
  </button>
  if kit.height != :middle and kit.station?.middle is not none {
    <p class="reminder flagged">
      "Your count here at 0.6 stays in the average, at double weight, unless you delete the station."
    </p>
  }
  <div class="readout">
    if count_show.count is some(count) {
      <Readout count={count} progress={count_show.progress}/>
    } else {
      <Dial turns={0.0} progress={0.0} direction={:downstream}/>
      <p class="muted">{height_advice(kit.height)}</p>
    }
  </div>
}

table height_advice(height: Height) -> Str {
  :upper  => "The water is fastest near the top, so pair a count here with one at 0.8."
  :middle => "Over a clean bed, the speed at 0.6 is close to the mean, so one count will do."
  :lower  => "The water drags near the bed, so pair a count here with one at 0.2."
}

view Readout(count: Count, progress: F64) {
  live turns = F64(count.turns) * progress

  <Dial turns={@turns} progress={progress} direction={count.direction}/>
  <p id="reading">
    <b>{@turns.floor().to_int_clamped().with_noun("turn", "turns")}</b>
    <span>"in {(F64(count.seconds) * progress).to_fixed(0)} s"</span>
    if progress >= 1.0 {
      <span class="{count.direction.name}">
        "{meters_per_second(count.speed().abs())} m/s {count.direction.name}"
      </span>
    }
  </p>
}
