// The main picture, layer by layer from the back.
import ../count_show
import ../kit
import ../outing
import ../pointer
import ../rules/gauging { Gauging }
import ./currents { Currents }
import ./cutaway { Earth, Murk, MurkGradient }
import ./frame
import ./landscape { Landscape }
import ./sketch { Counts, Soundings, Strips }
import ./tape { Tape }
import ./trainee { Meter, Rod, Trainee }
import ./weather { Weather }

// Until the tape is up, the rod and the reel wait at these places on the near bank.
const idle_rod_at = 55
const idle_reel_at = 100.0

pub view Scene() {
  live hand = pointer.in_picture()
  live reel_at = if outing.phase == :arriving {
    @hand.held_at else idle_reel_at
  } else {
    F64(outing.river.tape_length)
  }

  <svg
    class="scene {outing.phase.name}"
    viewBox="0 0 {frame.width} {frame.height}"
    role="img"
    aria-label="The river"
    on.pointerdown={@hand.press(event)}
    on.pointermove={@hand.follow(event)}
    on.pointerup={@hand.release()}
    on.mouseup={@hand.tap(event)}
    on.pointercancel={@hand.cancel()}
  >
    <Backdrop gauging={outing.gauging} rise={outing.gauging.rise()} reel_at={@reel_at}/>
    <AtWork/>
  </svg>
}

view Backdrop(gauging: Gauging, rise: F64, reel_at: F64) {
  <Landscape river={gauging.river} rise={rise}/>
  <Weather gauging={gauging}/>
  <Earth river={gauging.river}/>
  <Tape river={gauging.river} reel_at={reel_at} is_loose={gauging.phase == :arriving}/>
}

view AtWork() {
  live river = outing.river
  live notebook = outing.gauging.notebook
  live rise = outing.gauging.rise()
  live rod_at = if outing.phase == :arriving { idle_rod_at } else { kit.rod_at }

  <defs><MurkGradient/></defs>
  <Murk river={@river} rise={@rise}/>
  <Trainee river={@river} notebook={@notebook} rod_at={@rod_at}/>
  <Murk river={@river} rise={@rise} opacity={0.6}/>
  if outing.phase == :wading { <Strips river={@river} lines={outing.tally.lines}/> }
  <Soundings river={@river} stations={@notebook.stations}/>
  <Counts river={@river} stations={@notebook.stations}/>
  <Rod river={@river} notebook={@notebook} at={@rod_at}/>
  if outing.phase == :wading {
    <Meter
      river={@river}
      notebook={@notebook}
      at={@rod_at}
      height={kit.height}
      is_turning={count_show.is_playing}
    />
  }
}

// The debrief shows the river as it was on arrival, and the pointer does nothing there.
pub view UncoveredScene(gauging: Gauging) {
  live river = gauging.river

  <svg class="scene" viewBox="0 0 {frame.width} {frame.height}" role="img" aria-label="The river">
    <Backdrop gauging={gauging} rise={0.0} reel_at={F64(@river.tape_length)}/>
    <Currents river={@river}/>
    <Strips river={@river} lines={gauging.tally().lines} is_outline={true}/>
    <Counts river={@river} stations={gauging.notebook.stations}/>
  </svg>
}
