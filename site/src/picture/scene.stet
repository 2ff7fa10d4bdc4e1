// The main picture, layer by layer from the back, and what the pointer does in it.
import ../outing
import ./currents { Currents }
import ./cutaway { Earth, Murk, MurkGradient }
import ./frame
import ./landscape { Landscape }
import ./sketch { Counts, Soundings, Strips }
import ./tape { Tape }
import ./trainee { Meter, Rod, Trainee }
import ./weather { Weather }

// Until the tape is up, the rod and the reel wait at these places on the near bank.
const idle_rod_at = 55
const idle_reel_at = 100.0

pub view Scene() {
  // The place on the tape that the pointer is over, for as long as it's held down.
  var held_at: F64? = none

  live river = outing.river
  live is_arriving = outing.phase == :arriving
  live reel_at = if @is_arriving { @held_at else idle_reel_at } else { F64(@river.tape_length) }

  // The debrief shows the river as it was on arrival.
  live drawn_rise = if outing.phase == :finished { 0.0 } else { outing.gauging.rise() }

  fn hold(event: PointerEvent) {
    at = frame.tape_at(@river, event.x * frame.width / event.width)
    @held_at = at.clamp(0.0, F64(@river.tape_length))
    outing.go_to(at)
  }

  fn release() {
    if @is_arriving and @reel_at >= F64(@river.far_edge) { outing.stretch_tape() }
    @held_at = none
  }

  <svg
    class="scene {outing.phase.name}"
    viewBox="0 0 {frame.width} {frame.height}"
    role="img"
    aria-label="The river"
    on.pointerdown={if event.button == 0 { hold(event) }}
    on.pointermove={if @held_at is not none { hold(event) }}
    on.pointerup={release()}
    on.pointercancel={@held_at = none}
  >
    <Landscape river={@river} rise={@drawn_rise}/>
    <Weather gauging={outing.gauging}/>
    <Earth river={@river}/>
    <Tape river={@river} reel_at={@reel_at} is_loose={@is_arriving}/>
    if outing.phase == :finished { <Uncovered/> } else { <AtWork/> }
  </svg>
}

view AtWork() {
  live river = outing.river
  live notebook = outing.gauging.notebook
  live rise = outing.gauging.rise()
  live rod_at = if outing.phase == :arriving { idle_rod_at } else { outing.rod_at }

  <defs><MurkGradient/></defs>
  <Murk river={@river} rise={@rise}/>
  <Trainee river={@river} notebook={@notebook} rod_at={@rod_at}/>
  <Murk river={@river} rise={@rise} opacity={0.6}/>
  if outing.phase == :wading { <Strips river={@river} lines={outing.tally.lines}/> }
  <Soundings river={@river} stations={@notebook.stations}/>
  <Counts river={@river} stations={@notebook.stations}/>
  <Rod river={@river} notebook={@notebook} at={@rod_at}/>
  if outing.phase == :wading {
    <Meter
      river={@river}
      notebook={@notebook}
      at={@rod_at}
      height={outing.height}
      is_turning={outing.is_counting}
    />
  }
}

view Uncovered() {
  <Currents river={outing.river}/>
  <Strips river={outing.river} lines={outing.tally.lines} is_outline={true}/>
  <Counts river={outing.river} stations={outing.gauging.notebook.stations}/>
}
