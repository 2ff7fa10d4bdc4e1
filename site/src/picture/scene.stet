// The main picture, layer by layer from the back, and what the pointer does in it.
import ../count_show
import ../kit
import ../outing
import ../rules/gauging { Gauging }
import ./currents { Currents }
import ./cutaway { Earth, Murk, MurkGradient }
import ./frame
import ./landscape { Landscape }
import ./sketch { Counts, Soundings, Strips }
import ./tape { Tape }
import ./trainee { Meter, Rod, Trainee }
import ./weather { Weather }

// Until the tape is up, the rod and the reel wait at these places on the near bank.
const idle_rod_at = 55
const idle_reel_at = 100.0

// A finger has to go this many pixels sideways to be dragging.
const least_drag = 8.0

// A finger or a pen may be there to scroll, so it holds nothing until it has tapped or dragged.
type Touch = settled | landed(id: Int, x: F64, y: F64) | lifted

pub view Scene() {
  // The place on the tape that the pointer is over, for as long as it's held down.
  var held_at: F64? = none
  var touch = Touch.settled

  live river = outing.river
  live is_arriving = outing.phase == :arriving
  live reel_at = if @is_arriving { @held_at else idle_reel_at } else { F64(@river.tape_length) }

  fn hold(event: PointerEvent) {
    at = frame.tape_at(@river, event.x * frame.width / event.width)
    @held_at = at.clamp(0.0, F64(@river.tape_length))
    @touch = :settled
    kit.go_to(at)
  }

  fn press(event: PointerEvent) {
    if event.touch or event.pen {
      @touch = :landed(event.id, event.client_x, event.client_y)
    } else {
      hold(event)
    }
  }

  fn follow(event: PointerEvent) {
    is_dragging = match @touch {
      :landed(id, x, y) =>
        event.id == id and (event.client_x - x).abs() >= max((event.client_y - y).abs(), least_drag)
      else => @held_at is not none
    }

    if is_dragging { hold(event) }
  }

  fn release() {
    if @is_arriving and @reel_at >= F64(@river.far_edge) { kit.stretch_tape() }
    @held_at = none
    if @touch is :landed(..) { @touch = :lifted }
  }

  // A tap ends with a mouse's events. A finger that only stops the page from gliding sends none.
  fn tap(event: PointerEvent) {
    if @touch != :lifted { return }
    hold(event)
    release()
  }

  fn cancel() {
    @held_at = none
    @touch = :settled
  }

  <svg
    class="scene {outing.phase.name}"
    viewBox="0 0 {frame.width} {frame.height}"
    role="img"
    aria-label="The river"
    on.pointerdown={if event.button == 0 { press(event) }}
    on.pointermove={follow(event)}
    on.pointerup={release()}
    on.mouseup={tap(event)}
    on.pointercancel={cancel()}
  >
    <Backdrop gauging={outing.gauging} rise={outing.gauging.rise()} reel_at={@reel_at}/>
    <AtWork/>
  </svg>
}

view Backdrop(gauging: Gauging, rise: F64, reel_at: F64) {
  <Landscape river={gauging.river} rise={rise}/>
  <Weather gauging={gauging}/>
  <Earth river={gauging.river}/>
  <Tape river={gauging.river} reel_at={reel_at} is_loose={gauging.phase == :arriving}/>
}

view AtWork() {
  live river = outing.river
  live notebook = outing.gauging.notebook
  live rise = outing.gauging.rise()
  live rod_at = if outing.phase == :arriving { idle_rod_at } else { kit.rod_at }

  <defs><MurkGradient/></defs>
  <Murk river={@river} rise={@rise}/>
  <Trainee river={@river} notebook={@notebook} rod_at={@rod_at}/>
  <Murk river={@river} rise={@rise} opacity={0.6}/>
  if outing.phase == :wading { <Strips river={@river} lines={outing.tally.lines}/> }
  <Soundings river={@river} stations={@notebook.stations}/>
  <Counts river={@river} stations={@notebook.stations}/>
  <Rod river={@river} notebook={@notebook} at={@rod_at}/>
  if outing.phase == :wading {
    <Meter
      river={@river}
      notebook={@notebook}
      at={@rod_at}
      height={kit.height}
      is_turning={count_show.is_playing}
    />
  }
}

// The debrief shows the river as it was on arrival, and the pointer does nothing there.
pub view UncoveredScene(gauging: Gauging) {
  live river = gauging.river

  <svg class="scene" viewBox="0 0 {frame.width} {frame.height}" role="img" aria-label="The river">
    <Backdrop gauging={gauging} rise={0.0} reel_at={F64(@river.tape_length)}/>
    <Currents river={@river}/>
    <Strips river={@river} lines={gauging.tally().lines} is_outline={true}/>
    <Counts river={@river} stations={gauging.notebook.stations}/>
  </svg>
}
