// Tells pointer.stet when a press is the second half of a double click or tap, and lands on
// something that wasn't there for the first. Stet does that only for controls, and only if the
// browser counts the two as a double, which it doesn't for slower taps.
import browser
import ./outing
import ./rules/gauging { Phase }

const longest_pause = 500ms

// How many pixels apart two presses may be, and still be at the same spot.
const mouse_reach = 8.0
const finger_reach = 40.0

const controls = "button, input, select, label, a, svg.scene"

pub type Meaning = deliberate | second_half

data Placed { control: Element, x: F64, y: F64 }

// What she could have been aiming at, as a press began. The phase is there because stretching the
// tape leaves the picture in its place, but changes what a press in it does.
data Sight { pressed: Element, in_reach: List<Placed>, phase: Phase }

data Press { sight: Sight, x: F64, y: F64 }

var begun: Sight? = none
var last: Press? = none

pub fn begin(event: browser.PointerEvent, target: Element) -> Meaning {
  control = target.closest(controls) else target
  if @last is some(first) and first.is_near(event) and not first.sight.had(control) {
    @begun = none
    return :second_half
  }

  @begun = Sight(control)
  :deliberate
}

pub fn end(event: browser.PointerEvent) {
  sight = @begun.take() else return
  remember(Press { sight, x: event.client_x, y: event.client_y })
}

action remember(press: Press) {
  restart if running

  @last = press

  // A page that's busy drawing keeps a press waiting, and one long sleep could end ahead of it.
  for _ in 0..5 { await sleep(longest_pause / 5) }
  @last = none
}

fn Press.is_near(self, event: browser.PointerEvent) -> Bool {
  reach = if event.pointer_type == "mouse" { mouse_reach } else { finger_reach }
  (event.client_x - @x).hypot(event.client_y - @y) <= reach
}

fn Sight.new(pressed: Element) -> Sight {
  layer = pressed.closest("dialog") else document.document_element
  Sight {
    pressed,
    in_reach: layer.query_selector_all(controls).map(control => Placed(control)),
    phase: outing.phase,
  }
}

fn Sight.had(self, control: Element) -> Bool {
  @phase == outing.phase and (control == @pressed or @in_reach.has(Placed(control)))
}

fn Placed.new(control: Element) -> Placed {
  box = control.get_bounding_client_rect()
  Placed { control, x: box.x, y: box.y }
}
