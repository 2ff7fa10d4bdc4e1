// What a press of a mouse, a finger or a pen means. It goes through three steps, in this order.
//
// 1. As it begins, it's dropped if it's the second half of a double press. No control hears it.
// 2. Otherwise its control acts. In the picture, a finger or a pen has to tap or drag first.
// 3. If it turns out to scroll or zoom the page, she's sent back. That has the last word.
//
// The window hears each event before any control does. It has one listener for each kind, so
// nothing depends on the order in which they're added.
import browser
import ./double_press
import ./kit
import ./outing
import ./picture/frame

// A finger has to go this many pixels sideways to be dragging.
const least_drag = 8.0

var is_dropped = false
var is_scroll_or_zoom = false
var came_from: Int? = none

pub fn listen() {
  window.on_pointerdown(event => begin(event), capture: true)
  window.on_pointerup(event => double_press.end(event), capture: true)
  window.on_pointercancel(_ => send_back(), capture: true)
  window.on_mousedown(event => stop_if_dropped(event), capture: true)
  window.on_click(event => click(event), capture: true)
}

// A slider moves as soon as it's touched. Listening for that on the window would slow all
// scrolling.
pub fn guard_slider(slider: HTMLElement) {
  slider.on_touchstart(event => touch_slider(event), passive: false)
  slider.on_touchend(_ => if @is_scroll_or_zoom { send_back() })
}

fn begin(event: browser.PointerEvent) {
  // A second finger makes a pinch, which the slider would follow.
  @is_scroll_or_zoom = not event.is_primary
  if event.is_primary { @came_from = kit.rod_at }

  target = event.target_element else return
  @is_dropped = double_press.begin(event, target) == :second_half

  // Preventing this one's default would hide the mousedown, which is what moves the focus.
  if @is_dropped { event.stop_propagation() }
}

fn touch_slider(event: Event) {
  stop_if_dropped(event)

  // The one sign of a finger that only stops the page from gliding is that it can't be canceled.
  if not event.cancelable { @is_scroll_or_zoom = true }
}

fn click(event: browser.PointerEvent) {
  // A key's click has no count.
  if event.detail > 0 { stop_if_dropped(event) }
  @is_dropped = false
}

fn stop_if_dropped(event: Event) {
  if not @is_dropped { return }
  event.prevent_default()
  event.stop_propagation()
}

// The browser only says that a touch is a scroll or a zoom once it's under way. By then the slider
// has jumped to the finger, and the picture may have taken it for a drag.
fn send_back() {
  @is_scroll_or_zoom = true
  if @came_from is some(at) and at != kit.rod_at { kit.go_to(F64(at)) }
}

// A finger or a pen may be there to scroll, so it holds nothing until it has tapped or dragged.
type Touch = settled | landed(id: Int, x: F64, y: F64) | lifted

// In the picture, a press carries the reel until the tape is up, and then the trainee.
pub helper in_picture() {
  // The place on the tape that the pointer is over, for as long as it's held down.
  pub var held_at: F64? = none
  var touch = Touch.settled

  pub fn press(event: PointerEvent) {
    if event.button != 0 { return }
    if event.touch or event.pen {
      @touch = :landed(event.id, event.client_x, event.client_y)
    } else {
      hold(event)
    }
  }

  pub fn follow(event: PointerEvent) {
    is_dragging = match @touch {
      :landed(id, x, y) =>
        event.id == id and (event.client_x - x).abs() >= max((event.client_y - y).abs(), least_drag)
      else => @held_at is not none
    }

    if is_dragging { hold(event) }
  }

  pub fn release() {
    is_on_far_bank = @held_at is some(at) and at >= F64(outing.river.far_edge)
    if outing.phase == :arriving and is_on_far_bank { kit.stretch_tape() }
    @held_at = none
    if @touch is :landed(..) { @touch = :lifted }
  }

  // A tap ends with a mouse's events. A finger that only stops the page from gliding sends none.
  pub fn tap(event: PointerEvent) {
    if @touch != :lifted { return }
    hold(event)
    release()
  }

  pub fn cancel() {
    @held_at = none
    @touch = :settled
  }

  fn hold(event: PointerEvent) {
    at = frame.tape_at(outing.river, event.x * frame.width / event.width)
    @held_at = at.clamp(0.0, F64(outing.river.tape_length))
    @touch = :settled
    kit.go_to(at)
  }
}
