// The browser only says that a touch is a scroll or a zoom once it's under way. By then the slider
// has jumped to the finger, and the picture may have taken it for a drag, so she's sent back.
import browser
import ./kit

var came_from: Int? = none
var is_stray = false

pub fn listen() {
  window.on_pointerdown(event => note_place(event), capture: true)
  window.on_pointercancel(_ => take_back(), capture: true)
}

fn note_place(event: browser.PointerEvent) {
  @is_stray = not event.is_primary
  if event.is_primary { @came_from = kit.rod_at }
}

fn take_back() {
  @is_stray = true
  if @came_from is some(at) and at != kit.rod_at { kit.go_to(F64(at)) }
}

// The slider follows a finger that's half of a pinch. It also jumps to one that only stops the page
// from gliding, whose one sign is that it can't be canceled.
pub fn guard_slider(slider: HTMLElement) {
  slider.on_touchstart(event => if not event.cancelable { @is_stray = true }, passive: false)
  slider.on_touchend(_ => if @is_stray { take_back() })
}
