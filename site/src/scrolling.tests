// A finger may scroll or zoom the page from anywhere, without choosing anything.
import test_tabs { BrowserTab, css, role, wait }
import ./driving { phone, picture_x, tap_river, text_of }

with test_tabs

fn at_three_meters() -> BrowserTab {
  tab = phone()
  tab.tap("Stretch the tape")
  wait(1s)
  tap_river(tab, 300)
  wait(1s)
  tab
}

fn page_top(tab: BrowserTab) -> F64 { tab.bounding_box(css(".page")).y }

test "a swipe up from the water only scrolls, and a sideways drag takes her along" {
  set_time_limit(120s)
  tab = at_three_meters()
  river = role(:img, "The river")

  // The picture is 369 pixels wide here, so this is 200 pixels.
  tab.finger_down(river, picture_x(840), 400.0)
  tab.finger_move(river, picture_x(840), 400.0 - 542.0)
  tab.finger_up()
  expect page_top(tab) < -100.0 and text_of(tab, "#rod-at") == "3.00 m"

  tab.tap("Sound, then count")
  wait(3s)
  expect tab.is_visible("0.60 m deep") and text_of(tab, "#reading b") == "68 turns"
  expect text_of(tab, "#total, #counts-left, #time-left") == "1.346 m³/s | 13 | 16:40"

  tab.finger_down(river, picture_x(840), 400.0)
  tab.finger_move(river, picture_x(500), 400.0)
  expect text_of(tab, "#rod-at") == "5.00 m"
  tab.finger_up()
  expect text_of(tab, "#rod-at") == "5.00 m"
}

type Gesture = swipe_up | slant_up | swipe_down | pinch | interrupted_drag

// The fingers start at this point of the page, and some of them wander before the browser takes
// over.
fn perform(tab: BrowserTab, gesture: Gesture, x: F64, y: F64) {
  page = css(".page")
  inward = if x < 195.0 { 1.0 } else { -1.0 }
  tab.finger_down(page, x, y)
  match gesture {
    :swipe_up => tab.finger_move(page, x, y - 60.0)
    :slant_up => tab.finger_move(page, x + 45.0 * inward, y - 60.0)
    :swipe_down => tab.finger_move(page, x, y + 60.0)
    :pinch => {
      tab.finger_down(page, x, y - 120.0, finger: 2)
      tab.finger_move(page, x + 100.0 * inward, y)
      tab.finger_up(finger: 2)
    }
    :interrupted_drag => {
      tab.finger_move(page, x + 60.0 * inward, y)
      return tab.cancel_touch()
    }
  }

  tab.finger_up()
}

test "a touch that the browser takes over changes nothing, whichever control it starts on" {
  set_time_limit(10m)
  gesture = Gesture.all[each(0..Gesture.all.size)]
  tab = at_three_meters()
  tab.tap("Sound, then count")
  wait(3s)
  tab.resize(390, 1600)
  before = tab.screen()
  top = page_top(tab)
  var changed_from = List<(F64, F64)>()
  for control in tab.bounding_boxes(css("main :is(svg[role=img], button, input)")) {
    (x, y) = (control.x + 0.8 * control.width, control.y + 0.5 * control.height - top)
    perform(tab, gesture, x, y)
    wait(1s)
    if tab.screen() != before {
      changed_from.push((x.round(), y.round()))
      tab.type("Place on the tape", "300")
    }
  }

  expect changed_from == []
}

test "a swipe from the picture doesn't move her even for a moment, so a count plays on" {
  set_time_limit(120s)
  tab = at_three_meters()
  tab.tap("Sound, then count")
  tab.scroll_by(css("#count"), 0.0, -800.0)
  perform(tab, :slant_up, 300.0, 280.0)
  expect page_top(tab) < 0.0 and text_of(tab, "#counts-left") == "14"
  wait(3s)
  expect text_of(tab, "#rod-at, #reading b") == "3.00 m | 68 turns"
}

test "a finger still taps and drags the slider, and the reel" {
  set_time_limit(120s)
  tab = phone()
  river = role(:img, "The river")
  tab.finger_down(river, picture_x(each(100, 1000)), 244.0)
  tab.finger_move(river, picture_x(1000), 244.0)
  tab.finger_up()
  expect text_of(tab, "#rod-at") == "1.60 m"

  wait(1s)
  tab.tap("Place on the tape")
  expect text_of(tab, "#rod-at") == "5.40 m"
  tab.finger_down("Place on the tape", 100.0, 10.0)
  tab.finger_move("Place on the tape", 0.0, 10.0)
  tab.finger_up()
  expect text_of(tab, "#rod-at") == "1.10 m"
}
