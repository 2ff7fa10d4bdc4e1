// The second half of a double click or tap does nothing to what the first half brought there.
import test_tabs { BrowserTab, css, wait }
import ./driving { count_at, phone, text_of, three_stations }

with test_tabs

// A place in the window.
data Spot { x: F64, y: F64 }

// Scrolls to the target first.
fn spot_on(tab: BrowserTab, target: Str) -> Spot {
  tab.hover(target)
  box = tab.bounding_box(target)
  Spot { x: box.x + box.width / 2.0, y: box.y + box.height / 2.0 }
}

// Presses whatever is there. A test's taps come close together in real time, so Chromium counts
// them as a double. The pointer's presses it counts singly, as it does a person's slower taps.
fn press(tab: BrowserTab, spot: Spot, is_touch: Bool) {
  y = spot.y - tab.bounding_box(css("html")).y
  if is_touch {
    tab.finger_down(css("html"), spot.x, y)
    tab.finger_up()
  } else {
    tab.point_at(css("html"), spot.x, y)
    tab.pointer_down()
    tab.pointer_up()
  }
}

fn press_twice(tab: BrowserTab, target: Str, is_touch: Bool) {
  spot = spot_on(tab, target)
  press(tab, spot, is_touch)
  wait(400ms)
  press(tab, spot, is_touch)
  wait(1s)
}

test "a double click on an answer doesn't move her, and one on a step takes two" {
  set_time_limit(120s)
  tab = three_stations()
  tab.type("Place on the tape", "500")
  for (question, answer) in [
    ("Finish, and see the river", "Keep wading"),
    ("Delete this station", "Keep it"),
    ("Delete this station", "Delete it"),
  ] {
    tab.click(question)
    tab.double_click(answer)
    expect text_of(tab, "#rod-at") == "5.00 m"
  }

  tab.click("Sound, then count")
  wait(3s)
  expect text_of(tab, "#total, #counts-left, #time-left") == "2.545 m³/s | 10 | 12:20"
  tab.double_click("On 10 cm")
  expect text_of(tab, "#rod-at") == "5.20 m"
}

test "a double tap doesn't set the meter or move her" {
  set_time_limit(120s)
  tab = phone()
  is_touch = each(false, true)
  press_twice(tab, "Stretch the tape", is_touch)
  expect text_of(tab, "#rod-at, [aria-pressed=true]") == "1.60 m | 0.6 | 40"

  for at in [300, 500, 900] { count_at(tab, at) }
  tab.tap("Logbook")
  press_twice(tab, "Back to your gauging", is_touch)
  expect text_of(tab, "#counts-left, #time-left, #rod-at") == "11 | 13:50 | 9.00 m"
}
