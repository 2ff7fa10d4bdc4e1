// A finger may scroll or zoom the page from anywhere, without choosing anything.
import test_tabs { BrowserTab, css, role, wait }
import ./driving { phone, picture_x, text_of, tap_river }

with test_tabs

fn at_three_meters() -> BrowserTab {
  tab = phone()
  tab.tap("Stretch the tape")
  wait(1s)
  tap_river(tab, 300)
  wait(1s)
  tab
}

fn page_top(tab: BrowserTab) -> F64 { tab.bounding_box(css(".page")).y }

test "a swipe up from the water only scrolls, and a sideways drag takes her along" {
  set_time_limit(120s)
  tab = at_three_meters()
  river = role(:img, "The river")

  // The picture is 369 pixels wide here, so this is 200 pixels.
  tab.finger_down(river, picture_x(840), 400.0)
  tab.finger_move(river, picture_x(840), 400.0 - 542.0)
  tab.finger_up()
  expect page_top(tab) < -100.0 and text_of(tab, "#rod-at") == "3.00 m"

  tab.tap("Sound, then count")
  wait(3s)
  expect tab.is_visible("0.60 m deep") and text_of(tab, "#reading b") == "68 turns"
  expect text_of(tab, "#total, #counts-left, #time-left") == "1.346 m³/s | 13 | 16:40"

  tab.finger_down(river, picture_x(840), 400.0)
  tab.finger_move(river, picture_x(500), 400.0)
  expect text_of(tab, "#rod-at") == "5.00 m"
  tab.finger_up()
  expect text_of(tab, "#rod-at") == "5.00 m"
}
