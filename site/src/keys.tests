import test_tabs { becomes_true, css, wait }
import ./driving { text_of, wading }
import ./rules/fixtures { crossing }
import ./rules/gauging { Move }

with test_tabs

test "a station can be worked from the keyboard, even while the slider has the focus" {
  tab = wading()
  expect tab.is_focused("Place on the tape")
  for key in ["shift+right", "right", "left", "left", "s"] { tab.press(key) }
  expect text_of(tab, "#rod-at") == "2.00 m" and tab.is_visible("0.41 m deep")
  for key in ["8", "c"] { tab.press(key) }
  wait(3s)
  expect tab.has_text(css("tbody"), "in 40 s at 0.8")
}

test "each height has its own key" {
  tab = wading()
  for key in ["2", "6", "8"] {
    tab.press(key)
    expect text_of(tab, "[aria-label='Meter height'] [aria-pressed=true]") == "0.{key}"
  }
}

test "holding C down spends one count, but holding an arrow keeps her walking" {
  tab = wading()
  tab.key_down("c")
  wait(3s)
  tab.key_repeat("c")
  tab.key_up("c")
  tab.key_down("right")
  tab.key_repeat("right")
  expect text_of(tab, "#counts-left") == "13" and text_of(tab, "#rod-at") == "1.80 m"
}

test "the keys do nothing while the field guide is open" {
  tab = wading()
  tab.click("Field guide")
  tab.press("s")
  tab.click("Back to the river")
  expect text_of(tab, "#time-left") == "18:00"
}

test "an arrow scrolls a notebook that's wider than the window" {
  tab = driving.three_stations()
  tab.resize(240, 900)
  before = tab.bounding_box(css("table")).x
  tab.press_in(css(".data-table"), "right")
  expect becomes_true(2s, () => tab.bounding_box(css("table")).x < before)
  expect text_of(tab, "#rod-at") == "9.00 m"
}

test "the keyboard reaches both ends of the notebook, at any width and any stage" {
  set_time_limit(5m)
  width = each(240, 320, 700, 1000)
  three = crossing([300, 500, 900], [:middle], 40)
  spent = crossing(List.filled(14, 500), [:middle], 10)
  tab = driving.resumed(:run, 1, each(three, spent, three + [Move.finish]))
  tab.resize(width, 900)
  start = tab.bounding_box(css("table")).x

  tab.focus(css(".finish, .onward .primary"))
  tab.press("tab")
  for _ in 0..12 { tab.press("right") }
  expect becomes_true(2s, () => {
    table = tab.bounding_box(css("table"))
    table.x + table.width <= F64(width)
  })

  for _ in 0..12 { tab.press("left") }
  expect becomes_true(2s, () => tab.bounding_box(css("table")).x == start)
}
