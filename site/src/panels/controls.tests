import test_tabs { css, open_tab }
import ../driving { text_of, three_stations, wading }

with test_tabs

test "finishing with flags asks first, and the bed stays hidden until she's sure" {
  tab = three_stations()
  tab.click("Finish, and see the river")
  expect tab.is_visible("2 strips still need more stations. 3 wide gaps still need a count.")
  tab.click("Keep wading")
  expect tab.count(css(".true-bed")) == 0

  tab.click("Finish, and see the river")
  tab.click("Finish anyway")

  // The bed at 5 m is really 77.8 cm down.
  bed = tab.attribute(css(".true-bed"), "d") else ""
  expect bed.contains(" 470.2 457.9 ") and tab.count(css(".murk")) == 0
}

test "finishing with nothing counted asks first" {
  tab = wading()
  tab.click("Finish, and see the river")
  expect tab.is_visible("You haven't taken any counts yet.")
}

test "a yes to finishing one gauging doesn't finish the next, which another tab has begun" {
  first = three_stations()
  first.click("Finish, and see the river")
  second = open_tab("/")
  driving.visit(second, "Heron Bend")
  second.click("Stretch the tape")
  first.click("Finish anyway")
  expect text_of(second, "#counts-left") == "22"
}

test "a count that's under way when she finishes is booked" {
  tab = wading()
  tab.type("Place on the tape", "500")
  tab.click(css("#count"))
  tab.click("Finish, and see the river")
  tab.click("Finish anyway")
  expect text_of(tab, "#sum b") == "2.420 m³/s"
}

test "when the river drives her out, the page stops asking for more stations" {
  set_time_limit(120s)
  tab = wading()
  driving.visit(tab, "Thunder Flats")
  tab.click("Stretch the tape")
  tab.click("60")
  for i in 0..13 {
    driving.count_at(tab, if i % 2 == 0 { 140 } else { 840 })
  }

  expect text_of(tab, "#time-left") == "1:12"
    and tab.has_text(css("#guidance"), "something quicker")
  expect tab.count(css("tbody button")) == 2

  tab.click("40")
  driving.count_at(tab, 150)
  expect tab.count(css("tbody button")) == 0
  tab.click("Finish, and see the river")
  expect tab.is_focused(css("#verdict"))
}
