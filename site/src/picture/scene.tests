import test_tabs { BrowserTab, css, open_tab, role }
import ../driving { number_in, point_at, text_of, wading }
import ../rules/channels { generate }
import ../rules/fixtures { crossing }
import ../rules/reach { Reach }

with test_tabs

// The tape is 10.7 m long, and runs from 45 to 955 in the picture. The water is from 1.0 to 9.8 m.

test "dragging the reel to the far bank stretches the tape" {
  tab = open_tab("/")
  point_at(tab, 96.0)
  tab.pointer_down()
  point_at(tab, 500.0)
  expect text_of(tab, ".meter-tag") == "1 | 2 | 3 | 4 | 5"
  point_at(tab, 930.0)
  tab.pointer_up()
  expect tab.count(css(".meter-tag")) == 10 and text_of(tab, "#rod-at") == "1.60 m"
}

test "a reel that's dropped in the water comes back" {
  tab = open_tab("/")
  point_at(tab, 96.0)
  tab.pointer_down()
  point_at(tab, 800.0)
  tab.pointer_up()
  expect tab.count(css(".meter-tag")) == 0 and tab.is_visible("Stretch the tape")
}

test "a touch that the browser takes over doesn't stretch the tape" {
  tab = open_tab("/")
  river = role(:img, "The river")
  tab.finger_down(river, 60.0, 100.0)
  tab.finger_move(river, 950.0, 100.0)
  expect tab.count(css(".meter-tag")) == 10
  tab.cancel_touch()
  expect tab.count(css(".meter-tag")) == 0 and tab.is_visible("Stretch the tape")
}

test "she goes to the mark nearest a click, and doesn't follow a pointer that's only passing" {
  tab = wading()
  point_at(tab, 468.0)
  tab.pointer_down()
  tab.pointer_up()
  point_at(tab, 700.0)
  expect text_of(tab, "#rod-at") == "5.00 m" and text_of(tab, "#time-left") == "18:00"
  point_at(tab, 990.0)
  tab.pointer_down()
  expect text_of(tab, "#rod-at") == "9.70 m"
}

test "a sounding is drawn at its place and depth, and is only charged once" {
  tab = wading()
  tab.type("Place on the tape", "500")
  tab.double_click("Sound the depth")
  expect tab.is_visible("0.78 m deep") and text_of(tab, "#time-left") == "17:25"
  expect number_in(tab, ".sounding", "cx").round() == 470.0
  expect number_in(tab, ".sounding", "cy").round() == 458.0
}

test "the clouds gather, and it rains once the river is rising" {
  tab = wading()
  expect number_in(tab, ".gloom", "opacity") == 0.0
  tab.click("60")
  for _ in 0..13 { driving.count_at(tab, 500) }
  expect number_in(tab, ".gloom", "opacity") > 0.8 and tab.count(css(".rain")) == 0
  driving.count_at(tab, 500)
  expect text_of(tab, "#rise") == "0.1" and tab.count(css(".rain")) > 0
}

test "a count is marked at its height, in the color of its speed" {
  tab = wading()
  tab.click("0.2")
  driving.count_at(tab, 500)

  // It reads 0.795 m/s, at a fifth of 78 cm down.
  expect number_in(tab, ".counted", "cy").round() == 340.0
  expect tab.attribute(css(".counted"), "fill") == "#a4d290"
  expect tab.attribute(css(".strip[data-at='500']"), "fill") == "#a4d290"
}

test "the uncovered band for 0.6 m/s reaches down as far as the water runs that fast" {
  tab = wading()
  driving.finish_anyway(tab)

  // At 5 m, that's 62 cm.
  band = tab.attribute(css(".currents [fill='#75c192']"), "d") else ""
  expect band.contains(" 470.2 428.3 ")
}

// Where the trainee, her rod and its meter are drawn.
fn poses(tab: BrowserTab) -> List<Text?> {
  ["near-leg", "rod", "yoke"].map(part => tab.attribute(css(".gliding:has(.{part})"), "style"))
}

test "she and her rod don't show the depth of a place that she hasn't sounded" {
  // Rivers No. 1 and No. 31 have the same edges, and different beds.
  drawn = [1, 31].map(number => {
    tab = driving.resumed(:run, number, [:stretch_tape])
    tab.type("Place on the tape", "500")
    poses(tab)
  })

  expect drawn[0] == drawn[1]
}

test "a sounding lowers the rod to the bed, with the meter at its height" {
  tab = wading()
  tab.type("Place on the tape", "500")
  tab.click("Sound the depth")

  // The surface is at 310, and 78 cm is 148.2 below it.
  expect poses(tab) == [
    some("transform: translate(418.234px, 458.2px);"),
    some("transform: translate(470.234px, 458.2px);"),
    some("transform: translate(470.234px, 398.92px);"),
  ]
}

// How far her boots are under the surface, in pixels.
fn wading_depth(tab: BrowserTab) -> F64 {
  leg = tab.bounding_box(css(".near-leg"))
  (leg.y + leg.height - tab.bounding_boxes(css(".murk"))[0].y).round()
}

test "she stands in the river at 1.50 m, as deep as at 5.20 m" {
  tab = driving.resumed(:boulders, 77, [:stretch_tape])
  tab.set_reduced_motion(true)
  depths = [150, 520].map(at => {
    tab.type("Place on the tape", "{at}")
    wading_depth(tab)
  })

  expect depths[0] > 0.0 and depths[0] == depths[1]
}

test "she's in the river at every mark, and at one depth with her legs lost wherever it's unsounded" {
  set_time_limit(5m)
  (reach, number) = each((Reach.boulders, 77), (Reach.bend, 1))
  river = generate(reach, number)

  // The soundings are shallow and deep, and none of them may show in how she stands elsewhere.
  sounded: List<Int> = [river.near_edge + 10, river.near_edge + 70, 520, river.far_edge - 10]
  tab = driving.resumed(reach, number, crossing(sounded, [], 40))
  tab.set_reduced_motion(true)
  water = tab.bounding_boxes(css(".murk"))[0]
  var depths = List<F64>()
  for at in river.near_edge + 10..river.far_edge by 10 {
    tab.type("Place on the tape", "{at}")
    for leg in tab.bounding_boxes(css(".near-leg, .far-leg")) {
      expect water.x < leg.x and leg.x + leg.width < water.x + water.width
      expect leg.y + leg.height > water.y
    }

    expect tab.count(css("[mask] .near-leg")) == if sounded.has(at) { 0 } else { 1 }
    if not sounded.has(at) { depths.push(wading_depth(tab)) }
  }

  expect depths.min() == depths.max()
}
