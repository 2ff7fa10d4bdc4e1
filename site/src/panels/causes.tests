import test_tabs { css, role }
import ../driving { finish_anyway, text_of, three_stations, visit, wading }
import ../rules/channels { generate }
import ../rules/fixtures { crossing }
import ../rules/gauging { Move }
import ../rules/truth { Truth }

with test_tabs

// These figures were worked out from the river's formulas by a separate program. The five strips
// really carry 130, 539, 1,375, 402 and 16 liters a second, and perfect readings would have booked
// 0, 606, 1,589, 299 and 0.

test "a lucky total earns its star, but the flags still count against it" {
  tab = three_stations()
  finish_anyway(tab)
  expect text_of(tab, "#verdict dd") == "2.456 | 2.462 | −0.2%"
  expect tab.count(css(".met")) == 1 and tab.is_visible(role(:img, "1 of 3 stars"))
  expect text_of(tab, ".met").ends_with("Within 5% of the true flow")
  expect text_of(tab, "[role=tab] b") == "+1.3% | 0.0% | −1.6% | +0.1% | 0.0%"
}

test "the debrief opens on the largest cause, and each tab charts its own" {
  tab = three_stations()
  finish_anyway(tab)
  expect tab.is_visible("Short counts: the error in each strip")
  expect text_of(tab, ".bar text") == "+0.2% | −1.9% | 0.0%"
  expect text_of(tab, "#lesson").ends_with("from 4.00 to 7.00 m, was 0.047 m³/s too low.")

  tab.click(css("[role=tab] span", text: "Wide spacing"))
  expect text_of(tab, ".bar text") == "−5.3% | +2.7% | +8.7% | −4.2% | −0.6%"
  expect text_of(tab, "#lesson").ends_with("from 4.00 to 7.00 m, was 0.214 m³/s too high.")

  tab.click(css("[role=tab] span", text: "Eddies"))
  expect text_of(tab, "#lesson") == "No water ran upstream in this river."
  expect tab.count(css(".bar text")) == 0
}

test "an empty notebook misses the whole river" {
  tab = wading()
  finish_anyway(tab)
  expect text_of(tab, "#verdict dd") == "0.000 | 2.462 | −100.0%"
  expect tab.is_visible(role(:img, "0 of 3 stars"))
}

test "a cause's bar goes right for too much, and left for too little" {
  tab = three_stations()
  finish_anyway(tab)
  track = tab.bounding_boxes(css(".track"))[0]
  middle = track.x + track.width / 2.0
  spacing = tab.bounding_box(css("[role=tab]:nth-child(1) i"))
  counts = tab.bounding_box(css("[role=tab]:nth-child(3) i"))
  expect (spacing.x - middle).abs() < 0.5 and (counts.x + counts.width - middle).abs() < 0.5
  expect (spacing.width / track.width - 0.13).abs() < 0.005
}

test "the debrief says how much water a missed eddy carried upstream" {
  tab = wading()
  visit(tab, "Heron Bend")
  tab.click("Stretch the tape")
  finish_anyway(tab)
  tab.click(css("[role=tab] span", text: "Eddies"))

  river = generate(:bend, 1)
  water = Truth(river).between(river.near_edge, river.far_edge)
  expect text_of(tab, "#lesson")
    .starts_with("0.{water.upstream} m³/s ran upstream, under {meters(water.eddy_width)} m")
  expect tab.has_text(css("#lesson"), "subtracted 0.000.")
}

test "the debrief says whether the river rose, and how far" {
  // These take 1,010 s and 1,085 s, and the river starts to rise at 1,080 s.
  (counts, opening) = each((13, "You were out before"), (14, "The river rose 0.1 cm"))
  tab = driving.resumed(:run, 1, crossing(List.filled(counts, 500), [:middle], 60) + [Move.finish])
  tab.click(css("[role=tab] span", text: "Rising river"))
  expect text_of(tab, "#lesson").starts_with(opening)
}
