// What the page teaches about counting at several heights.
import test_tabs { BrowserTab, css, open_tab }
import ./driving { count_at, delete_at, text_of, visit }
import ./rules/fixtures { crossing, work_at }
import ./rules/gauging { Move }
import ./rules/meter { Height }
import ./tables { notebook_cells }

with test_tabs

const reminder =
  "Your count here at 0.6 stays in the average, at double weight, unless you delete the station."

const lesson = "0.6 stayed in at double weight. Over weed, 0.2 and 0.8 alone do better."

fn is_reminded(tab: BrowserTab) -> Bool { tab.has_text(css("[aria-label='Field kit']"), reminder) }

fn speeds(tab: BrowserTab) -> List<Text> { notebook_cells(tab, [:speed], lines: :between_edges) }

fn height_lesson(tab: BrowserTab) -> Text {
  tab.click(css("[role=tab] span", text: "Meter height"))
  text_of(tab, "#lesson")
}

test "the briefing asks for two heights in place of one, and the field guide gives the average" {
  tab = open_tab("/")
  visit(tab, "Crowfoot Ford")
  expect text_of(tab, ".aside").contains("count at 0.2 and 0.8 in place of 0.6")
  expect text_of(tab, ".guide-notes p")
    .contains("several heights are averaged, with double weight for 0.6")
}

test "the controls say that a count at 0.6 stays in, until she deletes the station" {
  set_time_limit(120s)
  tab = driving.resumed(:weeds, 3, [:stretch_tape])
  tab.set_frame_rate(10)
  count_at(tab, 410)
  expect speeds(tab) == ["0.323"] and not is_reminded(tab)
  for height in ["0.2", "0.8"] {
    tab.click(height)
    expect is_reminded(tab)
    count_at(tab, 410)
  }

  expect speeds(tab) == ["0.390"] and is_reminded(tab)

  delete_at(tab, 410)
  for height in ["0.2", "0.8"] {
    tab.click(height)
    count_at(tab, 410)
  }

  expect speeds(tab) == ["0.454"] and not is_reminded(tab)
}

// A crossing of Crowfoot Ford No. 3, with these heights where there's weed.
fn ford(over_weed: [Height]) -> List<Move> {
  var moves: List<Move> = [:stretch_tape]
  for at in 170..=770 by 60 {
    heights: [Height] = if [410, 470, 530, 650, 710].has(at) { over_weed } else { [:middle] }
    moves.extend(work_at([at], heights, 40))
  }

  moves + [Move.finish]
}

test "the debrief says what a third count did over weed, and only if she took one" {
  set_time_limit(120s)
  tab = driving.resumed(:weeds, 3, ford([:middle, :upper, :lower]))
  expect text_of(tab, "#verdict dd") == "1.945 | 2.061 | −5.6%"
  expect text_of(tab, "[role=tab]:nth-child(4) b") == "−5.3%"
  expect height_lesson(tab).contains(lesson)

  again = driving.resumed(:weeds, 3, ford([:upper, :lower]))
  expect text_of(again, "#verdict dd") == "2.032 | 2.061 | −1.4%"
  expect text_of(again, "[role=tab]:nth-child(4) b") == "−1.1%"
  expect not height_lesson(again).contains("double weight")
}

test "whichever heights she counts at, she's told just when 0.6 is mixed with another" {
  set_time_limit(5m)
  counted = Height.all.filter(_ => each(false, true))

  // The neighbors show that it goes by one station's counts, and not by the whole notebook's.
  neighbors = crossing([350], [:middle], 40) + work_at([470], [:upper, :lower], 40)
  tab = driving.resumed(:weeds, 3, neighbors + work_at([410], counted, 40))
  tab.set_frame_rate(10)
  controls = css("#place, .segmented, #count")
  places = tab.bounding_boxes(controls)
  for height in Height.all {
    tab.click(height.label)
    expect is_reminded(tab) == (height != :middle and counted.has(:middle))
    expect tab.bounding_boxes(controls) == places
  }

  driving.finish_anyway(tab)
  expect height_lesson(tab).contains(lesson) == (counted.has(:middle) and counted.size > 1)
}
