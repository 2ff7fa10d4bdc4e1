import test_tabs { BrowserTab, css, wait }
import ../driving { follow, text_of, three_stations, visit }
import ../rules/fixtures { alder_4_plan, alder_5_plan, crossing }
import ../rules/gauging { Move }

with test_tabs

fn open_entry(tab: BrowserTab, number: Int) {
  tab.click("Logbook")
  tab.click("Entry {number}")
}

// All that a debrief says, under each cause, and the bed that it draws.
fn whole_debrief(tab: BrowserTab) -> List<Text> {
  var shown = tab.texts(css("#verdict, .notebook"))
  shown.push(tab.attribute(css(".true-bed"), "d") else panic("there's no bed"))
  for i in 1..=5 {
    shown.extend(tab.texts(css("[role=tab][aria-selected=true]")))
    tab.click(css("[role=tab]:nth-child({i})"))
    shown.extend(tab.texts(css("#lesson, .caption, .bars")))
  }

  shown
}

test "an old entry's debrief is the one that she saw, whatever river she's on now" {
  set_time_limit(120s)

  // This has eddies, and runs on until the river has risen.
  tab = driving.resumed(:storm, 42, fixtures.even_crossing(110, 1060, 70, 60) + [Move.finish])
  seen = whole_debrief(tab)
  expect seen.any(text => text.starts_with("The river rose"))
  tab.click("On to Alder Run")
  follow(tab, crossing([500], [:middle], 40))
  open_entry(tab, 1)
  expect text_of(tab, "#old-entry h2") == "Old entry 1: Thunder Flats No. 42"
  expect whole_debrief(tab) == seen
    and tab.count(css(".site, .onward .primary", showing: "On to")) == 0
}

test "an old repeat is compared with the try before it, and not with a later one" {
  set_time_limit(120s)
  tab = driving.resumed(:run, 4, alder_4_plan(10) + [Move.finish])
  for _ in 0..2 {
    tab.click("Gauge it again")
    follow(tab, [:stretch_tape, :finish])
  }

  open_entry(tab, 2)
  expect text_of(tab, "#try") == "Repeat" and text_of(tab, "#last-try").contains("in entry 1:")
  open_entry(tab, 1)
  expect text_of(tab, "#try") == "Blind" and tab.count(css("#last-try")) == 0
}

test "an abandoned entry has its notebook, with no links and nothing of the true river" {
  tab = three_stations()
  expect tab.count(css(".notebook .link")) == 5
  visit(tab, "Alder Run")
  tab.click("Stretch the tape")
  open_entry(tab, 1)
  expect text_of(tab, "#old-entry p")
    .starts_with("Blind Abandoned on Mar 1, 2027, after 3 counts and 4:10")
  expect text_of(tab, "#sum b") == "2.456 m³/s" and tab.count(css("#gaps li")) == 3
  expect tab.count(css(".notebook .link, .stage, #verdict")) == 0
    and not tab.screen().contains("2.462")
}

test "no key or click does fieldwork in an old entry, and she comes back to her kit as it was" {
  set_time_limit(120s)
  tab = driving.resumed(:run, 5, alder_5_plan() + [Move.finish])
  tab.click("Gauge it again")
  follow(tab, crossing([500], [:middle], 20))
  for key in ["right", "2"] { tab.press(key) }
  before = tab.screen()

  open_entry(tab, 1)
  for key in ["s", "c", "8", "shift+left", "right"] { tab.press(key) }
  driving.point_at(tab, 700.0)
  tab.pointer_down()
  tab.pointer_up()
  wait(3s)
  tab.click("Back to your gauging")
  expect tab.screen() == before
}

test "she comes back to the cause that she was reading about" {
  tab = driving.resumed(:run, 5, alder_5_plan() + [Move.finish])
  tab.click(css("[role=tab] span", text: "Short counts"))
  open_entry(tab, 1)
  expect text_of(tab, "[aria-selected=true] > :first-child") == "Wide spacing"
  tab.click("Back to your gauging")
  expect text_of(tab, "[aria-selected=true] > :first-child") == "Short counts"
}

test "an old entry fits any width, and says first that it's an old one" {
  set_time_limit(120s)
  tab = driving.resumed(:boulders, 9999, crossing([400], [:middle], 40) + [Move.finish])
  open_entry(tab, 1)
  for width in [320, 390, 800, 1280] {
    tab.resize(width, 800)
    expect not tab.overflows_horizontally(css("html, #old-entry, #verdict, .data-table"))
    expect tab.bounding_box(css("#old-entry")).y < tab.bounding_box(css("#verdict")).y
  }
}
