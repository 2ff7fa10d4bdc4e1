import test_tabs { BrowserTab, becomes_true, css, open_tab, wait }
import ../driving { text_of, three_stations, visit }

with test_tabs

test "another river brings its own briefing, its rocks and an empty notebook" {
  tab = three_stations()
  visit(tab, "Giant's Marbles")
  expect tab.is_visible("Giant's Marbles · No. 1") and text_of(tab, ".limits dd") == "28 | 34 | 12%"
  expect tab.count(css(".rock")) == 2 and tab.count(css(".fleck.returning")) > 0
  tab.click("Stretch the tape")
  expect text_of(tab, "#total") == "0.000 m³/s"
}

test "the chooser warns of unfinished work, and staying keeps it" {
  tab = three_stations()
  tab.click("Choose a river")
  tab.click("Heron Bend")
  expect tab.is_visible(
    "Going there abandons this gauging. It goes in your logbook as abandoned, with no stars."
  )
  tab.click("Stay here")
  expect text_of(tab, "#total") == "2.456 m³/s"
}

test "a number that no river has is refused" {
  tab = open_tab("/")
  tab.click("Choose a river")
  tab.type("River number", each("0", "10000", "trout"))
  tab.click("Go there")
  expect tab.is_visible("Go there") and text_of(tab, ".site") == "Alder Run · No. 1"
}

test "with no number, it picks a new river" {
  tab = open_tab("/")
  tab.click("Choose a river")
  tab.click("Go there")
  expect text_of(tab, ".site").starts_with("Alder Run")
    and text_of(tab, ".site") != "Alder Run · No. 1"
}

test "each exercise is briefed with its own counts, minutes and share" {
  tab = open_tab("/")
  for (title, limits) in [
    ("Alder Run", "14 | 18 | 15%"),
    ("Heron Bend", "22 | 27 | 12%"),
    ("Crowfoot Ford", "26 | 30 | 15%"),
    ("Giant's Marbles", "28 | 34 | 12%"),
    ("Thunder Flats", "24 | 17 | 10%"),
  ] {
    visit(tab, title)
    expect text_of(tab, ".limits dd") == limits
  }
}

test "the warning is in sight as the chooser opens on a phone, since Enter goes at once" {
  set_time_limit(120s)
  tab = three_stations()
  tab.resize(320, 568)
  tab.click("Choose a river")
  warning = tab.bounding_box(css("dialog .alert"))
  expect 0.0 < warning.y and warning.y + warning.height < 568.0
}

fn is_inside(tab: BrowserTab, selector: Str, outer_selector: Str) -> Bool {
  (inner, outer) = (tab.bounding_box(css(selector)), tab.bounding_box(css(outer_selector)))
  outer.x <= inner.x
    and inner.x + inner.width <= outer.x + outer.width
    and outer.y <= inner.y
    and inner.y + inner.height <= outer.y + outer.height
}

fn check_in_sight(tab: BrowserTab, width: Int, height: Int) {
  frame = tab.bounding_box(css("dialog"))
  expect 0.0 <= frame.x and frame.x + frame.width <= F64(width)
  expect 0.0 <= frame.y and frame.y + frame.height <= F64(height)
  for part in [".alert", "footer > :first-child", "footer > :last-child"] {
    expect is_inside(tab, "dialog {part}", "dialog")
    expect not tab.bounding_box(css("dialog {part}")).overlaps(tab.bounding_box(css(".choices")))
  }
}

test "the warning and both buttons stay in sight, while she reaches every kind and the number" {
  set_time_limit(5m)
  (width, height) = each((1366, 650), (1280, 800), (390, 800), (320, 568), (800, 360))
  tab = driving.wading()
  driving.count_at(tab, 400)
  tab.resize(width, height)
  tab.click("Choose a river")
  check_in_sight(tab, width, height)

  for i, reach in Reach.all {
    tab.click(reach.title)
    expect tab.is_checked(reach.title)
    expect is_inside(tab, ".reach:nth-child({i + 1}) input", ".choices")

    // The list may scroll the next kind to this same spot, and that mustn't be a double click.
    wait(1s)
  }

  tab.press("tab")
  expect tab.is_focused("River number")
  expect becomes_true(2s, () => is_inside(tab, "[inputmode=numeric]", ".choices"))
  check_in_sight(tab, width, height)
  tab.type("River number", "7")
  tab.click("Go there")
  expect text_of(tab, ".site") == "Thunder Flats · No. 7"
}
