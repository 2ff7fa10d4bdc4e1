import test_tabs { BrowserTab, css }
import ../driving { count_at, text_of, three_stations, wading }
import ../rules/fixtures { crossing, even_crossing, marbles_77_gap_plan }
import ../rules/meter { Height }
import ../tables { notebook_cells }

with test_tabs

test "each line multiplies out, and the lines add up to the total" {
  tab = three_stations()
  expect notebook_cells(tab, [:station]) == ["1.00", "3.00", "5.00", "9.00", "9.80"]
  expect notebook_cells(tab, [:turns]) == [
    "water's edge", "68 in 40 s at 0.6", "88 in 40 s at 0.6", "49 in 40 s at 0.6", "water's edge",
  ]
  expect notebook_cells(tab, [:strip])
    == ["1.00–2.00", "2.00–4.00", "4.00–7.00", "7.00–9.40", "9.40–9.80"]
  expect notebook_cells(tab, [:width]) == ["1.00", "2.00", "3.00", "2.40", "0.40"]
  expect notebook_cells(tab, [:depth]) == ["0.00", "0.60", "0.78", "0.34", "0.00"]
  expect notebook_cells(tab, [:speed]) == ["0.000", "0.510", "0.660", "0.368", "0.000"]
  expect notebook_cells(tab, [:flow]) == ["0.000", "0.612", "1.544", "0.300", "0.000"]
  expect notebook_cells(tab, [:share]) == ["0.0%", "25.0%", "62.9%", "12.3%", "0.0%"]
  expect text_of(tab, "#sum") == "2.456 downstream − 0.000 upstream = 2.456 m³/s"
}

test "a strip over its share is flagged, and its link leads to a station that relieves it" {
  tab = three_stations()
  expect text_of(tab, "tr:has(.flagged) > {tables.cell(:station)}") == "3.00 | 5.00"
  tab.click(css("tbody button", text: "Try 7.00 m"))
  expect text_of(tab, "#rod-at") == "7.00 m" and tab.is_focused(css("#count"))
}

test "two heights are averaged" {
  tab = wading()
  tab.click("0.2")
  count_at(tab, 500)
  tab.click("0.8")
  count_at(tab, 500)
  expect tab.is_visible("106 in 40 s at 0.2, 80 in 40 s at 0.8")
  expect notebook_cells(tab, [:speed]) == ["0.000", "0.698", "0.000"]
}

test "a sounding by itself is noted, but makes no strip" {
  tab = wading()
  tab.type("Place on the tape", "700")
  tab.click("Sound the depth")
  expect notebook_cells(tab, [:strip]) == ["1.00–5.40", "5.40–9.80"]
  expect text_of(tab, "#uncounted").ends_with(": 0.49 m deep at 7.00 m.")
}

test "a link goes once its station has been found too shallow" {
  tab = driving.resumed(:bend, 1, crossing([110, 1000, 1010], [:middle], 40))
  tab.click("Try 10.30 m")
  tab.click(css("#count"))
  expect tab.has_text(css("#guidance"), "too shallow") and not tab.is_visible("Try 10.30 m")
}

test "no link leads to a station that she hasn't the time to count" {
  tab = driving.resumed(:storm, 1, crossing(List.filled(19, 500), [:middle], 60))
  expect text_of(tab, "#time-left") == "0:39" and tab.is_visible("Needs more stations")
  expect tab.count(css("tbody button")) == 0
}

// The table scrolls sideways, so it cuts off whatever runs past its box.
fn check_nothing_is_cut_off(tab: BrowserTab) {
  for (box, contents) in [(".data-table", ".note > *"), (".notebook", "#gaps li > *")] {
    room = tab.bounding_box(css(box))
    for shown in tab.bounding_boxes(css(contents)) {
      expect room.x <= shown.x and shown.x + shown.width <= room.x + room.width
    }
  }
}

test "at 390 px, every note and the gap can be read whole, before and after finishing" {
  tab = driving.resumed(:boulders, 77, marbles_77_gap_plan())
  tab.resize(390, 800)
  expect text_of(tab, ".note .upstream") == "Upstream | Upstream | Upstream"
  check_nothing_is_cut_off(tab)
  driving.finish_anyway(tab)
  expect text_of(tab, "#gaps b") == "8.20–10.30 m"
  check_nothing_is_cut_off(tab)
}

test "no note or gap is cut off on any phone, however long the figures beside it are" {
  set_time_limit(5m)

  // The first has flagged eddies with links. The second's flows all but cancel, for shares of
  // 83100%.
  moves = each(even_crossing(400, 1000, 120, 40), crossing([440, 900], [:middle], 40))
  tab = driving.resumed(:boulders, 77, moves)
  expect tab.is_visible(css(".note:has(.upstream):has(.flagged):has(button)"))
  for is_finished in [false, true] {
    if is_finished { driving.finish_anyway(tab) }
    for width in [320, 360, 385, 390, 430, 640] {
      tab.resize(width, 800)
      check_nothing_is_cut_off(tab)
      expect not tab.overflows_horizontally(css(".data-table, td"))
    }
  }
}

test "the notebook needs no scrolling sideways on a wider screen, even with three heights" {
  set_time_limit(5m)
  moves = each(crossing([400, 520, 760], Height.all, 40), crossing([440, 900], [:middle], 40))
  tab = driving.resumed(:boulders, 77, moves)
  expect tab.is_visible(css(".note:has(.upstream):has(.flagged):has(button)"))
  for width in [641, 700, 800, 961, 1000, 1120, 1121, 1280] {
    tab.resize(width, 800)
    check_nothing_is_cut_off(tab)
    expect not tab.overflows_horizontally(css(".data-table, td"))
  }
}
