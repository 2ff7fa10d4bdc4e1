// Deleting a station, done with the controls.
import test_tabs { BrowserTab, css, open_blank_tab, open_tab, wait }
import ./driving { count_at, delete_at, follow, stars, text_of, three_stations, visit, wading }
import ./rules/fixtures { alder_4_plan, crossing, even_crossing, spaced_marks, work_at }
import ./rules/gauging { Move }
import ./saves { visit_key }
import ./tables { notebook_cells }

with test_tabs

const offer = "Delete this station"

fn flagged(tab: BrowserTab) -> List<Text> { notebook_cells(tab, [:station], lines: :flagged) }

fn figures(tab: BrowserTab) -> Text { text_of(tab, "#total, #counts-left, #time-left") }

test "a station with a count is deleted once she's sure, and can be counted afresh" {
  set_time_limit(120s)
  tab = three_stations()
  expect figures(tab) == "2.456 m³/s | 11 | 13:50"
  tab.type("Place on the tape", "500")
  before = tab.screen()
  tab.click(offer)
  expect tab.is_visible("Delete the station at 5.00 m?")
  tab.click("Keep it")
  expect tab.screen() == before

  tab.click(offer)
  tab.click("Delete it")
  second = open_tab("/")
  for is_reloaded in [false, true] {
    if is_reloaded { tab.reload() }
    for either in [tab, second] {
      expect notebook_cells(either, [:station, :strip, :flow], lines: :between_edges)
        == ["3.00", "2.00–6.00", "1.224", "9.00", "6.00–9.40", "0.425"]
      expect flagged(either) == ["3.00", "9.00"]
      expect text_of(either, "#gaps b") == "1.00–3.00 m | 3.00–9.00 m"
      expect figures(either) == "1.649 m³/s | 11 | 13:50"
    }
  }

  tab.type("Place on the tape", "500")
  expect not tab.is_visible(offer) and text_of(tab, "#count") == "Sound, then count"
  count_at(tab, 500)
  expect tab.is_visible("0.78 m deep") and text_of(tab, "#reading b") == "93 turns"
  expect figures(tab) == "2.545 m³/s | 10 | 12:20"

  follow(tab, [:sound(700)])
  expect figures(tab) == "2.545 m³/s | 10 | 11:55" and tab.has_text(css("#uncounted"), "at 7.00 m")
  tab.click(offer)
  expect tab.count(css("dialog, #uncounted")) == 0 and figures(tab) == "2.545 m³/s | 10 | 11:55"
}

test "a count at the wrong height is gone from the debrief and the entry, but its cost isn't" {
  set_time_limit(5m)
  tab = open_tab("/")
  visit(tab, "Alder Run", number: 5)
  follow(tab, even_crossing(240, 540, 60, 40))
  follow(tab, [:sound(600), :count(600, :upper, 40)])
  wait(3s)
  delete_at(tab, 600)
  follow(tab, work_at(spaced_marks(600, 960, 60), [:middle], 40))
  wait(3s)
  expect notebook_cells(tab, [:station, :turns], lines: :line(8)) == ["6.00", "80 in 40 s at 0.6"]
  expect tab.is_visible(offer)

  driving.finish(tab)
  expect text_of(tab, "#verdict dd") == "2.782 | 2.792 | −0.4%"
  expect text_of(tab, "#scatter b") == "Scatter 2.1%" and stars(tab) == 3
  expect not tab.screen().contains("Delete")
  seen = tab.texts(css("#verdict, [role=tab], #lesson, .notebook"))

  tab.click("Logbook")
  tab.click("Entry 1")
  expect tab.has_text(css("#old-entry p"), "after 14 counts and 17:04 of work")
  expect tab.texts(css("#verdict, [role=tab], #lesson, .notebook")) == seen
  expect not tab.screen().contains("Delete")
}

test "deleting the station in an eddy takes away what it subtracted, and a neighbor's flag" {
  set_time_limit(120s)
  tab = open_tab("/")
  visit(tab, "Giant's Marbles", number: 77)
  tab.click("Stretch the tape")
  for at in [220, 400, 520] { count_at(tab, at) }
  expect text_of(tab, "#sum") == "2.551 downstream − 0.373 upstream = 2.178 m³/s"
  expect flagged(tab) == ["2.20", "4.00", "5.20"]

  delete_at(tab, 400)
  expect text_of(tab, "#sum") == "3.308 downstream − 0.000 upstream = 3.308 m³/s"
  expect notebook_cells(tab, [:share], lines: :line(2)) == ["11.8%"] and flagged(tab) == ["5.20"]
  expect figures(tab) == "3.308 m³/s | 25 | 30:08"
}

test "with no count left she can still delete, and the gap that it leaves costs two stars" {
  set_time_limit(120s)
  tab = open_tab("/")
  visit(tab, "Alder Run", number: 4)
  follow(tab, alder_4_plan(40))
  wait(3s)
  expect text_of(tab, "#total, #counts-left") == "3.232 m³/s | 0"
  delete_at(tab, 910)
  expect text_of(tab, "#total") == "3.208 m³/s"
  delete_at(tab, 980)
  expect text_of(tab, "#total, #counts-left") == "3.176 m³/s | 0"
  expect text_of(tab, "#gaps li") == "8.40–10.50 m" and tab.count(css("#gaps button")) == 0

  tab.click("Finish, and see the river")
  expect text_of(tab, "#verdict dd").ends_with("−0.3%") and stars(tab) == 1
}

test "a mark that's sounded afresh reads the river as it now is" {
  set_time_limit(120s)
  tab = open_tab("/")
  visit(tab, "Thunder Flats", number: 7)
  follow(tab, crossing([300], [:middle], 60))
  expect tab.is_visible("0.36 m deep")
  for _ in 0..14 { count_at(tab, 700) }
  expect text_of(tab, "#counts-left, #time-left") == "9 | 5:15" and tab.is_visible("to get out")

  delete_at(tab, 300)
  tab.click("Sound the depth")
  expect tab.is_visible("0.41 m deep") and text_of(tab, "#counts-left, #time-left") == "9 | 4:40"
}

// What the picture, the chart and the kit show of her stations.
fn traces(tab: BrowserTab) -> List<Text> {
  drawn = [".sounding", ".plumb", ".counted", ".strip", ".pennant", ".bar"]
  bed = if tab.count(css(".guessed-bed")) > 0 {
    tab.attribute(css(".guessed-bed"), "d")
  } else {
    none
  }

  drawn.map(selector => "{tab.count(css(selector))}")
    + [bed else "no bed"]
    + tab.texts(css(".notebook, .bars, .readout, #count, #guidance"))
}

test "a deleted station leaves no trace on the page" {
  tab = wading()
  if each(true, false) { count_at(tab, 300) }
  tab.type("Place on the tape", "500")
  before = traces(tab)
  for height in ["0.2", "0.8", "0.6"] {
    tab.click(height)
    count_at(tab, 500)
  }

  expect traces(tab) != before
  delete_at(tab, 500)
  expect traces(tab) == before and tab.is_focused("Place on the tape")
}

test "a count that she's still watching is asked about, and stays spent" {
  tab = wading()
  tab.type("Place on the tape", "500")
  tab.click(css("#count"))
  tab.click(offer)
  tab.click("Delete it")
  wait(3s)
  expect figures(tab) == "0.000 m³/s | 13 | 16:30" and tab.count(css(".sounding")) == 0
}

test "the keys do no fieldwork behind the question" {
  tab = three_stations()
  tab.click(offer)
  for key in ["c", "left", "s", "escape"] { tab.press(key) }
  expect figures(tab) == "2.456 m³/s | 11 | 13:50" and text_of(tab, "#rod-at") == "9.00 m"
}

test "leaving with every station deleted still warns her, and makes the river a repeat" {
  tab = wading()
  follow(tab, [:sound(500), :delete(500)])
  tab.click("Choose a river")
  expect tab.has_text(css("dialog .alert"), "abandons this gauging")
  tab.type("River number", "1")
  tab.click("Go there")
  expect text_of(tab, "#try") == "Repeat"
}

test "no control moves when the offer comes or goes, so a double click can't hit another" {
  set_time_limit(120s)
  tab = open_blank_tab()
  width = each(320, 1366)
  if width == 320 { tab.add_touch_screen() }
  tab.resize(width, 900)
  tab.visit("/")
  tab.click("Stretch the tape")
  before = tab.bounding_boxes(css("#place, #count"))
  tab.click("Sound the depth")
  expect tab.bounding_boxes(css("#place, #count")) == before
  tab.double_click(offer)
  expect tab.bounding_boxes(css("#place, #count")) == before
  expect text_of(tab, "#time-left") == "17:42" and tab.is_visible("Sound the depth")
}

test "the field guide explains it, where she sees it as the guide opens" {
  set_time_limit(120s)
  tab = wading()
  tab.resize(1366, 650)
  tab.click("Field guide")
  note = css("dialog .guide-notes > :first-child")
  expect tab.has_text(note, "go to it and delete it")
  expect tab.bounding_box(note).y > tab.bounding_box(css("dialog")).y
}

test "a yes doesn't delete a count that another tab has taken there meanwhile" {
  first = three_stations()
  first.click(offer)
  count_at(open_tab("/"), 900)
  first.click("Delete it")
  expect text_of(first, "#counts-left") == "10" and first.count(css(".sounding")) == 3
}

test "a yes still deletes the station that she was asked about, if another tab has worked elsewhere" {
  first = three_stations()

  // After a reload, her place follows the latest work in any tab.
  first.reload()
  first.click(offer)
  second = open_tab("/")
  count_at(second, 700)
  first.click("Delete it")
  for tab in [first, second] {
    expect notebook_cells(tab, [:station]) == ["1.00", "3.00", "5.00", "7.00", "9.80"]
  }
}

test "a yes deletes nothing from the next try, even if its station reads the same" {
  set_time_limit(120s)
  first = wading()
  count_at(first, 500)
  first.click(offer)
  second = open_tab("/")
  visit(second, "Alder Run")
  second.click("Stretch the tape")
  count_at(second, 500)
  first.click("Delete it")
  expect figures(second) == "2.420 m³/s | 13 | 16:30"
}

test "a yes changes nothing once another tab has finished" {
  set_time_limit(120s)
  first = three_stations()
  first.click(offer)
  second = open_tab("/")
  driving.finish_anyway(second)
  first.click("Delete it")
  for tab in [first, second] { expect text_of(tab, "#sum b") == "2.456 m³/s" }
}

test "a tab that hasn't heard of a count doesn't delete it unasked" {
  tab = wading()
  follow(tab, [:sound(500)])
  counted = saves.visit_after(tab, :run, 1, crossing([500], [:middle], 40))
  saves.plant(tab, counted, is_heard: false)
  tab.click(offer)
  tab.reload()
  expect figures(tab) == "2.420 m³/s | 13 | 16:30"
}

test "a deletion ends a count that another tab is watching there" {
  first = wading()
  first.type("Place on the tape", "500")
  first.click(css("#count"))
  delete_at(open_tab("/"), 500)
  expect first.count(css("#reading, .sounding")) == 0
    and figures(first) == "0.000 m³/s | 13 | 16:30"
}

test "a station can still be deleted when nothing can be saved" {
  tab = three_stations()
  tab.set_storage_full(true)
  count_at(tab, 700)
  for at in [700, 500] { delete_at(tab, at) }
  expect text_of(tab, "#total, #counts-left") == "1.649 m³/s | 10"
}

test "finishing with every count deleted asks first" {
  tab = wading()
  follow(tab, work_at([500], [:middle], 40) + [Move.sound(700), :delete(500)])
  tab.click("Finish, and see the river")
  expect tab.is_visible("You've deleted every count that you took.")
}

test "deleting the last station that she had time to count at tells her to get out" {
  // This leaves her 31 s, which is too little to sound as well.
  moves =
    crossing(List.filled(18, 500), [:middle], 60) + List.filled(2, Move.count(500, :middle, 27))
  tab = driving.resumed(:storm, 7, moves)
  expect tab.has_text(css("#guidance"), "something quicker")
  delete_at(tab, 500)
  expect tab.has_text(css("#guidance"), "too high to wade. Finish")
  expect tab.count(css(".finish.primary")) == 1
}

test "the most deletions that a gauging has time for are saved, and go in its entry" {
  set_time_limit(120s)

  // The wade takes 11 s and each sounding 15 s, of the 42 minutes that she has.
  again = List.filled(166, `,{"delete":300},{"sound":300}`).join("")
  tab = open_tab("/")
  text = `{"reach":"boulders","number":77,"moves":["stretch_tape",{"sound":300}`
    + again
    + `],"latest":[]}`
  tab.store(:unsent, visit_key, text)
  tab.reload()
  expect tab.count(css(".sounding")) == 1 and tab.has_text(css("#guidance"), "too high to wade")
  delete_at(tab, 300)
  tab.click("Finish, and see the river")
  tab.reload()
  tab.click("Logbook")
  tab.click("Entry 1")
  expect tab.has_text(css("#old-entry p"), "after 0 counts and 41:56 of work")
  expect tab.count(css("#uncounted")) == 0
}
