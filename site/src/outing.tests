import json
import test_tabs { BrowserTab, TabStorageArea, css, open_tab, role, wait }
import ./driving { count_at, stars, text_of, three_stations, wading }
import ./rules/fixtures { crossing }
import ./saves

with test_tabs

test "a reload keeps the notebook, the clock and her place" {
  tab = three_stations()
  tab.reload()
  expect text_of(tab, "#rod-at") == "9.00 m"
  expect text_of(tab, "#total") == "2.456 m³/s" and text_of(tab, ".limits dd") == "11 | 13:50 | 0.0"
}

test "following a plan saves just what resuming it does, finished or not" {
  set_time_limit(120s)
  counts =
    crossing([500, 700], [:middle], 40) + [Move.count(500, :upper, 10), :count(500, :lower, 60)]
  plan = counts + if each(false, true) { [Move.finish] } else { [] }
  by_hand = open_tab("/", browser: "another")
  driving.follow(by_hand, plan)
  planted = saves.visit_after(open_tab("/"), :run, 1, plan)
  expect by_hand.stored(:unsent, saves.visit_key) == json.encode(planted)
}

// A browser that's killed may not have written its `:local` area to disk yet.
fn kill_and_reopen(tab: BrowserTab) {
  for key in tab.stored_keys(:local) { tab.store(:local, key, none, is_heard: false) }
  tab.reload()
}

test "a browser that's killed loses neither her notebook nor her stars" {
  tab = three_stations()
  kill_and_reopen(tab)
  expect text_of(tab, "#total") == "2.456 m³/s" and text_of(tab, "#counts-left") == "11"

  driving.finish_anyway(tab)
  kill_and_reopen(tab)
  tab.click("Choose a river")
  expect tab.count(css(".reach:first-child .earned")) == 1
}

test "all that the page saves goes to the one area that outlasts a crash" {
  tab = wading()
  for control in ["Clicks", "0.2", "10", "Sound the depth", "Count the turns"] {
    tab.click(control)
  }

  driving.finish_anyway(tab)
  tab.click("On to Heron Bend")
  areas: List<TabStorageArea> = [:local, :session, :device, :tab, :unsent]
  expect areas.filter(area => not tab.stored_keys(area).is_empty()) == [TabStorageArea.unsent]
}

// She has seen nearly all of a count at 5 m, which will come to 94 turns in 40 s.
fn late_in_a_count() -> BrowserTab {
  tab = wading()
  tab.type("Place on the tape", "500")
  tab.click(css("#count"))
  wait(1500ms)
  expect text_of(tab, "#reading > *") == "88 turns | in 38 s"
  tab
}

test "a reload during a count gives back neither the count nor its time" {
  tab = late_in_a_count()
  tab.reload()
  expect text_of(tab, ".limits dd") == "13 | 16:30 | 0.0"
  expect text_of(tab, "#reading > *") == "94 turns | in 40 s | 0.705 m/s downstream"
}

test "closing the tab during a count doesn't give it back" {
  late_in_a_count().close()
  expect text_of(open_tab("/"), ".limits dd") == "13 | 16:30 | 0.0"
}

test "work in a second tab comes after a count that's under way in the first" {
  first = late_in_a_count()
  second = open_tab("/")
  count_at(second, 700)
  for tab in [first, second] {
    expect text_of(tab, ".limits dd") == "12 | 15:10 | 0.0"
    expect tab.is_visible("94 in 40 s at 0.6")
  }
}

test "two tabs can't both take the last count" {
  first = wading()
  first.click("10")
  for _ in 0..13 { count_at(first, 500) }
  second = open_tab("/")
  first.click("0.2")
  second.click("0.8")
  for tab in [first, second] { tab.click(css("#count")) }
  expect first.count(css("#reading")) == 1 and second.count(css("#reading")) == 0
}

test "a tab that hasn't heard that the counts are gone shows no reading" {
  tab = wading()
  tab.type("Place on the tape", "500")
  tab.click("Sound the depth")
  tab.click("0.2")
  spent = Visit { moves: crossing(List.filled(14, 500), [:middle], 10) }
  saves.plant(tab, spent, is_heard: false)
  tab.click(css("#count"))
  expect tab.count(css("#reading")) == 0 and text_of(tab, "#counts-left") == "0"
}

test "a gauging can still be done when nothing can be saved" {
  tab = wading()
  tab.set_storage_full(true)
  for at in [300, 500, 900] { count_at(tab, at) }
  expect text_of(tab, "#total") == "2.456 m³/s"
}

test "a count that's under way doesn't follow her to the next river" {
  tab = wading()
  tab.click(css("#count"))
  driving.visit(if each(true, false) { tab } else { open_tab("/") }, "Alder Run")
  tab.click("Stretch the tape")
  tab.click("Sound the depth")
  wait(3s)
  expect text_of(tab, "#counts-left") == "14"
}

test "a worse try at the same river leaves her best stars standing" {
  set_time_limit(120s)
  tab = three_stations()
  driving.finish_anyway(tab)
  tab.click("Gauge it again")
  tab.click("Stretch the tape")
  driving.finish_anyway(tab)
  expect text_of(tab, "#verdict dd") == "0.000 | 2.462 | −100.0%"

  tab.click("On to Heron Bend")
  tab.reload()
  expect text_of(tab, ".site").starts_with("Heron Bend")
  tab.click("Choose a river")
  expect tab.attribute(css(".reach:first-child .stars"), "aria-label") == "1 of 3 stars"
  expect tab.count(role(:img, "0 of 3 stars")) == 4
}

test "three stars are kept for the kind of river that earned them" {
  across: List<Int> = [
    130, 180, 230, 280, 320, 370, 420, 470, 520, 570, 620, 670, 720, 770, 810, 860, 910, 960,
  ]
  under_flags = [540, 740, 640, 490]
  tab = driving.resumed(:bend, 7, crossing(across + under_flags, [:middle], 40))
  tab.click("Finish, and see the river")
  expect stars(tab) == 3

  tab.reload()
  tab.click("Choose a river")
  best = List.filled_by(5, i => tab.count(css(".reach:nth-child({i + 1}) .earned")))
  expect best == [0, 3, 0, 0, 0]
}

test "gauging it again brings back the same river, with an empty notebook" {
  tab = driving.resumed(:bend, 7, crossing([500], [:middle], 40) + [Move.finish])
  tab.click("Gauge it again")
  tab.click("Stretch the tape")
  expect text_of(tab, ".site") == "Heron Bend · No. 7"
  expect text_of(tab, ".limits dd") == "22 | 27:00 | 0.0"
}

// Only the moves are saved, so a change to the rivers would change the readings in people's
// notebooks. These figures were recorded from the page, to show when that happens.
test "a visit that was saved before the logbook reads as it did on the day" {
  set_time_limit(120s)
  (kind, figures) = each(
    ("run", "2.138 | 2.879 | −25.7%"),
    ("bend", "1.389 | 1.310 | +6.0%"),
    ("weeds", "1.725 | 2.493 | −30.8%"),
    ("boulders", "1.327 | 2.029 | −34.6%"),
    ("storm", "1.949 | 2.196 | −11.2%"),
  )
  text = `{"reach":"KIND","number":7,"moves":["stretch_tape",{"sound":400},`
    + `{"count":[400,"middle",10]},{"sound":600},{"count":[600,"lower",20]},"finish"]}`
  tab = open_tab("/")
  tab.store(:local, saves.visit_key, text.replace("KIND", kind))
  tab.reload()
  expect text_of(tab, "#verdict dd") == figures
}

test "a notebook and stars that an earlier release saved in the local area are carried on from" {
  set_time_limit(120s)
  tab = open_tab("/")
  begun = Visit { reach: :bend, number: 7, moves: crossing([500], [:middle], 40) }
  tab.store(:local, saves.visit_key, json.encode(begun))
  tab.store(:local, saves.records_key, `{"stars":{"run":2}}`)
  tab.reload()
  count_at(tab, 700)
  tab.reload()
  expect text_of(tab, ".site") == "Heron Bend · No. 7" and text_of(tab, "#counts-left") == "20"

  driving.finish_anyway(tab)
  kill_and_reopen(tab)
  tab.click("Choose a river")
  expect tab.count(css(".reach:first-child .earned")) == 2
}

test "a saved visit that can't be read gives way to a new one" {
  tab = open_tab("/")
  too_short = `{"reach":"bend","moves":["stretch_tape",{"sound":400},{"count":[400,"middle",0]}]}`
  area = each(TabStorageArea.local, TabStorageArea.unsent)
  tab.store(area, saves.visit_key, each(`{"reach":`, `{"number":0}`, too_short))
  tab.reload()
  tab.click("Stretch the tape")
  expect text_of(tab, ".site") == "Alder Run · No. 1" and text_of(tab, "#counts-left") == "14"
}
