import json
import test_tabs { BrowserTab, TabStorageArea, css, open_blank_tab, open_tab, wait }
import ./driving { follow, in_logbook, text_of, three_stations }
import ./rules/fixtures { alder_5_plan }
import ./rules/gauging { Move }
import ./saves { filed_entry, visit_key }
import ./tables { logbook_cells }

with test_tabs

test "a finished gauging and an abandoned one are each filed under their numbers" {
  tab = three_stations()
  driving.finish_anyway(tab)
  tab.click("Gauge it again")
  tab.click("Stretch the tape")
  tab.click("Sound the depth")
  driving.visit(tab, "Heron Bend")
  expect filed_entry(tab, 1)?.reported == 2456 and filed_entry(tab, 2)?.reported == 0
  expect filed_entry(tab, 3) is none
}

test "an entry has the date where she is" {
  (zone, date) = each(("UTC", "2027-03-01"), ("Pacific/Honolulu", "2027-02-28"))
  tab = open_blank_tab()
  tab.set_time_zone(zone)
  tab.visit("/")
  tab.click("Stretch the tape")
  driving.finish_anyway(tab)
  expect filed_entry(tab, 1).map(entry => "{entry.date}") == date
}

fn rivers(tab: BrowserTab) -> List<Text> { logbook_cells(tab, :river) }

fn finish_empty(tab: BrowserTab, number: Int) {
  driving.gauge(tab, "Heron Bend", number, [:stretch_tape])
}

test "an entry is there once after a reload, in a second tab, and after going on" {
  set_time_limit(120s)
  first = three_stations()
  second = open_tab("/")
  driving.finish_anyway(first)
  first.reload()
  for tab in [first, second, open_tab("/")] { expect rivers(tab) == ["Alder Run No. 1"] }

  second.click("On to Heron Bend")
  expect rivers(first) == ["Alder Run No. 1"]
}

test "two tabs that both say yes to finishing make one entry" {
  set_time_limit(120s)
  first = three_stations()
  second = open_tab("/")
  for tab in [first, second] { tab.click("Finish, and see the river") }
  for tab in [first, second] { tab.click("Finish anyway") }
  for tab in [first, second] { expect rivers(tab) == ["Alder Run No. 1"] }
}

test "tabs that take turns number their entries in one series" {
  set_time_limit(120s)
  tabs = [open_tab("/"), open_tab("/"), open_tab("/")]
  for i in 0..4 { finish_empty(tabs[i % 3], i + 1) }
  for tab in tabs {
    expect logbook_cells(tab, :entry) == ["Entry 4", "Entry 3", "Entry 2", "Entry 1"]
  }
}

test "a tab that hasn't heard of the finish neither enters the gauging again nor abandons it" {
  set_time_limit(120s)
  other = three_stations()
  begun = other.stored(:unsent, visit_key)
  driving.finish_anyway(other)
  finished = other.stored(:unsent, visit_key)

  tab = open_tab("/", browser: "behind")
  tab.store(:unsent, visit_key, begun)
  tab.store(:unsent, visit_key, finished, is_heard: false)
  match each("finish", "leave", "count") {
    "finish" => driving.finish_anyway(tab)
    "leave" => driving.visit(tab, "Heron Bend")
    else => tab.click(css("#count"))
  }

  tab.reload()
  expect logbook_cells(tab, :reported) == ["2.456"] and tab.count(css("#count")) == 0
  expect logbook_cells(tab, :true_flow) == ["2.462"]
}

test "with storage full, the page says so, and a reload undoes the finish along with its entry" {
  set_time_limit(120s)
  tab = open_tab("/")
  finish_empty(tab, 1)
  driving.visit(tab, "Alder Run")
  tab.click("Stretch the tape")
  expect not tab.screen().contains("couldn't be saved")
  tab.set_storage_full(true)
  driving.finish_anyway(tab)
  expect tab.screen().contains("couldn't be saved")
  expect rivers(tab) == ["Alder Run No. 1", "Heron Bend No. 1"]

  tab.set_storage_full(false)
  tab.reload()
  expect rivers(tab) == ["Heron Bend No. 1"]
  driving.finish_anyway(tab)
  expect rivers(tab) == ["Alder Run No. 1", "Heron Bend No. 1"]
}

test "entries that were made while storage was full are all saved once there's room" {
  set_time_limit(120s)
  tab = open_tab("/")
  tab.set_storage_full(true)
  for number in 1..=3 { finish_empty(tab, number) }
  tab.set_storage_full(false)
  tab.click("Gauge it again")
  tab.reload()
  expect rivers(tab) == ["Heron Bend No. 3", "Heron Bend No. 2", "Heron Bend No. 1"]
}

test "an entry that a crash kept from being filed is filed when the page next opens" {
  tab = three_stations()
  driving.visit(tab, "Heron Bend")
  tab.store_file(saves.entry_key(1), none)
  tab.reload()
  expect filed_entry(tab, 1)?.reported == 2456 and rivers(tab) == ["Alder Run No. 1"]
}

test "the logbook outlasts a saved visit that can't be read, and is carried on from" {
  set_time_limit(120s)
  tab = open_tab("/")
  finish_empty(tab, 1)
  tab.store(:unsent, visit_key, `{"reach":`)
  tab.reload()
  finish_empty(tab, 2)
  expect rivers(tab) == ["Heron Bend No. 2", "Heron Bend No. 1"]
}

test "an entry that can't be read is owned up to, and the others keep their numbers" {
  set_time_limit(120s)
  tab = open_tab("/")
  for number in 1..=3 { finish_empty(tab, number) }
  saves.tear_filed(tab, 1)
  tab.reload()
  expect logbook_cells(tab, :entry) == ["Entry 3", "Entry 2"]
  expect in_logbook(tab, ".alert")[0].starts_with("This browser couldn't read 1 entry.")
}

test "a gauging that was finished before the logbook is entered once, on the day that it's found" {
  set_time_limit(120s)
  tab = open_tab("/")
  area = each(TabStorageArea.unsent, TabStorageArea.local)
  found = saves.text_before_logbook(:run, 5, alder_5_plan() + [Move.finish])
  tab.store(area, visit_key, found, is_heard: false)
  tab.reload()
  entered: List<Text> = [
    "Entry 1 Mar 1, 2027 Alder Run No. 5 Blind 13 15:54 2.795 2.792 +0.1% 2.5% Wide spacing",
  ]
  expect in_logbook(tab, "tbody tr") == entered

  // A crash can put the old text back for a moment.
  wait(24h)
  tab.store(:unsent, visit_key, found, is_heard: false)
  tab.reload()
  tab.click("On to Heron Bend")
  tab.reload()
  expect in_logbook(tab, "tbody tr") == entered
}

test "a gauging that was begun before the logbook makes no entry until it ends" {
  tab = driving.resumed_from_before_logbook(:run, 5, alder_5_plan())
  expect rivers(tab).is_empty()
  driving.finish(tab)
  expect rivers(tab) == ["Alder Run No. 5"]
}

test "with 500 entries, none is dropped, and a count saves no more than the newest of them" {
  set_time_limit(5m)
  sample = Entry(1, fixtures.today, :run, 5, alder_5_plan() + [Move.finish])
  tab = driving.with_entries(List.filled_by(500, i => Entry { ..sample, number: i + 1 }))
  driving.visit(tab, "Heron Bend")
  follow(tab, fixtures.crossing([500], [:middle], 40))
  saved = tab.stored(:unsent, visit_key) else panic("nothing was saved")
  expect saved.size < 2 * json.encode(sample).size

  driving.finish(tab)
  tab.reload()
  numbers = driving.csv_lines(tab).map(line => line.cut(',').0.to_int() else 0)
  expect numbers == List.filled_by(501, i => i + 1)
}
