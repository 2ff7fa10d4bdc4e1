import json
import test_tabs { BrowserTab, open_tab }
import ./driving { three_stations, wading }

with test_tabs

fn filed_entry(tab: BrowserTab, number: Int) -> Entry? {
  json.decode<Entry>((try tab.stored_file("stream-gauging.logbook/{number}")).text())
}

test "a finished gauging and an abandoned one are each filed under their numbers" {
  tab = three_stations()
  driving.finish(tab)
  tab.click("Gauge it again")
  tab.click("Stretch the tape")
  tab.click("Sound the depth")
  driving.visit(tab, "Heron Bend")
  expect filed_entry(tab, 1)?.reported == 2456 and filed_entry(tab, 2)?.reported == 0
  expect filed_entry(tab, 3) is none
}

test "an entry has the date where she is" {
  (zone, date) = each(("UTC", "2027-03-01"), ("Pacific/Honolulu", "2027-02-28"))
  tab = test_tabs.open_blank_tab()
  tab.set_time_zone(zone)
  tab.visit("/")
  tab.click("Stretch the tape")
  driving.finish(tab)
  expect filed_entry(tab, 1).map(entry => "{entry.date}") == date
}
