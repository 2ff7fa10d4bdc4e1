// Entries that can't be read, as the page and the download show them.
import clock { FakeClock }
import test_tabs { BrowserTab, css, open_tab }
import ./driving { csv_lines, follow, gauge, in_logbook, text_of, with_entries }
import ./rules/fixtures { alder_4_plan, alder_5_plan, alder_80_plan, crossing, logbook_of }
import ./saves { damage, tear_filed }

with test_tabs

// This is 09:00 UTC on 8 January 2027.
with Clock = FakeClock { ms: 1_799_398_800_000 }

fn results(tab: BrowserTab) -> Text {
  csv_lines(tab).map(line => line.cut_last(',').1 else "").join(", ")
}

test "an entry that can't be read breaks her run, and three more after it sign her off" {
  set_time_limit(10m)
  tab = open_tab("/")
  gauge(tab, "Alder Run", 4, alder_4_plan(40))
  gauge(tab, "Alder Run", 5, alder_5_plan())
  driving.visit(tab, "Alder Run", number: 1)
  follow(tab, crossing([400], [:middle], 40))
  gauge(tab, "Alder Run", 80, alder_80_plan())
  damage(tab, 3)
  expect in_logbook(tab, "tbody .earned").size == 9
  expect in_logbook(tab, ".signed").is_empty() and tab.count(css("#signed-off")) == 0
  expect in_logbook(tab, ".alert") == [
    "This browser couldn't read 1 entry. Reloading may help. While an entry can't be read, "
      + "it breaks any run of blind tries that it lies within, on every kind of river.",
  ]
  lines = csv_lines(tab)
  expect lines.size == 4 and lines[2] == "3,,,,,,,,,,,,,unreadable"
  expect lines[3].ends_with(",3,finished")

  gauge(tab, "Alder Run", 6, alder_5_plan())
  expect text_of(tab, "#verdict dd").starts_with("2.692 |") and tab.count(css(".earned")) == 3
  expect in_logbook(tab, ".signed").is_empty()
  gauge(tab, "Alder Run", 8, alder_5_plan())
  expect text_of(tab, "#verdict dd").starts_with("2.984 |") and tab.count(css(".earned")) == 3
  expect in_logbook(tab, ".signed") == ["Signed off, by entries 4, 5 and 6"]
  expect results(tab) == "finished, finished, unreadable, finished, finished, signed off"
}

test "the newest entry keeps its number when it can't be read, so the next can't take its place" {
  set_time_limit(5m)
  tab = with_entries(logbook_of([(:run, 1, 3), (:run, 2, 3), (:run, 3, none)]).entries)
  damage(tab, 3)
  warned = in_logbook(tab, ".alert")
  before = results(tab)
  gauge(tab, "Alder Run", 5, alder_5_plan())
  expect in_logbook(tab, ".signed").is_empty()
  expect results(tab) == "finished, finished, unreadable, finished"
  expect before == "finished, finished, unreadable"
  expect warned.size == 1 and in_logbook(tab, ".alert") == warned
}

test "a torn entry is filed again if the saved visit still has its copy" {
  set_time_limit(120s)
  tab = with_entries(
    logbook_of([(:run, 1, 3), (:run, 2, 3), (:run, 3, none), (:run, 4, 3)]).entries
  )
  tear_filed(tab, 3)
  tab.reload()
  expect in_logbook(tab, ".alert").is_empty()
  expect results(tab) == "finished, finished, abandoned, finished"
}
