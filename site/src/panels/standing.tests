import test_tabs { BrowserTab, css, open_tab }
import ../driving { follow, in_logbook, text_of, visit, with_entries }
import ../rules/fixtures { alder_5_plan, logbook_of }

with test_tabs

fn in_chooser(tab: BrowserTab) -> List<Text> {
  tab.click("Choose a river")
  standings = tab.texts(css(".standing"))
  tab.click("Stay here")
  standings
}

test "the logbook and the chooser give each kind's sign-off, or else its last two blind tries" {
  tab = with_entries(
    logbook_of([
      (:run, 1, 3), (:bend, 1, 3), (:run, 2, 2), (:bend, 2, 1), (:run, 3, 3), (:run, 4, 0),
      (:bend, 3, none), (:bend, 3, 3), (:weeds, 1, 2),
    ]).entries
  )
  standings = in_chooser(tab)
  expect standings == [
    "Signed off, by entries 1, 3 and 5",
    "Last blind tries: 1 star, then 0 stars",
    "Last blind try: 2 stars",
    "No blind tries yet",
    "No blind tries yet",
  ]
  expect in_logbook(tab, ".standing") == standings
}

test "only the debrief that earns a sign-off says so" {
  set_time_limit(120s)
  tab = with_entries(logbook_of([(:run, 1, 2), (:run, 2, 3)]).entries)
  driving.gauge(tab, "Alder Run", 5, alder_5_plan())
  tab.reload()
  expect text_of(tab, "#signed-off") == "You're signed off on Alder Run, by entries 1, 2 and 3."
  driving.gauge(tab, "Alder Run", 6, [:stretch_tape])
  expect tab.count(css("#signed-off")) == 0
}

test "the field guide explains blind tries and signing off" {
  guide = text_of(open_tab("/"), ".guide-notes p")
  expect guide.contains("A try is blind if that river has no entry yet")
  expect guide.contains("three blind tries in a row on it earn at least 8 stars between them")
}
