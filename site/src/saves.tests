// What the page keeps in the browser, for tests to read, plant or damage. The keys are typed out
// here, apart from the page's own, since people's browsers already hold them.
import json { Json }
import test_tabs { BrowserTab }
import time
import ./rules/channels { RiverNumber }
import ./rules/entry { Entry }
import ./rules/gauging { Move }
import ./rules/logbook { Logbook }
import ./rules/reach { Reach }
import ./rules/visit { Visit }

pub const visit_key = "stream-gauging.visit"
pub const records_key = "stream-gauging.records"

pub fn entry_key(number: Int) -> Text { "stream-gauging.logbook/{number}" }

fn saved_visit(tab: BrowserTab) -> Visit? { json.decode<Visit>(try tab.stored(:unsent, visit_key)) }

// Saves a visit in today's form, as another tab would.
pub fn plant(tab: BrowserTab, visit: Visit, is_heard: Bool = true) {
  tab.store(:unsent, visit_key, json.encode(visit), is_heard: is_heard)
}

// The visit that today's page saves for these moves. It keeps the browser's newest entries, and has
// an entry of its own if it's finished.
pub fn visit_after(tab: BrowserTab, reach: Reach, number: RiverNumber, moves: [Move]) -> Visit {
  var visit = Visit { reach, number, moves, latest: saved_visit(tab)?.latest else [] }
  visit.enter_if_missing(Logbook(), time.date(Clock.now()))
  visit
}

data VisitBeforeLogbook { reach: Reach, number: Int, moves: List<Move> }
VisitBeforeLogbook is Json

// The text that a release from before the logbook saved, which has no entries.
pub fn text_before_logbook(reach: Reach, number: Int, moves: [Move]) -> Text {
  json.encode(VisitBeforeLogbook { reach, number, moves })
}

pub fn filed_entry(tab: BrowserTab, number: Int) -> Entry? {
  json.decode<Entry>((try tab.stored_file(entry_key(number))).text())
}

pub fn tear_filed(tab: BrowserTab, number: Int) { tab.store_file(entry_key(number), "torn".bytes) }

// The saved visit has a copy of the newest entries, which has to go too.
pub fn damage(tab: BrowserTab, number: Int) {
  var saved = saved_visit(tab) else panic("nothing was saved")
  saved.latest.retain(entry => entry.number != number)
  plant(tab, saved, is_heard: false)
  tear_filed(tab, number)
  tab.reload()
}
