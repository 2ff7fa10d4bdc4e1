// What the page keeps in the browser, for tests to read, plant or damage. The keys are typed out
// here, apart from the page's own, since people's browsers already hold them.
import json
import test_tabs { BrowserTab }
import ./rules/entry { Entry }
import ./rules/visit { Visit }

pub const visit_key = "stream-gauging.visit"
pub const records_key = "stream-gauging.records"

pub fn entry_key(number: Int) -> Text { "stream-gauging.logbook/{number}" }

pub fn filed_entry(tab: BrowserTab, number: Int) -> Entry? {
  json.decode<Entry>((try tab.stored_file(entry_key(number))).text())
}

pub fn tear_filed(tab: BrowserTab, number: Int) { tab.store_file(entry_key(number), "torn".bytes) }

// The saved visit has a copy of the newest entries, which has to go too.
pub fn damage(tab: BrowserTab, number: Int) {
  var saved = json.decode<Visit>(tab.stored(:unsent, visit_key) else panic("nothing was saved"))
  saved.latest.retain(entry => entry.number != number)
  tab.store(:unsent, visit_key, json.encode(saved), is_heard: false)
  tear_filed(tab, number)
  tab.reload()
}
