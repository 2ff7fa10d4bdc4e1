// Where the logbook's entries are filed. Each is a record of its own, which is written once, and
// which outlasts a crash.
import storage
import ./rules/entry { Entry }
import ./rules/logbook { Logbook }

live stored = storage.records<Entry>("stream-gauging.logbook")

live last_unreadable = @stored.unreadable.filter_map(key => key.to_int()).max() else 0

pub live filed = Logbook(last_unreadable: @last_unreadable)
  .including(@stored.all.values().sorted_by(entry => entry.number))

pub live is_loading = @stored.is_loading
pub live is_open = not @stored.is_loading and not @stored.is_unavailable
pub live is_on_disk = @stored.is_saved

pub fn file(entry: Entry) {
  if not @stored.all.has("{entry.number}") { @stored.set("{entry.number}", entry) }
}
