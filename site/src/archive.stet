// The logbook, and filing its entries. A new entry is first saved in the visit, and is then filed
// as a record of its own, which is written once, and which outlasts a crash.
import locale
import storage
import time { Date }
import ./outing
import ./rules/entry { Entry }
import ./rules/logbook { Logbook }
import ./slots

live stored = storage.records<Entry>("stream-gauging.logbook")
live latest = slots.visit.value.latest

// A record that can't be read still has its number, as its key.
live last_unreadable = @stored.unreadable.filter_map(key => key.to_int()).max() else 0

// A visit's rules take `filed`, and add its own entries. Everything else reads `logbook`.
pub live filed = Logbook(last_number: @last_unreadable)
  .including(@stored.all.values().sorted_by(entry => entry.number))

pub live logbook = @filed.including(@latest)

pub live is_loading = @stored.is_loading
pub live is_on_disk = @stored.is_saved
live is_open = not @stored.is_loading and not @stored.is_unavailable

// The present gauging's own entry, once it's finished.
pub live present_entry = if outing.phase == :finished {
  @logbook.entries.last_where(other => slots.visit.value.is_finished_in(other))
} else {
  none
}

pub live is_present_try_blind = if @present_entry is some(own) {
  @logbook.is_blind(own)
} else {
  @logbook.would_be_blind(outing.reach, outing.number)
}

// The date for a new entry. It's only in UTC for a browser that doesn't know its own time zone.
pub fn today() -> Date { locale.local_date(Clock.now()) else time.date(Clock.now()) }

task enter_found_gauging {
  run while not @is_loading and outing.phase == :finished and @present_entry is none

  (already_filed, date) = (@filed, today())
  slots.visit.change(it => it.enter_if_missing(already_filed, date))
}

// If the end of a gauging couldn't be saved, a reload will undo it, so its entry has to wait too.
task file_entries {
  run while @is_open and not slots.visit.has_failed
  restart on @latest

  for entry in @latest {
    if not @stored.all.has("{entry.number}") { @stored.set("{entry.number}", entry) }
  }
}
