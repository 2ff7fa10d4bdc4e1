// What's saved of the present gauging, and how it gets into the logbook.
//
// The logbook is filed apart from it, so that a count never has to save hundreds of entries. But a
// new entry is first written here, in the same save that ends its gauging. So no crash, full disk
// or second tab can leave a gauging with no entry, or with two.
import json { Json }
import time { Date }
import ./channels { RiverNumber, generate }
import ./entry { Entry }
import ./gauging { Gauging, Move, replay }
import ./logbook { Logbook }
import ./reach { Reach }

// `latest` has the entries that may not be filed yet. It also keeps the newest, so that even a tab
// that's behind with the filed ones knows which number comes next.
pub data Visit {
  reach: Reach = :run,
  number: RiverNumber = 1,
  moves: List<Move> = [],
  latest: List<Entry> = [],
}

pub Visit is Json

fn Visit.gauging(self) -> Gauging { replay(@reach, generate(@reach, @number), @moves) }

// A tab that's out of date can add moves after the finish, which change nothing.
pub fn Visit.is_finished_in(self, entry: Entry) -> Bool {
  entry.is_at(@reach, @number)
    and entry.outcome is not none
    and entry.moves.size <= @moves.size
    and @moves[..entry.moves.size] == entry.moves
}

// She chose to delete the station as it was in `seen`. Another tab may since have worked there, or
// moved on to another gauging, and her choice wasn't about that.
pub fn Visit.delete_station(edit self, at: Int, seen: Visit) {
  spec station = old @gauging().notebook.station(at)
  spec is_as_seen = (old @reach, old @number) == (seen.reach, seen.number)
    and old @latest.last()?.number == seen.latest.last()?.number
    and station == seen.gauging().notebook.station(at)

  claim @reach == old @reach and @number == old @number and @latest == old @latest
  claim if is_as_seen and station is not none and old @gauging().phase == :wading {
    @moves == old @moves + [Move.delete(at)]
  } else {
    @moves == old @moves
  }

  // Leaving a gauging that has a station makes an entry, so this tells two tries at a river apart.
  is_same_try = @latest.last()?.number == seen.latest.last()?.number
  if not is_same_try or @reach != seen.reach or @number != seen.number { return }

  gauging = @gauging()
  if gauging.notebook.station(at) != seen.gauging().notebook.station(at) { return }
  if gauging.refusal(:delete(at)) is none { @moves.push(:delete(at)) }
}

pub fn Visit.finish(edit self, filed: Logbook, today: Date) {
  claim @reach == old @reach and @number == old @number
  claim if old @gauging().phase == :wading {
    @moves == old @moves + [Move.finish] and @is_entered_once(old @latest, @latest, filed, today)
  } else {
    self == old self
  }

  if @gauging().phase != :wading { return }
  @moves.push(:finish)
  @enter(filed, today)
}

// A release from before the logbook may have saved a finished gauging, which has no entry.
pub fn Visit.enter_if_missing(edit self, filed: Logbook, today: Date) {
  claim @reach == old @reach and @number == old @number and @moves == old @moves
  claim if old @lacks_entry(filed) {
    @is_entered_once(old @latest, @latest, filed, today)
  } else {
    @latest == old @latest
  }

  if @gauging().phase != :finished { return }
  if filed.including(@latest).entries.any(entry => @is_finished_in(entry)) { return }
  @enter(filed, today)
}

pub fn Visit.leave_for(edit self, reach: Reach, number: RiverNumber, filed: Logbook, today: Date) {
  claim @reach == reach and @number == number and @moves.is_empty()
  claim (old self).is_left_properly(@latest, filed, today)

  if @gauging().is_under_way() { @enter(filed, today) } else { @enter_if_missing(filed, today) }
  self = Visit { reach, number, latest: @latest }
}

// The river is picked once she has left, since leaving may make this one a repeat.
pub fn Visit.leave_for_any(
  edit self,
  reach: Reach,
  start: RiverNumber,
  filed: Logbook,
  today: Date,
) {
  claim @reach == reach and @moves.is_empty()
  claim (old self).is_left_properly(@latest, filed, today)
  claim if filed.including(@latest) returns logbook {
    every other: RiverNumber {
      if logbook.would_be_blind(reach, other) { logbook.would_be_blind(reach, @number) }
    }
  }

  left = @number
  @leave_for(reach, start, filed, today)
  @number = filed.including(@latest).blind_river(reach, start, left)
}

fn Visit.enter(edit self, filed: Logbook, today: Date) {
  claim @reach == old @reach and @number == old @number and @moves == old @moves
  claim @is_entered_once(old @latest, @latest, filed, today)

  next = filed.including(@latest).last_number + 1
  @latest.push(Entry(next, today, @reach, @number, @moves))
}

pub fn Visit.forget_filed(edit self, filed: Logbook) {
  claim @reach == old @reach and @number == old @number and @moves == old @moves
  claim every entry: Entry {
    filed.would_include(@latest, entry) == filed.would_include(old @latest, entry)
  }

  newest = @latest.last()?.number
  @latest.retain(entry => entry.number == newest or not filed.entries.has(entry))
}

// The logbook gains this gauging under the next number, and nothing else in it changes.
spec fn Visit.is_entered_once(
  self,
  before: [Entry],
  after: [Entry],
  filed: Logbook,
  today: Date,
) -> Bool {
  made = after.last() else return false
  (made.reach, made.river_number, made.date) == (@reach, @number, today)
    and made.moves == @moves
    and made.has_true_figures()
    and (every entry: Entry {
      filed.would_include(after, entry) == (entry == made or filed.would_include(before, entry))
    })
    and (every entry: Entry {
      if filed.would_include(before, entry) { entry.number < made.number }
    })
    and filed.last_number < made.number
    and (made.number == filed.last_number + 1 or any entry: Entry {
      filed.would_include(before, entry) and entry.number == made.number - 1
    })
}

spec fn Visit.lacks_entry(self, filed: Logbook) -> Bool {
  @gauging().phase == :finished and every entry: Entry {
    not (filed.would_include(@latest, entry) and @is_finished_in(entry))
  }
}

spec fn Visit.is_left_properly(self, after: [Entry], filed: Logbook, today: Date) -> Bool {
  // The clock starts with her first sounding, which may since have been deleted.
  is_abandoned = @gauging().phase == :wading and @gauging().clock > 0
  if is_abandoned or @lacks_entry(filed) {
    @is_entered_once(@latest, after, filed, today)
  } else {
    after == @latest
  }
}
