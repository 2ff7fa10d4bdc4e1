// What's saved of the present gauging, and how it gets into the logbook.
//
// The logbook is filed apart from it, so that a count never has to save hundreds of entries. But a
// new entry is first written here, in the same save that ends its gauging. So no crash, full disk
// or second tab can leave a gauging with no entry, or with two.
import json { Json }
import time { Date }
import ./channels { RiverNumber, generate }
import ./entry { Entry }
import ./gauging { Gauging, Move, replay }
import ./logbook { Logbook }
import ./reach { Reach }

// `latest` has the entries that may not be filed yet. It also keeps the newest, so that even a tab
// that's behind with the filed ones knows which number comes next.
pub data Visit {
  reach: Reach = :run,
  number: RiverNumber = 1,
  moves: List<Move> = [],
  latest: List<Entry> = [],
}

pub Visit is Json

fn Visit.gauging(self) -> Gauging { replay(@reach, generate(@reach, @number), @moves) }

// A tab that's out of date can add moves after the finish, which change nothing.
pub fn Visit.is_finished_in(self, entry: Entry) -> Bool {
  entry.is_at(@reach, @number)
    and entry.outcome is not none
    and entry.moves.size <= @moves.size
    and @moves[..entry.moves.size] == entry.moves
}

pub fn Visit.finish(edit self, filed: Logbook, today: Date) {
  if @gauging().phase != :wading { return }
  @moves.push(:finish)
  @enter(filed, today)
}

// A release from before the logbook may have saved a finished gauging, which has no entry.
pub fn Visit.enter_if_missing(edit self, filed: Logbook, today: Date) {
  if @gauging().phase != :finished { return }
  if filed.including(@latest).entries.any(entry => @is_finished_in(entry)) { return }
  @enter(filed, today)
}

pub fn Visit.leave_for(edit self, reach: Reach, number: RiverNumber, filed: Logbook, today: Date) {
  if @gauging().is_under_way() { @enter(filed, today) } else { @enter_if_missing(filed, today) }
  self = Visit { reach, number, latest: @latest }
}

// The river is picked once she has left, since leaving may make this one a repeat.
pub fn Visit.leave_for_any(
  edit self,
  reach: Reach,
  start: RiverNumber,
  filed: Logbook,
  today: Date,
) {
  left = @number
  @leave_for(reach, start, filed, today)
  @number = filed.including(@latest).blind_river(reach, start, left)
}

fn Visit.enter(edit self, filed: Logbook, today: Date) {
  next = filed.including(@latest).last_number() + 1
  @latest.push(Entry(next, today, @reach, @number, @moves))
}

pub fn Visit.forget_filed(edit self, filed: Logbook) {
  newest = @latest.last()?.number
  @latest.retain(entry => entry.number == newest or not filed.entries.has(entry))
}
