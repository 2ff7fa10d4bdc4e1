// The logbook's entries in order, and which of them were blind.
import ./channels { RiverNumber, last_river_number }
import ./entry { Entry }
import ./reach { Reach }

// The oldest entry comes first, and no number is there twice. Every number up to `last_number` has
// been given out, so one that has no entry here is that of an entry that can't be read.
pub type Logbook { pub readonly entries: List<Entry>, pub readonly last_number: Int }
  claim every later in 0..@entries.size {
    every earlier in 0..later { @entries[earlier].number < @entries[later].number }
  }

  claim every entry in @entries { entry.number <= @last_number }

// Entries in a row that can't be read, by their numbers. `to` is the first number after them.
pub data Unreadable { from: Int, to: Int }

// It starts with no entry that can be read.
pub fn Logbook.new(last_number: Int = 0) -> Logbook {
  claim result.entries.is_empty() and result.last_number == last_number

  Logbook { entries: [], last_number }
}

// The same entry may be offered more than once, since it's saved in two places for a while.
pub fn Logbook.including(self, offered: [Entry]) -> Logbook {
  claim every entry: Entry { result.entries.has(entry) == @would_include(offered, entry) }
  claim every entry in offered { result.has_number(entry.number) }
  claim result.last_number >= @last_number
  claim result.last_number == @last_number or result.has_number(result.last_number)

  var logbook = self
  for entry in offered { logbook.add(entry) }
  logbook
}

// Of two entries with one number, the one that came first stands.
pub spec fn Logbook.would_include(self, offered: [Entry], entry: Entry) -> Bool {
  @entries.has(entry)
    or (not @has_number(entry.number)
      and offered.first_where(other => other.number == entry.number) == entry)
}

pub spec fn Logbook.has_number(self, number: Int) -> Bool {
  any entry in @entries { entry.number == number }
}

fn Logbook.add(edit self, entry: Entry) {
  claim if old @has_number(entry.number) { self == old self } else { @entries.has(entry) }
  claim every other in old @entries { @entries.has(other) }
  claim every other in @entries { other == entry or old @entries.has(other) }
  claim @last_number == max(old @last_number, entry.number)

  last_place = @entries.find_last_where(other => other.number <= entry.number) else -1
  if last_place >= 0 and @entries[last_place].number == entry.number { return }
  @entries.insert(last_place + 1, entry)
  @last_number = max(@last_number, entry.number)
}

pub fn Logbook.unreadable(self) -> List<Unreadable> {
  claim every lost in result {
    lost.from < lost.to <= @last_number + 1
      and every entry in @entries { entry.number < lost.from or lost.to <= entry.number }
  }

  // None is left out. The numbers start at 1, unless a record was edited to come before that.
  claim every number: Int {
    if (1 <= number or any entry in @entries { entry.number < number }) and number <= @last_number {
      @has_number(number) or any lost in result { lost.from <= number < lost.to }
    }
  }

  var found = List<Unreadable>(), from = 1
  for entry in @entries {
    if from < entry.number { found.push(Unreadable { from, to: entry.number }) }
    from = entry.number + 1
  }

  if from <= @last_number { found.push(Unreadable { from, to: @last_number + 1 }) }
  found
}

pub fn Logbook.is_readable_between(self, first: Int, last: Int) -> Bool {
  proved require @has_number(first) and @has_number(last)
  claim result == every number in first..last { @has_number(number) }

  not @unreadable().any(lost => first < lost.from < last)
}

pub fn Logbook.would_be_blind(self, reach: Reach, river_number: RiverNumber) -> Bool {
  claim result
    == every entry in @entries { entry.reach != reach or entry.river_number != river_number }

  not @entries.any(entry => entry.is_at(reach, river_number))
}

// The first river from `start` on, going around, that would be blind. It's only `avoided` if that's
// the last one left, and it's `start` if there are none.
pub fn Logbook.blind_river(
  self,
  reach: Reach,
  start: RiverNumber,
  avoided: RiverNumber,
) -> RiverNumber {
  claim every number: RiverNumber {
    if @would_be_blind(reach, number) { @would_be_blind(reach, result) }
  }

  for number in start..=last_river_number {
    if number != avoided and @would_be_blind(reach, number) { return number }
  }

  for number in 1..start {
    if number != avoided and @would_be_blind(reach, number) { return number }
  }

  if @would_be_blind(reach, avoided) { avoided } else { start }
}

pub fn Logbook.is_blind(self, entry: Entry) -> Bool {
  claim result == @is_first_there(entry)

  not @entries.any(
    other => other.number < entry.number and other.is_at(entry.reach, entry.river_number)
  )
}

pub spec fn Logbook.is_first_there(self, entry: Entry) -> Bool {
  every other in @entries {
    if other.number < entry.number {
      other.reach != entry.reach or other.river_number != entry.river_number
    }
  }
}

// She can't pass off a river that she has seen as a new one.
pub proof fn no_river_is_blind_twice(logbook: Logbook, one: Entry, other: Entry) {
  require logbook.entries.has(one) and logbook.entries.has(other)
  require one.reach == other.reach and one.river_number == other.river_number
  claim if logbook.is_blind(one) and logbook.is_blind(other) { one == other }
}

// Her latest finished try at this entry's river, before this one.
pub fn Logbook.last_try(self, entry: Entry) -> Entry? {
  claim (result is none) == every other in @entries { not is_earlier_try(other, entry) }
  claim if result is some(last) {
    @entries.has(last) and is_earlier_try(last, entry) and every other in @entries {
      if is_earlier_try(other, entry) { other.number <= last.number }
    }
  }

  @entries.last_where(other => {
    other.number < entry.number
      and other.is_at(entry.reach, entry.river_number)
      and other.outcome is not none
  })
}

spec fn is_earlier_try(other: Entry, entry: Entry) -> Bool {
  other.number < entry.number
    and (other.reach, other.river_number) == (entry.reach, entry.river_number)
    and other.outcome is not none
}
