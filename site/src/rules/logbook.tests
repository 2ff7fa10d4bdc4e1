import ./fixtures { logbook_of }

test "entries come out in order and once each, however they're offered" {
  all = logbook_of([(:run, 1, 3), (:run, 2, 0), (:bend, 1, none)]).entries
  expect Logbook().including([all[2], all[0]]).including([all[1], all[2], all[1]]).entries == all
}

test "an entry that's already there isn't replaced" {
  logbook = logbook_of([(:run, 1, 1)])
  expect logbook.including(logbook_of([(:run, 1, 3)]).entries) == logbook
}

test "entries that can't be read are found alike at the start, in the middle and at the end" {
  whole = logbook_of(List.filled(8, (Reach.run, 1, none)))
  logbook = fixtures.damaged(whole, [1, 2, 4, 7, 8])
  expect logbook.unreadable().map(lost => (lost.from, lost.to)) == [(1, 3), (4, 5), (7, 9)]
  expect logbook.last_number == 8 and whole.unreadable().is_empty()
}

test "only a river's first entry is blind, even if that one was abandoned" {
  logbook = logbook_of([(:run, 4, none), (:bend, 4, 2), (:run, 4, 3), (:run, 5, 1), (:bend, 4, 0)])
  expect logbook.entries.map(entry => logbook.is_blind(entry)) == [true, true, false, true, false]
  expect logbook.would_be_blind(:bend, 5) and not logbook.would_be_blind(:run, 5)
}

test "her last try at a river is the latest earlier one that she finished" {
  logbook = logbook_of([
    (:run, 4, none), (:run, 4, 1), (:run, 4, 2), (:bend, 4, 3), (:run, 4, none), (:run, 4, 3),
  ])
  expect logbook.entries.map(entry => logbook.last_try(entry)?.number else 0) == [0, 0, 2, 0, 3, 3]
}

test "the search for a blind river goes around, and settles for a repeat only when none is left" {
  logbook = logbook_of([(:run, 9998, 3), (:run, 9999, none), (:run, 1, 0), (:bend, 2, 0)])
  expect logbook.blind_river(:run, 9998, 7) == 2 and logbook.blind_river(:run, 9998, 2) == 3
  expect logbook.blind_river(:bend, 9998, 7) == 9998
}

test "the last blind river is found, even if it's the one that she's leaving" {
  set_time_limit(120s)
  var tries = List<fixtures.Try>()
  for number in 1..=last_river_number {
    if number != 5000 { tries.push((:run, number, 0)) }
  }

  logbook = logbook_of(tries)
  expect logbook.blind_river(:run, 5001, 5000) == 5000
  expect logbook_of(tries + [(:run, 5000, 0)]).blind_river(:run, 77, 5000) == 77
}
