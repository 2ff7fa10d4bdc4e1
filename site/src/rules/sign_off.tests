import ./fixtures { Try, logbook_of }

fn earners(tries: [Try]) -> List<Int> {
  earned = sign_off(logbook_of(tries), :run) else return []
  [earned.first.number, earned.second.number, earned.third.number]
}

test "it takes eight stars from three blind tries" {
  expect earners([]).is_empty() and earners([(:run, 1, 3), (:run, 2, 3)]).is_empty()
  expect earners([(:run, 1, 3), (:run, 2, 2), (:run, 3, 2)]).is_empty()
  expect earners([(:run, 1, 3), (:run, 2, 2), (:run, 3, 3)]) == [1, 2, 3]
}

test "an abandoned blind try breaks the run" {
  expect earners([(:run, 5, 3), (:run, 80, 3), (:run, 9, none), (:run, 4, 3)]).is_empty()
}

test "repeats and other kinds neither help nor break the run" {
  expect earners([(:run, 1, 3), (:run, 1, 3), (:bend, 2, 3), (:run, 2, 3)]).is_empty()
  expect earners([(:run, 1, 3), (:run, 1, none), (:bend, 2, 0), (:run, 2, 3), (:run, 3, 2)])
    == [1, 4, 5]
}

test "the first three that earned it stand, whatever comes after" {
  tries: List<Try> = [
    (:run, 1, 1), (:run, 2, 2), (:run, 3, 3), (:run, 4, 3), (:run, 5, 3), (:run, 6, 0),
  ]
  expect earners(tries) == [2, 3, 4]
  logbook = logbook_of(tries)
  expect logbook.entries
      .filter(entry => earned_by(logbook, entry) is not none)
      .map(entry => entry.number)
    == [4]
}

test "an entry that can't be read breaks a run that it lies within, whatever its kind, and no other" {
  logbook = logbook_of([
    (:bend, 1, 3), (:run, 1, 3), (:bend, 2, 3), (:run, 2, 3), (:bend, 3, 3), (:run, 3, 3),
    (:bend, 4, 3),
  ])
  is_signed_off =
    List.filled_by(7, i => sign_off(fixtures.damaged(logbook, [i + 1]), :run) is not none)
  expect is_signed_off == [true, false, false, false, false, false, true]
}
