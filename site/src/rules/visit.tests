import ./fixtures { alder_5_plan, today }

// `file` is the archive catching up, and `forget` is a tab finding that it has.
type Step =
  | stretch
  | sound
  | delete
  | finish
  | leave_for(is_second_river: Bool)
  | reopen
  | file
  | forget

test "each gauging that ends is entered once, whenever the filing is done" (steps: List<Step>) {
  var visit = Visit {}, filed = Logbook()

  // The model lists each entry's river, and whether it was finished.
  var model = List<(Int, Bool)>()
  var river = 1, is_wading = false, has_sounded = false, is_finished = false
  var before = List<Entry>()
  for step in steps {
    match step {
      :stretch => {
        visit.moves.push(:stretch_tape)
        is_wading = not is_finished
      }
      :sound => {
        visit.moves.push(:sound(500))
        has_sounded = has_sounded or is_wading
      }
      :delete => visit.moves.push(:delete(500))
      :finish => {
        visit.finish(filed, today)
        if is_wading { model.push((river, true)) }
        (is_finished, is_wading) = (is_finished or is_wading, false)
      }
      :leave_for(is_second_river) => {
        if is_wading and has_sounded { model.push((river, false)) }
        river = if is_second_river { 2 } else { 1 }
        (is_wading, has_sounded, is_finished) = (false, false, false)
        visit.leave_for(:run, river, filed, today)
      }
      :reopen => visit.enter_if_missing(filed, today)
      :file => filed = filed.including(visit.latest)
      :forget => visit.forget_filed(filed)
    }

    entries = filed.including(visit.latest).entries
    expect entries.map(entry => (Int(entry.river_number), entry.outcome is not none)) == model
    expect entries.map(entry => entry.number) == List.filled_by(model.size, i => i + 1)
    expect entries[..before.size] == before
    before = entries
  }
}

test "a gauging that was finished before the logbook is entered once, even if she leaves at once" {
  var visit = Visit { number: 5, moves: alder_5_plan() + [Move.finish] }
  for _ in 0..each(0, 2) { visit.enter_if_missing(Logbook(), today) }
  visit.leave_for(:bend, 1, Logbook(), today)
  expect visit.latest.map(entry => (entry.number, entry.reported, Int(entry.stars())))
    == [(1, 2795, 3)]
}

test "deleting every station doesn't let her leave a river unseen" {
  var visit = Visit { moves: fixtures.crossing([500], [:middle], 40) + [Move.delete(500)] }
  visit.leave_for(:run, 1, Logbook(), today)
  expect visit.latest.map(entry => (entry.counts, entry.seconds, entry.reported)) == [(1, 90, 0)]
  expect not Logbook().including(visit.latest).would_be_blind(:run, 1)
}

test "only the newest of the filed entries stays, and numbers the next in a tab that's behind" {
  var visit = Visit {}
  for _ in 0..3 {
    visit.moves.push(:stretch_tape)
    visit.finish(Logbook(), today)
    visit.leave_for(:run, 1, Logbook(), today)
  }

  visit.forget_filed(Logbook().including(visit.latest))
  visit.moves.push(:stretch_tape)
  visit.finish(Logbook(), today)
  expect visit.latest.map(entry => entry.number) == [3, 4]
}

test "any river is neither one that's filed nor the one that she has just abandoned" {
  filed = fixtures.logbook_of([(:run, 6, 3)])
  var visit = Visit { number: 7, moves: [:stretch_tape, :sound(500)] }
  visit.leave_for_any(:run, 6, filed, today)
  expect visit.number == 8 and visit.latest.map(entry => entry.number) == [2]
}
