import ./fixtures { alder_4_plan, crossing, today }

test "a finished entry has its debrief's figures" {
  entry = Entry(1, today, :run, 4, alder_4_plan(10) + [Move.finish])
  expect (entry.counts, entry.seconds, entry.reported) == (14, 615, 3256)
  expect entry.outcome == Outcome { true_flow: 3184, scatter: 124, cause: :spacing, stars: 2 }
}

test "an abandoned entry has its notebook's figures, and nothing of the true river" {
  entry = Entry(6, today, :boulders, 77, crossing([400], [:middle], 40))
  expect (entry.counts, entry.seconds, entry.reported) == (1, 86, -1193)
  expect entry.outcome is none and entry.stars() == 0
}

test "a count that was replaced is still one of the counts used" {
  expect Entry(1, today, :run, 1, crossing([500], [:middle, :middle], 40)).counts == 2
}

test "an entry reads back as it was saved" (entry: Entry) {
  expect json.decode<Entry>(json.encode(entry)) == entry
}
