fn gauge(edit notebook: Notebook, at: Int, depth: u8, turns: i8) {
  if notebook.station(at) is none { notebook.add(Station { at, depth }) }
  direction: meter.Direction = if turns < 0 { :upstream } else { :downstream }
  notebook.record(at, :middle, Count { turns: Int(turns).abs(), seconds: 30, direction })
}

test "a page worked by hand, with its stations taken out of order" {
  var notebook = Notebook(100, 700)
  gauge(edit notebook, 600, 40, -20)
  gauge(edit notebook, 200, 50, 30)
  gauge(edit notebook, 300, 80, 60)
  notebook.add(Station { at: 450, depth: 90 })

  tally = notebook.tally(25)
  expect tally.lines.map(line => line.strip.width()) == [50, 100, 200, 200, 50]
  expect tally.lines.map(line => line.flow) == [0, 150, 960, -160, 0]
  expect tally.lines.map(line => line.is_flagged) == [false, false, true, false, false]
  expect tally.total == 950
}

test "an empty notebook covers the width, and reports no flow" {
  tally = Notebook(100, 700).tally(10)
  expect tally.lines.map(line => (line.strip.from, line.strip.to)) == [(100, 400), (400, 700)]
  expect tally.total == 0 and tally.flagged() == 0
}

test "a recount replaces the first count" {
  var notebook = Notebook(0, 200)
  gauge(edit notebook, 100, 100, 10)
  gauge(edit notebook, 100, 100, 40)
  expect notebook.tally(10).total == 400
}

type Decimeter = Int where 1 <= it <= 29

test "the total matches a model that gives each centimeter to the nearest vertical" (
  readings: List<(Decimeter, u8, i8)>,
) {
  var notebook = Notebook(0, 300)
  var boxes_per_centimeter = Map.of([0, 300], at => (at, 0))
  var soundings = Map<Int, Int>()
  for (decimeter, depth, turns) in readings {
    gauge(edit notebook, 10 * decimeter, depth, turns)
    first_depth = soundings.get_or_insert(decimeter, depth)
    boxes_per_centimeter[10 * decimeter] = first_depth * Int(turns) * 10
  }

  var boxes = 0
  for mark in 0..300 {
    nearest =
      boxes_per_centimeter.keys().min_by(at => (2 * (at - mark) - 1).abs()) else panic("no edges")
    boxes += boxes_per_centimeter[nearest]
  }

  // The notebook rounds each station's strip, by half a liter at most.
  expect (notebook.tally(10).total * 10_000 - boxes).abs() <= 5000 * notebook.stations.size
}
