import test_tabs { css, open_tab }
import ../driving { follow, text_of, visit }
import ../rules/fixtures { alder_4_plan, crossing }
import ../rules/gauging { Move }

with test_tabs

test "a blind try is called so from her arrival through to its debrief, and the next is a repeat" {
  tab = open_tab("/")
  expect text_of(tab, "#try-note").starts_with("This is a blind try")
  for word in ["Blind", "Repeat"] {
    for move in [Move.stretch_tape, :finish] {
      expect text_of(tab, "#try") == word
      follow(tab, [move])
    }

    tab.reload()
    expect text_of(tab, "#try") == word
    tab.click("Gauge it again")
    expect text_of(tab, "#try-note").starts_with("This is a repeat")
  }
}

test "a river stays blind if she left it before a sounding" {
  set_time_limit(120s)
  (moves, word) = each((crossing([], [], 40), "Blind"), (crossing([300], [], 40), "Repeat"))
  tab = driving.resumed(:run, 9, moves)
  visit(tab, "Alder Run", number: 9)
  expect text_of(tab, "#try") == word
  follow(tab, [:stretch_tape, :finish])
  expect tab.count(css("#last-try")) == 0
}

test "a repeat's debrief gives her last finished try there" {
  set_time_limit(120s)
  tab = driving.resumed(:run, 4, alder_4_plan(10) + [Move.finish])
  expect tab.count(css("#last-try")) == 0
  tab.click("Gauge it again")
  follow(tab, [:stretch_tape, :finish])
  expect text_of(tab, "#last-try")
    == "Last time here, in entry 1: error +2.3%, scatter 12.4%, 2 stars."
  tab.click("Gauge it again")
  follow(tab, [:stretch_tape, :finish])
  expect text_of(tab, "#last-try")
    == "Last time here, in entry 2: error −100.0%, scatter 0.0%, 0 stars."
}

test "Any and On to each find the one Heron Bend that she hasn't seen" {
  set_time_limit(5m)
  var seen = List<fixtures.Try>()
  for number in 1..=9999 {
    if number != 1234 { seen.push((:bend, number, 0)) }
  }

  tab = driving.with_entries(fixtures.logbook_of(seen).entries)
  follow(tab, [:stretch_tape, :finish])
  if each(true, false) {
    for control in ["Choose a river", "Heron Bend", "Go there"] { tab.click(control) }
  } else {
    tab.click("On to Heron Bend")
  }

  expect text_of(tab, ".site") == "Heron Bend · No. 1234" and text_of(tab, "#try") == "Blind"
}
