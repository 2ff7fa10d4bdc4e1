import test_tabs { BrowserTab, css, open_tab }
import ../driving { resumed, stars, text_of }
import ../rules/fixtures {
  alder_4_plan, alder_5_gap_plan, alder_5_plan, alder_80_plan, alder_9_plan, crossing,
  even_crossing, marbles_1_gap_plan, thunder_42_plan,
}
import ../rules/gauging { Move }
import ../rules/reach { Reach }
import ../saves { records_key }

with test_tabs

fn finished(reach: Reach, number: Int, moves: [Move]) -> BrowserTab {
  resumed(reach, number, moves + [Move.finish])
}

test "hurried counts whose errors cancel don't earn the third star" {
  tab = finished(:run, 4, alder_4_plan(10))
  expect text_of(tab, "#verdict dd").starts_with("3.256")
  expect text_of(tab, "[role=tab]:nth-child(3) b") == "+0.8%"
  expect stars(tab) == 2
  expect text_of(tab, "#scatter")
    == "Scatter 12.4%, against a limit of 5%. That cost you the third star."
}

test "the scatter is always shown with its limit, and is judged as it's printed" {
  set_time_limit(5m)
  (reach, number, moves, scatter, earned) = each(
    (Reach.run, 4, alder_4_plan(40), "1.9%, against a limit of 5%.", 3),
    (Reach.run, 5, alder_5_plan(), "2.5%, against a limit of 5%.", 3),
    (Reach.run, 80, alder_80_plan(), "5.0%, against a limit of 5%.", 3),
    (Reach.storm, 42, thunder_42_plan(), "6.8%, against a limit of 12%.", 3),
    (Reach.boulders, 1, marbles_1_gap_plan(), "2.9%, against a limit of 5%.", 0),
    (Reach.run, 1, crossing([], [], 40), "0.0%, against a limit of 5%.", 0),
  )
  tab = finished(reach, number, moves)
  expect text_of(tab, "#scatter") == "Scatter {scatter}" and stars(tab) == earned
  expect tab.count(css("#scatter.flagged")) == 0
}

test "a scatter of 5.1% costs the third star" {
  tab = finished(:run, 9, alder_9_plan())
  expect text_of(tab, "#scatter.flagged")
    .starts_with("Scatter 5.1%, against a limit of 5%. That cost you")
  expect stars(tab) == 2
}

test "the scatter isn't blamed for a star that she would have missed anyway" {
  tab = finished(:run, 4, even_crossing(140, 700, 70, 10))
  expect text_of(tab, "#scatter.flagged")
    .ends_with("limit of 5%. That's too much for a third star.")
}

test "a gauging from before the logbook is judged by today's rules, and its old stars stay" {
  tab = driving.resumed_from_before_logbook(:run, 5, alder_5_gap_plan() + [Move.finish])
  tab.store(:unsent, records_key, `{"stars":{"run":3}}`)
  tab.reload()
  expect stars(tab) == 1
  tab.click("Choose a river")
  expect tab.count(css(".reach:first-child .earned")) == 3
}

test "the field guide gives the rules for gaps and scatter" {
  guide = text_of(open_tab("/"), ".guide-notes p")
  expect guide.contains("no wide gap, where over a sixth of the water's width has no count")
  expect guide.contains("the scatter within 5%, or 12% on Thunder Flats")
}
