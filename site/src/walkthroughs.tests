// Short sessions that each cross several parts of the page. The first is README.md's example.
import test_tabs { css, open_tab, wait }
import ./driving { count_at, csv_lines, follow, gauge, in_logbook, stars, text_of, visit, wading }
import ./figures
import ./rules/fixtures { alder_4_plan, alder_5_plan, crossing, spaced_marks }
import ./rules/gauging { Move }
import ./saves
import ./tables { notebook_cells }

with test_tabs

test "a count every 0.60 m across the first river earns three stars" {
  set_time_limit(120s)
  tab = wading()
  for at in spaced_marks(160, 940, 60) {
    expect text_of(tab, "#rod-at") == "{figures.meters(at)} m"
    tab.click("Sound, then count")
    wait(3s)
    for key in ["shift+right", "right"] { tab.press(key) }
  }

  expect text_of(tab, "#total, #counts-left, #time-left") == "2.453 m³/s | 0 | 0:58"
  tab.click("Finish, and see the river")
  expect text_of(tab, "#verdict h2") == "One for the record" and stars(tab) == 3
  expect text_of(tab, "#verdict dd, #scatter b") == "2.453 | 2.462 | −0.4% | Scatter 1.8%"
}

test "one count in an eddy has the same figures in the logbook and in its download" {
  set_time_limit(120s)
  tab = open_tab("/")
  gauge(tab, "Giant's Marbles", 77, crossing([400], [:middle], 40))
  expect in_logbook(tab, "tbody tr")[0].ends_with(" −1.193 1.670 −171.4% 0.2% Eddies")
  expect in_logbook(tab, "tbody .stars").size == 1 and in_logbook(tab, "tbody .earned").is_empty()
  expect csv_lines(tab)
    == ["1,2027-03-01,Giant's Marbles,77,blind,1,86,-1.193,1.670,-171.4,0.2,Eddies,0,finished"]
}

test "entries that can't be read before her run leave her signed off, and their rivers blind" {
  set_time_limit(10m)
  tab = open_tab("/")
  for number in [1, 2] { gauge(tab, "Heron Bend", number, [:stretch_tape]) }
  gauge(tab, "Alder Run", 4, alder_4_plan(40))
  for number in [5, 6] { gauge(tab, "Alder Run", number, alder_5_plan()) }
  for number in [1, 2] { saves.damage(tab, number) }
  expect in_logbook(tab, ".alert")[0].contains("couldn't read 2 entries")
  expect in_logbook(tab, ".signed") == ["Signed off, by entries 3, 4 and 5"]

  lines = csv_lines(tab)
  expect lines[..2] == ["1,,,,,,,,,,,,,unreadable", "2,,,,,,,,,,,,,unreadable"]
  expect lines.size == 5 and lines[4].ends_with(",3,signed off")
  visit(tab, "Heron Bend")
  expect text_of(tab, "#try") == "Blind"
}

test "counts are listed from the top down, and only their length follows her to the next river" {
  set_time_limit(120s)
  tab = open_tab("/")
  visit(tab, "Crowfoot Ford", number: 3)
  follow(tab, [:stretch_tape, :sound(410)])
  for (count, speed) in [
    (Move.count(410, :lower, 10), "0.120"),
    (Move.count(410, :middle, 60), "0.263"),
    (Move.count(410, :upper, 20), "0.385"),
  ] {
    follow(tab, [count])
    wait(3s)
    expect notebook_cells(tab, [:speed], lines: :between_edges) == [speed]
  }

  expect notebook_cells(tab, [:turns], lines: :between_edges)
    == ["50 in 20 s at 0.2, 67 in 60 s at 0.6, 4 in 10 s at 0.8"]

  driving.finish(tab)
  for control in ["On to Giant's Marbles", "Stretch the tape"] { tab.click(control) }
  expect text_of(tab, "[aria-pressed=true]") == "0.6 | 20"
  tab.reload()
  expect text_of(tab, "[aria-pressed=true]") == "0.6 | 40"
}

test "with her counts deleted, she's asked before finishing until no other would fit" {
  set_time_limit(5m)
  tab = open_tab("/")
  visit(tab, "Thunder Flats", number: 7)
  follow(tab, [:stretch_tape, :sound(600), :sound(500)])
  follow(tab, List.filled(18, Move.count(500, :middle, 60)))
  follow(tab, [:count(500, :middle, 40), :delete(500)])
  expect text_of(tab, "#counts-left, #time-left") == "5 | 0:35"
  tab.click("Finish, and see the river")
  expect tab.is_visible("You've deleted every count that you took.")
  tab.click("Keep wading")

  follow(tab, [:count(600, :middle, 10)])
  wait(3s)
  expect text_of(tab, "#total, #time-left, #reading b") == "1.865 m³/s | 0:05 | 20 turns"
  expect text_of(tab, "#guidance")
    == "The river is getting too high to wade. Finish, and see how you did."
  tab.click("Finish, and see the river")
  expect text_of(tab, "#verdict dd").ends_with("−15.1%")
}

test "a place that she has only chosen costs nothing, and isn't saved" {
  set_time_limit(120s)
  tab = wading()
  count_at(tab, 500)
  tab.type("Place on the tape", "960")
  tab.press("shift+right")
  expect text_of(tab, "#time-left, #rod-at") == "16:30 | 9.70 m"
  tab.reload()
  expect text_of(tab, "#rod-at") == "5.00 m"

  count_at(tab, 970)
  expect tab.is_visible("0.11 m deep") and tab.has_text(css("#guidance"), "too shallow")
  expect text_of(tab, "#counts-left, #time-left") == "13 | 15:51"
}
