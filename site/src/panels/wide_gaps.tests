// What the notebook, the advice and the debrief make of water that has no count.
import test_tabs { css, role, wait }
import ../driving { count_at, resumed, text_of, wading }
import ../rules/fixtures {
  alder_5_gap_plan, alder_5_plan, crossing, marbles_1_gap_plan, marbles_77_gap_plan,
}

with test_tabs

test "leaving the last 2.7 m unmeasured is listed, and earns no star" {
  tab = resumed(:boulders, 1, marbles_1_gap_plan())
  expect text_of(tab, "#total") == "1.431 m³/s" and tab.count(css(".pennant")) == 0

  // Her counts are spent, so there's no link, and nothing to ask her.
  expect text_of(tab, "#gaps b") == "6.50–9.20 m" and tab.count(css("#gaps button")) == 0
  tab.click("Finish, and see the river")
  expect text_of(tab, "#verdict dd").ends_with("−19.2%")
    and text_of(tab, "#gaps b") == "6.50–9.20 m"
  expect tab.is_visible(role(:img, "0 of 3 stars"))
}

test "a gap of exactly a sixth isn't wide, and finishing doesn't ask" {
  tab = resumed(:run, 5, alder_5_plan())
  expect text_of(tab, "#total") == "2.795 m³/s" and tab.count(css("#gaps")) == 0
  expect text_of(tab, "#guidance").starts_with("No strip is over")
  tab.click("Finish, and see the river")
  expect tab.is_visible(role(:img, "3 of 3 stars"))
}

test "a gap that's 10 cm wider is named, outlasts a sounding, asks first and costs two stars" {
  tab = resumed(:run, 5, alder_5_gap_plan())
  expect text_of(tab, "#total") == "2.798 m³/s" and tab.count(css(".pennant")) == 0
  expect text_of(tab, "#guidance").starts_with("The widest gap, 0.90–2.50 m,")
  expect text_of(tab, "#guidance button") == "Try 1.70 m"

  tab.click(css("#gaps button"))
  tab.click("Sound the depth")
  expect text_of(tab, "#uncounted").ends_with("at 1.70 m.")
  expect text_of(tab, "#gaps li > *") == "0.90–2.50 m | Try 1.70 m"

  tab.click("Finish, and see the river")
  expect tab.is_visible("1 wide gap still needs a count.")
  tab.click("Finish anyway")
  expect tab.is_visible(role(:img, "1 of 3 stars"))
    and text_of(tab, "#gaps li > *") == "0.90–2.50 m"
  expect text_of(tab, ".goals li:nth-child(2)")
    == "Missed: No strip over its share, and no wide gap"
}

test "a count in the gap ends it, once the count has played out" {
  tab = resumed(:run, 5, alder_5_gap_plan())
  tab.click(css("#guidance button"))
  tab.press("enter")
  expect text_of(tab, "#gaps b") == "0.90–2.50 m"
  wait(3s)
  expect tab.count(css("#gaps")) == 0
}

test "gaps are listed from the first count on, in the tape's order" {
  tab = wading()
  tab.click("Sound the depth")
  expect tab.count(css("#gaps")) == 0
  count_at(tab, 700)
  count_at(tab, 310)
  expect text_of(tab, "#gaps b") == "1.00–3.10 m | 3.10–7.00 m | 7.00–9.80 m"

  // The first two middles are 2.05 m and 5.05 m, which round toward the near bank.
  expect text_of(tab, "#gaps button") == "Try 2.00 m | Try 5.00 m | Try 8.40 m"
}

test "a wide gap is listed beside flags, which the advice puts first" {
  tab = resumed(:boulders, 77, marbles_77_gap_plan())
  expect text_of(tab, "#gaps li > *") == "8.20–10.30 m | Try 9.20 m"
  expect text_of(tab, "#guidance").starts_with("4 strips carry over 12%")
}

test "the advice names the widest gap, or in a tie the one nearest the near bank" {
  // The water is from 0.90 to 9.90 m.
  (last, named) = each((820, "0.90–2.60 m"), (810, "8.10–9.90 m"))
  marks = [260, 310, 360, 410, 460, 510, 560, 610, 660, 710, 750, 790, last]
  tab = resumed(:run, 5, crossing(marks, [:middle], 40))
  expect text_of(tab, "#guidance").starts_with("The widest gap, {named},")
}

test "a gap has no link if she hasn't the time to count there" {
  tab = resumed(:storm, 1, crossing(List.filled(19, 500), [:middle], 60))
  expect tab.count(css("#gaps li")) == 2 and tab.count(css("#gaps button")) == 0
}
