import test_tabs { css, wait }
import ../driving { box_of, count_at, number_in, text_of, three_stations, wading }
import ../rules/fixtures { marbles_77_gap_plan }
import ../tables { notebook_cells }

with test_tabs

test "a strip is drawn over the water that it stands for, and its bar is right under it" {
  tab = three_stations()

  // The strip at 5 m runs from 4 m to 7 m, and is 78 cm deep.
  expect box_of(tab, ".strip[data-at='500']") == [385.0, 310.0, 255.0, 148.0]
  expect box_of(tab, ".bar[data-at='500'] rect") == [385.0, 18.0, 255.0, 114.0]
  expect box_of(tab, ".bar[data-at='900'] rect") == [640.0, 110.0, 204.0, 22.0]
  expect number_in(tab, ".guide", "y1").round() == 105.0
}

test "the picture and the chart agree with the notebook" {
  tab = three_stations()
  expect text_of(tab, "#total") == "2.456 m³/s"
  expect text_of(tab, ".bar text") == "25.0% | 62.9% | 12.3%"
  expect text_of(tab, ".tone-warning text") == "25.0% | 62.9%" and tab.count(css(".pennant")) == 2
}

test "the guidance leads from the first station to a notebook with no flags" {
  tab = wading()
  expect text_of(tab, "#guidance").starts_with("Click the river")
  count_at(tab, 200)
  expect tab.has_text(css("#guidance"), "at least 7 stations")
  for at in 300..=800 by 100 { count_at(tab, at) }
  expect tab.has_text(css("#guidance"), "over 15% of the flow")

  while tab.count(css("#guidance button")) == 1 {
    tab.click(css("#guidance button"))
    tab.press("enter")
    wait(3s)
  }

  expect text_of(tab, "#guidance").starts_with("No strip is over")
    and tab.count(css(".pennant")) == 0
}

test "an upstream share has no sign in the chart or the notebook, and its bar hangs below the line" {
  tab = driving.resumed(:boulders, 77, marbles_77_gap_plan())
  expect notebook_cells(tab, [:station, :share], lines: :line(6)) == ["4.00", "10.4%"]
  expect text_of(tab, ".bar[data-at='400'] text") == "10.4%"
  expect number_in(tab, ".bar[data-at='400'] rect", "y")
    == number_in(tab, ".level:not(.guide)", "y1")
}
