import test_tabs { BrowserTab, css, open_tab, role }
import ./driving
import ./tables { notebook_cells }

with test_tabs

test "the page opens on the gentlest river, where all the foam drifts downstream" {
  tab = open_tab("/")
  expect tab.is_visible("Alder Run · No. 1") and tab.is_visible(role(:img, "The river"))
  expect tab.count(css(".fleck")) == 90 and tab.count(css(".fleck.returning")) == 0
}

test "every stage fits a phone" {
  tab = open_tab("/")
  tab.resize(360, 740)
  expect not tab.overflows_horizontally(css("html"))
  tab.click("Stretch the tape")
  driving.count_at(tab, 500)
  expect not tab.overflows_horizontally(css("html"))
  flow = tab.bounding_box(css("tbody tr:nth-child(2) b"))
  expect flow.x + flow.width < 340.0
  heading = tab.bounding_box(css("thead tr > {tables.cell(:flow)}"))
  expect heading.x <= flow.x < heading.x + heading.width
  driving.finish_anyway(tab)
  expect not tab.overflows_horizontally(css("html"))
}

// Reads a printed figure, such as "−0.120", in units of its last digit.
fn figure(text: Str) -> Int {
  text.replace("−", "-").replace(".", "").to_int() else panic("that isn't a figure")
}

// Holds the notebook to the brief's rules, from nothing but what's printed in it.
fn check_printed_notebook(tab: BrowserTab, permitted_percent: Int) {
  stations = notebook_cells(tab, [:station])
  widths = notebook_cells(tab, [:width]).map(figure)
  depths = notebook_cells(tab, [:depth]).map(figure)
  speeds = notebook_cells(tab, [:speed]).map(figure)
  flows = notebook_cells(tab, [:flow]).map(figure)
  total = figure(driving.text_of(tab, "#sum b").replace(" m³/s", ""))
  expect flows.sum() == total

  var reached = figure(stations[0])
  var over_share = List<Text>()
  for i, span in notebook_cells(tab, [:strip]) {
    expect span.split_text("–").list().map(figure) == [reached, reached + widths[i]]
    expect (widths[i] * depths[i] * speeds[i] - 10_000 * flows[i]).abs() <= 5000
    reached += widths[i]
    if 100 * flows[i].abs() > permitted_percent * total.abs() { over_share.push(stations[i]) }
  }

  expect reached == figure(stations[stations.size - 1])
  expect notebook_cells(tab, [:station], lines: :flagged) == over_share
  expect tab.count(css(".pennant")) == over_share.size

  // A share is a size, and the chart prints it as the notebook does, if its bar has the room.
  for i, share in notebook_cells(tab, [:share]) {
    expect not share.starts_with("−") and not share.starts_with("+")
    expect tab.texts(css(".bar[data-at='{figure(stations[i])}'] text")).all(label => label == share)
  }
}

fn among_boulders() -> BrowserTab {
  tab = driving.wading()
  driving.visit(tab, "Giant's Marbles")
  tab.click("Stretch the tape")
  tab
}

test "the printed notebook keeps the rules at every step of the longest gauging" {
  set_time_limit(120s)
  tab = among_boulders()

  // Steps of eleven visit all 28 places, in a jumbled order.
  for i in 0..28 {
    driving.count_at(tab, 220 + 20 * (11 * i % 28))
    check_printed_notebook(tab, 12)
  }

  expect notebook_cells(tab, [:station]).size == 30 and tab.count(css(".note .upstream")) > 0
}

test "Thunder Flats flags a strip of 11%, which the other rivers permit" {
  tab = driving.wading()
  driving.visit(tab, "Thunder Flats")
  tab.click("Stretch the tape")
  for at in [200, 300, 350, 400, 500, 600, 700] { driving.count_at(tab, at) }
  expect notebook_cells(tab, [:share], lines: :flagged)[0].starts_with("11.")
  expect driving.text_of(tab, ".level-name") == "10%"
  check_printed_notebook(tab, 10)
}

test "a count in an eddy reads as upstream, hangs below the chart's line, and is subtracted" {
  tab = among_boulders()
  driving.count_at(tab, 360)
  expect driving.text_of(tab, "#reading").ends_with("m/s upstream")
  expect driving.text_of(tab, "#total").starts_with("−")
  check_printed_notebook(tab, 12)

  driving.count_at(tab, 560)
  flows = notebook_cells(tab, [:flow])
  subtracted = flows[1].strip_prefix("−") else panic("the eddy's flow isn't negative")
  expect driving.text_of(tab, "#sum").starts_with("{flows[2]} downstream − {subtracted} upstream")

  eddy = driving.box_of(tab, ".bar[data-at='360'] rect")
  chute = driving.box_of(tab, ".bar[data-at='560'] rect")
  expect eddy[1] == chute[1] + chute[3]

  driving.finish_anyway(tab)
  tab.click(css("[role=tab] span", text: "Eddies"))
  expect tab.has_text(css("#lesson"), "Your notebook subtracted {subtracted}.")
}

test "random clicking and typing never breaks the page" {
  set_time_limit(120s)
  tab = driving.three_stations()
  tab.run_random_steps(120)
}
