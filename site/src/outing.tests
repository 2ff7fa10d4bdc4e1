import test_tabs { css, open_tab, role, wait }
import ./driving { count_at, text_of, three_stations, wading }

with test_tabs

test "a reload keeps the notebook, the clock and her place" {
  tab = three_stations()
  tab.reload()
  expect text_of(tab, "#rod-at") == "9.00 m"
  expect text_of(tab, "#total") == "2.456 m³/s" and text_of(tab, ".limits dd") == "11 | 13:50 | 0.0"
}

test "a gauging can still be done when nothing can be saved" {
  tab = wading()
  tab.set_storage_full(true)
  for at in [300, 500, 900] { count_at(tab, at) }
  expect text_of(tab, "#total") == "2.456 m³/s"
}

test "a count that's under way doesn't follow her to the next river" {
  tab = wading()
  tab.click(css("#count"))
  driving.visit(if each(true, false) { tab } else { open_tab("/") }, "Alder Run")
  tab.click("Stretch the tape")
  tab.click("Sound the depth")
  wait(3s)
  expect text_of(tab, "#counts-left") == "14"
}

test "a worse try at the same river leaves her best stars standing" {
  tab = three_stations()
  driving.finish(tab)
  tab.click("Gauge it again")
  tab.click("Stretch the tape")
  driving.finish(tab)
  expect text_of(tab, "#verdict dd") == "0.000 | 2.462 | −100.0%"

  tab.click("On to Heron Bend")
  tab.reload()
  expect text_of(tab, ".site").starts_with("Heron Bend")
  tab.click("Choose a river")
  expect tab.attribute(css(".reach:first-child .stars"), "aria-label") == "1 of 3 stars"
  expect tab.count(role(:img, "0 of 3 stars")) == 4
}
