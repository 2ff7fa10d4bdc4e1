import test_tabs { css, open_tab, role }
import ./driving

with test_tabs

test "the page opens on the gentlest river, where all the foam drifts downstream" {
  tab = open_tab("/")
  expect tab.is_visible("Alder Run · No. 1") and tab.is_visible(role(:img, "The river"))
  expect tab.count(css(".fleck")) == 90 and tab.count(css(".fleck.returning")) == 0
}

test "every stage fits a phone" {
  tab = open_tab("/")
  tab.resize(360, 740)
  expect not tab.overflows_horizontally(css("html"))
  tab.click("Stretch the tape")
  driving.count_at(tab, 500)
  expect not tab.overflows_horizontally(css("html"))
  flow = tab.bounding_box(css("tbody tr:nth-child(2) b"))
  expect flow.x + flow.width < 340.0
  driving.finish(tab)
  expect not tab.overflows_horizontally(css("html"))
}
