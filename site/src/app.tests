import test_tabs { css, open_tab, role }

with test_tabs

test "the page opens on the gentlest river, where all the foam drifts downstream" {
  tab = open_tab("/")
  expect tab.is_visible("Alder Run · No. 1") and tab.is_visible(role(:img, "The river"))
  expect tab.count(css(".fleck")) == 90 and tab.count(css(".fleck.returning")) == 0
}
