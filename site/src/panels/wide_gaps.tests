// What the notebook, the advice and the debrief make of water that has no count.
import test_tabs { css, role }
import ../driving { resumed, text_of }
import ../rules/fixtures { even_crossing }

with test_tabs

test "leaving the last 2.7 m unmeasured is listed, and earns no star" {
  tab = resumed(:boulders, 1, even_crossing(110, 650, 20, 40))
  expect text_of(tab, "#total") == "1.431 m³/s" and tab.count(css(".pennant")) == 0

  // Her counts are spent, so there's no link, and nothing to ask her.
  expect text_of(tab, "#gaps b") == "6.50–9.20 m" and tab.count(css("#gaps button")) == 0
  tab.click("Finish, and see the river")
  expect text_of(tab, "#verdict dd").ends_with("−19.2%")
    and text_of(tab, "#gaps b") == "6.50–9.20 m"
  expect tab.is_visible(role(:img, "0 of 3 stars"))
}
