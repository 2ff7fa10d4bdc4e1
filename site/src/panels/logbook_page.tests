import test_tabs { css, open_tab }
import ../driving { follow, in_logbook, text_of, visit, wading }
import ../rules/fixtures { alder_5_plan, crossing }
import ../rules/gauging { Move }
import ../rules/reach { Reach }

with test_tabs

test "the logbook opens before there's an entry, and says how to make one" {
  tab = open_tab("/")
  tab.click("Logbook")
  expect tab.has_text(css("#logbook"), "There are no entries yet.")
    and tab.is_focused(css("#logbook"))
  tab.click("Back to your gauging")
  expect tab.is_visible("Stretch the tape") and tab.is_focused("Logbook")
}

test "entries are listed newest first, and only a finished one has the true river's figures" {
  set_time_limit(120s)
  tab = driving.resumed(:run, 5, alder_5_plan())
  driving.finish(tab)
  visit(tab, "Giant's Marbles", number: 77)
  follow(tab, crossing([400], [:middle], 40))
  visit(tab, "Giant's Marbles", number: 77)
  tab.click("Logbook")
  expect tab.texts(css("tbody tr")) == [
    "Entry 2 Mar 1, 2027 Giant's Marbles No. 77 Blind 1 1:26 −1.193 Abandoned",
    "Entry 1 Mar 1, 2027 Alder Run No. 5 Blind 13 15:54 2.795 2.792 +0.1% 2.5% Wide spacing",
  ]
  expect tab.attribute(css("tbody .stars"), "aria-label") == "3 of 3 stars"
}

test "leaving makes an entry, and is warned of, only once there's a sounding" {
  set_time_limit(120s)
  has_sounded = each(false, true)
  tab = wading()
  if has_sounded { tab.click("Sound the depth") }
  tab.reload()
  expect in_logbook(tab, "tbody tr").is_empty()

  tab.click("Choose a river")
  expect tab.count(css(".alert")) == if has_sounded { 1 } else { 0 }
  tab.click("Go there")
  expect in_logbook(tab, "tbody tr").size == if has_sounded { 1 } else { 0 }
}

test "a count that's under way when she leaves is in the entry" {
  tab = wading()
  tab.type("Place on the tape", "500")
  tab.click(css("#count"))
  visit(tab, "Heron Bend")
  expect in_logbook(tab, "tbody tr")[0].ends_with("Blind 1 1:30 2.420 Abandoned")
}

test "the keys do nothing in the logbook" {
  tab = wading()
  tab.click("Logbook")
  for key in ["right", "s", "c"] { tab.press(key) }
  tab.click("Back to your gauging")
  expect text_of(tab, "#rod-at") == "1.60 m" and text_of(tab, ".limits dd") == "14 | 18:00 | 0.0"
}

test "choosing a river from the logbook takes her there" {
  tab = open_tab("/")
  tab.click("Logbook")
  visit(tab, "Heron Bend")
  expect text_of(tab, ".site") == "Heron Bend · No. 1" and tab.is_visible("Stretch the tape")
}

test "every figure in the logbook can be read without scrolling sideways, at any width" {
  set_time_limit(5m)
  tab = driving.resumed(:run, 5, alder_5_plan() + [Move.finish])
  visit(tab, "Giant's Marbles", number: 9999)
  follow(tab, crossing([400], [:middle], 40))
  driving.gauge(tab, "Giant's Marbles", 9999, crossing([400], [:middle], 40))
  tab.click("Logbook")
  for width in [320, 390, 640, 641, 800, 1000, 1120, 1121, 1280] {
    tab.resize(width, 800)
    expect tab.texts(css("tbody tr:last-child > *")).size == 12
    expect not tab.overflows_horizontally(css("html, #logbook, .data-table, tbody tr > *"))
  }
}

test "a long logbook comes in pages, and she comes back from an entry to where she was" {
  set_time_limit(120s)
  tab = driving.with_entries(fixtures.logbook_of(List.filled(60, (Reach.run, 1, none))).entries)
  tab.click("Logbook")
  expect tab.texts(css("tbody button")) == List.filled_by(25, i => "Entry {60 - i}")
  tab.click("Next page")
  tab.click("Entry 35")
  tab.click("Back to the logbook")
  expect tab.is_focused("Entry 35")
  expect tab.texts(css("tbody button")) == List.filled_by(25, i => "Entry {35 - i}")

  // The choice stays, even once all of the entries fit on one page.
  tab.type("Rows per page", "100")
  expect tab.count(css("tbody button")) == 60 and tab.is_visible("Rows per page")
}
