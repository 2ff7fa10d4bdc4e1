// A trainee's first day with the logbook, done with the controls from start to end.
import clock { FakeClock }
import test_tabs { BrowserTab, css, open_tab, wait }
import ./driving { follow, gauge, in_logbook, stars, text_of, visit }
import ./rules/fixtures { alder_4_plan, alder_5_plan, alder_80_plan, crossing }
import ./rules/gauging { Move }
import ./saves { records_key }

with test_tabs

// This is 09:00 UTC on 8 January 2027.
with Clock = FakeClock { ms: 1_799_398_800_000 }

fn check_fits(tab: BrowserTab, selector: Str) {
  for width in [320, 390, 800] {
    tab.resize(width, 800)
    for shown in tab.bounding_boxes(css(selector)) {
      expect 0.0 <= shown.x and shown.x + shown.width <= F64(width)
    }

    expect not tab.overflows_horizontally(css("html, .data-table, td"))
  }
}

test "six gaugings sign her off on Alder Run, and are handed in" {
  set_time_limit(10m)
  tab = open_tab("/")
  gauge(tab, "Alder Run", 4, alder_4_plan(10))
  tab.reload()
  second = open_tab("/")
  for either in [tab, second] {
    expect in_logbook(either, "tbody tr")
      == ["Entry 1 Jan 8, 2027 Alder Run No. 4 Blind 14 10:15 3.256 3.184 +2.3% 12.4% Wide spacing"]
    expect in_logbook(either, "tbody .earned").size == 2
  }

  second.close()
  tab.click("Gauge it again")
  expect text_of(tab, "#try") == "Repeat"
  follow(tab, alder_4_plan(40) + [Move.finish])
  expect stars(tab) == 3 and text_of(tab, "#verdict dd") == "3.232 | 3.184 | +1.5%"
  expect text_of(tab, "#scatter b") == "Scatter 1.9%"
  expect text_of(tab, "#last-try").ends_with("error +2.3%, scatter 12.4%, 2 stars.")
  tab.click("Choose a river")
  expect tab.count(css(".reach:first-child .earned")) == 3
  tab.click("Stay here")

  gauge(tab, "Alder Run", 5, alder_5_plan())
  expect stars(tab) == 3 and tab.count(css("#signed-off")) == 0
  tab.click("Choose a river")
  expect text_of(tab, ".reach:first-child .standing") == "Last blind tries: 2 stars, then 3 stars"
  tab.click("Stay here")
  gauge(tab, "Heron Bend", 1, [:stretch_tape])
  expect stars(tab) == 0
  gauge(tab, "Alder Run", 80, alder_80_plan())
  expect stars(tab) == 3
    and text_of(tab, "#signed-off").starts_with("You're signed off on Alder Run")
  expect in_logbook(tab, ".standing")[0] == "Signed off, by entries 1, 3 and 5"

  visit(tab, "Giant's Marbles", number: 77)
  follow(tab, crossing([400], [:middle], 40))
  visit(tab, "Giant's Marbles", number: 77)
  expect text_of(tab, "#try") == "Repeat" and text_of(tab, ".limits dd").starts_with("28 |")
  tab.click("Logbook")
  tab.click("Entry 6")
  expect tab.count(css("tbody tr")) == 3 and text_of(tab, "#sum b") == "−1.193 m³/s"
  expect tab.count(css(".true-bed, .currents, #verdict")) == 0

  tab.click("Back to the logbook")
  expect driving.download(tab).text() == """
    entry,date,river,number,try,counts,seconds,reported,true,error,scatter,cause,stars,result
    1,2027-01-08,Alder Run,4,blind,14,615,3.256,3.184,2.3,12.4,Wide spacing,2,finished
    2,2027-01-08,Alder Run,4,repeat,14,1035,3.232,3.184,1.5,1.9,Wide spacing,3,finished
    3,2027-01-08,Alder Run,5,blind,13,954,2.795,2.792,0.1,2.5,Wide spacing,3,finished
    4,2027-01-08,Heron Bend,1,blind,0,0,0.000,1.630,-100.0,0.0,Wide spacing,0,finished
    5,2027-01-08,Alder Run,80,blind,13,701,2.973,3.002,-1.0,5.0,Wide spacing,3,signed off
    6,2027-01-08,Giant's Marbles,77,blind,1,86,-1.193,,,,,,abandoned

    """
}

test "one sounding on a river that she then leaves costs her the sign-off" {
  set_time_limit(10m)
  (soundings, standing) = each(
    (crossing([300], [], 40), "Last blind tries: 0 stars, then 3 stars"),
    (crossing([], [], 40), "Signed off, by entries 1, 2 and 3"),
  )
  tab = open_tab("/")
  gauge(tab, "Alder Run", 5, alder_5_plan())
  gauge(tab, "Alder Run", 80, alder_80_plan())
  visit(tab, "Alder Run", number: 9)
  follow(tab, soundings)
  gauge(tab, "Alder Run", 4, alder_4_plan(40))
  expect stars(tab) == 3 and in_logbook(tab, ".standing")[0] == standing
}

test "looking back in the middle of a gauging costs nothing" {
  set_time_limit(5m)
  tab = open_tab("/")
  gauge(tab, "Alder Run", 5, alder_5_plan())
  bed = tab.attribute(css(".true-bed"), "d")
  visit(tab, "Giant's Marbles", number: 77)
  follow(tab, crossing([160, 220], [:middle], 40))
  tab.click("Logbook")
  tab.click("Entry 1")
  expect tab.attribute(css(".true-bed"), "d") == bed and tab.count(css("tbody tr")) == 15
  expect text_of(tab, "#verdict dd").starts_with("2.795 | 2.792")
  for key in ["right", "s", "c", "shift+right"] { tab.press(key) }
  wait(3s)

  tab.click("Back to your gauging")
  expect text_of(tab, "#rod-at") == "2.20 m" and text_of(tab, ".limits dd") == "26 | 31:33 | 0.0"
  expect in_logbook(tab, "tbody tr").size == 1
  driving.count_at(tab, 280)
  expect text_of(tab, "#reading b") == "59 turns"
}

test "a browser from before the logbook keeps its best stars, and its gauging becomes entry 1" {
  set_time_limit(5m)
  tab = driving.resumed_from_before_logbook(:run, 5, alder_5_plan() + [Move.finish])
  tab.store(:unsent, records_key, `{"stars":{"run":3,"bend":2}}`)
  tab.reload()
  tab.click("Choose a river")
  expect tab.count(css(".reach:nth-child(2) .earned")) == 2
  expect text_of(tab, ".reach:nth-child(2) .standing") == "No blind tries yet"
  tab.click("Stay here")

  visit(tab, "Giant's Marbles", number: 77)
  follow(tab, crossing([400], [:middle], 40))
  wait(3s)
  expect text_of(tab, ".note > span") == "Upstream | Needs more stations"
  check_fits(tab, ".note > *")

  tab.click("Logbook")
  expect tab.texts(css("tbody tr"))
    == ["Entry 1 Jan 8, 2027 Alder Run No. 5 Blind 13 15:54 2.795 2.792 +0.1% 2.5% Wide spacing"]
  expect tab.count(css("tbody .earned")) == 3
  check_fits(tab, "tbody tr > *")
}
