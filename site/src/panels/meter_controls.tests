import test_tabs { css, wait }
import ../driving { count_at, text_of, wading }
import ../rules/fixtures { crossing }

with test_tabs

test "a count sounds a new station, plays out, and is then booked" {
  tab = wading()
  tab.type("Place on the tape", "500")
  tab.click("Sound, then count")
  wait(800ms)
  expect tab.is_visible("0.78 m deep") and text_of(tab, "#counts-left") == "14"
  expect text_of(tab, "#count") == "Count the turns" and text_of(tab, "#total") == "0.000 m³/s"
  wait(2s)
  expect text_of(tab, "#reading > *") == "94 turns | in 40 s | 0.705 m/s downstream"
  expect text_of(tab, ".limits dd") == "13 | 16:30 | 0.0"
}

test "a double click spends one count" {
  tab = wading()
  tab.double_click(css("#count"))
  wait(5s)
  expect text_of(tab, "#counts-left") == "13"
}

test "a slow double press spends one count, of any length, by the button or the key" {
  tab = wading()
  tab.set_frame_rate(60)
  tab.click("{count_lengths[each(0..count_lengths.size)]}")
  is_by_key = each(false, true)
  for _ in 0..2 {
    if is_by_key { tab.press("c") } else { tab.click(css("#count")) }

    // Most systems take clicks up to half a second apart as a double click.
    wait(490ms)
  }

  wait(5s)
  expect text_of(tab, "#counts-left") == "13"
}

test "moving on during a count books it where and how it began" {
  tab = wading()
  tab.type("Place on the tape", "500")
  tab.click(css("#count"))
  tab.click("10")
  tab.click(each("On 10 cm", "0.2"))
  expect text_of(tab, "#counts-left") == "13" and tab.count(css("#reading")) == 0
  tab.type("Place on the tape", "500")
  tab.click("0.6")
  expect text_of(tab, "#reading > *") == "94 turns | in 40 s | 0.705 m/s downstream"
}

test "each height keeps its own count" {
  tab = wading()
  tab.click("0.2")
  count_at(tab, 500)
  tab.click("0.8")
  count_at(tab, 500)
  expect text_of(tab, "#reading b") == "80 turns"
  tab.click("0.2")
  expect text_of(tab, "#reading b") == "106 turns"
}

test "a recount says that it replaces the first, and does" {
  tab = wading()
  count_at(tab, 500)
  tab.click("10")
  tab.click("Replace this count")
  wait(1s)
  expect text_of(tab, "#reading > *") == "22 turns | in 10 s | 0.660 m/s downstream"
  expect text_of(tab, "#counts-left") == "12"
}

test "water that's too shallow costs the sounding, but not a count" {
  tab = wading()
  tab.click("0.8")
  count_at(tab, 110)
  expect tab.has_text(css("#guidance"), "too shallow") and tab.is_disabled(css("#count"))
  expect text_of(tab, ".limits dd") == "14 | 17:44 | 0.0"
}

test "dawdling lets the river rise, and the counts run out" {
  tab = wading()
  tab.click("60")
  for i in 0..14 {
    count_at(tab, if i % 2 == 0 { 300 } else { 700 })
  }

  // That's 14 * 75 s of counting, 30 s of sounding and 270 s of wading, which is 270 s too long.
  expect text_of(tab, ".limits dd") == "0 | 3:30 | 6.8" and tab.is_visible("to get out")
  expect tab.has_text(css("#guidance"), "used all") and tab.is_disabled(css("#count"))
}

test "the meter's clicks are off until they're asked for, and don't change a count" {
  tab = wading()
  expect tab.attribute("Clicks", "aria-pressed") == "false"
  tab.click("Clicks")
  count_at(tab, 500)
  expect tab.attribute("Clicks", "aria-pressed") == "true"
    and text_of(tab, "#reading b") == "94 turns"
}

test "with time to sound but not to count, the button doesn't spend her last seconds" {
  tab = driving.resumed(:storm, 1, crossing(List.filled(19, 500), [:middle], 60))
  expect text_of(tab, "#time-left") == "0:39"
  count_at(tab, 510)
  expect text_of(tab, "#time-left") == "0:39"
    and tab.has_text(css("#guidance"), "something quicker")
}
