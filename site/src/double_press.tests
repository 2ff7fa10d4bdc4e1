// The second half of a double click or tap does nothing to what the first half brought there.
import test_tabs { BrowserTab, css, open_tab, role, wait }
import ./driving { count_at, phone, text_of, three_stations }
import ./rules/fixtures { crossing }
import ./rules/gauging { Move, Phase }
import ./saves

with test_tabs

// Presses whatever is under the pointer. Chromium counts these singly, as it does a person's slower
// taps. A test's own taps come close together in real time, so it counts those as a double.
fn press(tab: BrowserTab) {
  tab.pointer_down()
  tab.pointer_up()
}

fn press_twice(tab: BrowserTab, target: Str, is_touch: Bool) {
  tab.hover(target)
  box = tab.bounding_box(target)
  for _ in 0..2 {
    if is_touch {
      layer = if tab.is_visible(css("dialog")) { css("dialog") } else { css("html") }
      corner = tab.bounding_box(layer)
      tab.finger_down(
        layer,
        box.x + box.width / 2.0 - corner.x,
        box.y + box.height / 2.0 - corner.y,
      )
      tab.finger_up()
    } else {
      press(tab)
    }

    wait(400ms)
  }
}

test "a double click on an answer doesn't move her, and one on a step takes two" {
  set_time_limit(120s)
  tab = three_stations()
  tab.type("Place on the tape", "500")
  for (question, answer) in [
    ("Finish, and see the river", "Keep wading"),
    ("Delete this station", "Keep it"),
    ("Delete this station", "Delete it"),
  ] {
    tab.click(question)
    tab.double_click(answer)
    expect text_of(tab, "#rod-at") == "5.00 m"
  }

  tab.click("Sound, then count")
  wait(3s)
  expect text_of(tab, "#total, #counts-left, #time-left") == "2.545 m³/s | 10 | 12:20"
  tab.double_click("On 10 cm")
  expect text_of(tab, "#rod-at") == "5.20 m"
}

test "a double tap doesn't set the meter or move her" {
  set_time_limit(120s)
  tab = phone()
  is_touch = each(false, true)
  press_twice(tab, "Stretch the tape", is_touch)
  expect text_of(tab, "#rod-at, [aria-pressed=true]") == "1.60 m | 0.6 | 40"

  for at in [300, 500, 900] { count_at(tab, at) }
  tab.tap("Logbook")
  press_twice(tab, "Back to your gauging", is_touch)
  expect text_of(tab, "#counts-left, #time-left, #rod-at") == "11 | 13:50 | 9.00 m"
}

// Each part of the page that has buttons, and the way there from a gauging in that phase.
table Part  | phase: Phase | way: Str                    | selector: Str {
  masthead  | :wading      | ""                          | ".masthead"
  briefing  | :arriving    | ""                          | "main"
  kit       | :wading      | ""                          | "[aria-label='Field kit']"
  gaps      | :wading      | ""                          | "#gaps"
  finishing | :wading      | "Finish, and see the river" | "dialog"
  deleting  | :wading      | "Delete this station"       | "dialog"
  guide     | :wading      | "Field guide"               | "dialog"
  chooser   | :wading      | "Choose a river"            | "dialog"
  logbook   | :wading      | "Logbook"                   | "main"
  debrief   | :finished    | ""                          | ".onward"
  entries   | :finished    | "Logbook"                   | "main"
  old_entry | :finished    | "Logbook/Entry 1"           | "#old-entry"
}

fn open_part(tab: BrowserTab, part: Part) {
  counts = crossing([300, 500, 900], [:middle], 40)
  moves: List<Move> = match part.phase {
    :arriving => []
    :wading => counts
    :finished => counts + [Move.finish]
  }

  saves.plant(tab, saves.visit_after(tab, :run, 1, moves), is_heard: false)
  tab.reload()
  for label in part.way.split('/') {
    if not label.is_empty() { tab.click(label) }
  }

  wait(1s)
}

test "no button's second press acts on anything else, anywhere on the page" {
  set_time_limit(10m)
  tab = if each(true, false) { phone() } else { open_tab("/") }
  tab.set_frame_rate(10)
  var offenders = List<Text>()
  for part in Part.all {
    open_part(tab, part)
    buttons = "{part.selector} button"
    for label in tab.texts(css(buttons)).filter(label => not label.is_blank()) {
      button = css(buttons, text: label)
      tab.hover(button)
      (box, dialogs) = (tab.bounding_box(button), tab.count(css("dialog")))
      press(tab)
      wait(490ms)
      stayed_put = tab.is_visible(button)
        and tab.bounding_box(button) == box
        and tab.count(css("dialog")) == dialogs
      if not stayed_put {
        brought = tab.screen()
        press(tab)
        if tab.screen() != brought { offenders.push("{part.name}: {label}") }
      }

      open_part(tab, part)
    }
  }

  expect offenders == []
}

test "a double click on the far bank stretches the tape, and chooses no station" {
  tab = open_tab("/")
  driving.point_at(tab, 930.0)
  tab.double_click(role(:img, "The river"))
  expect text_of(tab, "#rod-at") == "1.60 m"
}

test "a second press counts once half a second has passed, or at another spot" {
  set_time_limit(120s)
  tab = phone()
  tab.hover("Stretch the tape")
  press(tab)
  if each(true, false) { wait(510ms) } else { tab.hover("0.2") }
  press(tab)
  expect text_of(tab, "[aria-pressed=true]") == "0.2 | 40"
}

test "quick taps all count on a control that stays put, on its neighbor and in the picture" {
  set_time_limit(120s)
  tab = phone()
  tab.tap("Stretch the tape")
  wait(1s)
  for _ in 0..3 { tab.tap("On 10 cm") }
  expect text_of(tab, "#rod-at") == "1.90 m"

  for at in [500, 530] { driving.tap_river(tab, at) }
  expect text_of(tab, "#rod-at") == "5.30 m"

  for (label, x) in [("20", tab.bounding_box("20").width - 10.0), ("40", 10.0)] {
    tab.finger_down(label, x, 15.0)
    tab.finger_up()
    expect text_of(tab, "[aria-pressed=true]") == "0.6 | {label}"
  }
}

test "a key still works straight after a press that was dropped" {
  tab = three_stations()
  tab.click("Delete this station")
  tab.double_click("Keep it")
  tab.press_in("On 10 cm", "enter")
  expect text_of(tab, "#rod-at") == "9.10 m"
}

test "a double click on a link doesn't follow the next one, which ending her count has brought" {
  tab = driving.resumed(:run, 1, fixtures.even_crossing(200, 920, 120, 40))
  tab.resize(1280, 1000)
  link = css("#guidance button")
  tab.click(link)
  (aimed_at, label) = (text_of(tab, "#rod-at"), tab.texts(link))
  tab.click(css("#count"))
  press_twice(tab, link, false)
  expect tab.texts(link).size == 1 and tab.texts(link) != label
  expect text_of(tab, "#rod-at") == aimed_at
}

test "a second tap doesn't move a slider that the first one uncovered" {
  set_time_limit(120s)
  tab = phone()
  tab.tap("Stretch the tape")
  wait(1s)
  tab.tap("Sound, then count")
  wait(3s)

  // This finds where the answer will be, and scrolls the slider to just there.
  tab.tap("Delete this station")
  answer = tab.bounding_box("Keep it")
  tab.press("escape")
  wait(1s)
  slider = tab.bounding_box("Place on the tape")
  tab.scroll_by(css("#count"), 0.0, slider.y + slider.height / 2.0 - answer.y - answer.height / 2.0)
  tab.tap("Delete this station")
  wait(1s)
  expect tab.bounding_box("Place on the tape").overlaps(answer)
  press_twice(tab, "Keep it", true)
  expect text_of(tab, "#rod-at") == "1.60 m"
}
