// The second half of a double click or tap does nothing to what the first half brought there.
import test_tabs { BrowserTab, css, open_tab, role, wait }
import ./driving { count_at, phone, text_of, three_stations }
import ./rules/fixtures { crossing }
import ./rules/gauging { Move, Phase }

with test_tabs

// Presses whatever is under the pointer. Chromium counts these singly, as it does a person's slower
// taps. A test's own taps come close together in real time, so it counts those as a double.
fn press(tab: BrowserTab) {
  tab.pointer_down()
  tab.pointer_up()
}

fn press_twice(tab: BrowserTab, target: Str, is_touch: Bool) {
  tab.hover(target)
  box = tab.bounding_box(target)
  for _ in 0..2 {
    if is_touch {
      top = tab.bounding_box(css("html")).y
      tab.finger_down(css("html"), box.x + box.width / 2.0, box.y + box.height / 2.0 - top)
      tab.finger_up()
    } else {
      press(tab)
    }

    wait(400ms)
  }
}

test "a double click on an answer doesn't move her, and one on a step takes two" {
  set_time_limit(120s)
  tab = three_stations()
  tab.type("Place on the tape", "500")
  for (question, answer) in [
    ("Finish, and see the river", "Keep wading"),
    ("Delete this station", "Keep it"),
    ("Delete this station", "Delete it"),
  ] {
    tab.click(question)
    tab.double_click(answer)
    expect text_of(tab, "#rod-at") == "5.00 m"
  }

  tab.click("Sound, then count")
  wait(3s)
  expect text_of(tab, "#total, #counts-left, #time-left") == "2.545 m³/s | 10 | 12:20"
  tab.double_click("On 10 cm")
  expect text_of(tab, "#rod-at") == "5.20 m"
}

test "a double tap doesn't set the meter or move her" {
  set_time_limit(120s)
  tab = phone()
  is_touch = each(false, true)
  press_twice(tab, "Stretch the tape", is_touch)
  expect text_of(tab, "#rod-at, [aria-pressed=true]") == "1.60 m | 0.6 | 40"

  for at in [300, 500, 900] { count_at(tab, at) }
  tab.tap("Logbook")
  press_twice(tab, "Back to your gauging", is_touch)
  expect text_of(tab, "#counts-left, #time-left, #rod-at") == "11 | 13:50 | 9.00 m"
}

// Each part of the page that has buttons, and the way there from a gauging in that phase.
table Part  | phase: Phase | way: Str                    | selector: Str {
  masthead  | :wading      | ""                          | ".masthead"
  briefing  | :arriving    | ""                          | "main"
  kit       | :wading      | ""                          | "[aria-label='Field kit']"
  gaps      | :wading      | ""                          | "#gaps"
  finishing | :wading      | "Finish, and see the river" | "dialog"
  deleting  | :wading      | "Delete this station"       | "dialog"
  guide     | :wading      | "Field guide"               | "dialog"
  chooser   | :wading      | "Choose a river"            | "dialog"
  logbook   | :wading      | "Logbook"                   | "main"
  debrief   | :finished    | ""                          | ".onward"
  entries   | :finished    | "Logbook"                   | "main"
  old_entry | :finished    | "Logbook/Entry 1"           | "#old-entry"
}

fn open_part(tab: BrowserTab, part: Part) {
  counts = crossing([300, 500, 900], [:middle], 40)
  moves: List<Move> = match part.phase {
    :arriving => []
    :wading => counts
    :finished => counts + [Move.finish]
  }

  tab.store(:unsent, "stream-gauging.visit", driving.saved_visit(:run, 1, moves), is_heard: false)
  tab.reload()
  for label in part.way.split('/') {
    if not label.is_empty() { tab.click(label) }
  }

  wait(1s)
}

test "no button's second press acts on anything else, anywhere on the page" {
  set_time_limit(10m)
  tab = if each(true, false) { phone() } else { open_tab("/") }
  tab.set_frame_rate(10)
  var offenders = List<Text>()
  for part in Part.all {
    open_part(tab, part)
    buttons = "{part.selector} button"
    for label in tab.texts(css(buttons)).filter(label => not label.is_blank()) {
      button = css(buttons, text: label)
      tab.hover(button)
      (box, dialogs) = (tab.bounding_box(button), tab.count(css("dialog")))
      press(tab)
      wait(490ms)
      stayed_put = tab.is_visible(button)
        and tab.bounding_box(button) == box
        and tab.count(css("dialog")) == dialogs
      if not stayed_put {
        brought = tab.screen()
        press(tab)
        if tab.screen() != brought { offenders.push("{part.name}: {label}") }
      }

      open_part(tab, part)
    }
  }

  expect offenders == []
}

test "a double click on the far bank stretches the tape, and chooses no station" {
  tab = open_tab("/")
  driving.point_at(tab, 930.0)
  tab.double_click(role(:img, "The river"))
  expect text_of(tab, "#rod-at") == "1.60 m"
}
