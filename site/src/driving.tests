// Helpers for the page's tests. The page opens on Alder Run No. 1.
import test_tabs { BrowserTab, TestFile, css, open_blank_tab, open_tab, role, wait }
import ./rules/channels { RiverNumber }
import ./rules/entry { Entry }
import ./rules/gauging { Move }
import ./rules/meter { Height }
import ./rules/reach { Reach }
import ./rules/visit { Visit }
import ./saves

pub fn wading() -> BrowserTab {
  tab = open_tab("/")
  tab.set_frame_rate(10)
  tab.click("Stretch the tape")
  tab
}

// Opens the page as if she had already made these moves on it.
pub fn resumed(reach: Reach, number: RiverNumber, moves: [Move]) -> BrowserTab {
  tab = open_tab("/")
  saves.plant(tab, saves.visit_after(tab, reach, number, moves))
  tab.reload()
  tab
}

// Opens the page as if she had made these moves on a release from before the logbook.
pub fn resumed_from_before_logbook(reach: Reach, number: Int, moves: [Move]) -> BrowserTab {
  tab = open_tab("/")
  tab.store(:unsent, saves.visit_key, saves.text_before_logbook(reach, number, moves))
  tab.reload()
  tab
}

pub fn text_of(tab: BrowserTab, selector: Str) -> Text { tab.texts(css(selector)).join(" | ") }

// How many stars the debrief shows.
pub fn stars(tab: BrowserTab) -> Int { tab.count(css("#verdict .earned")) }

pub fn number_in(tab: BrowserTab, selector: Str, attribute: Str) -> F64 {
  text = tab.attribute(css(selector), attribute) else panic("there's no such attribute")
  text.to_float() else panic("the attribute isn't a number")
}

// Points at a place in the picture, which is 1,000 units wide.
pub fn point_at(tab: BrowserTab, x: F64) { tab.point_at(role(:img, "The river"), x, 244.0) }

pub fn count_at(tab: BrowserTab, at: Int) {
  tab.type("Place on the tape", "{at}")
  tab.click(css("#count"))
  wait(3s)
}

// Says yes, if she's asked.
pub fn delete_at(tab: BrowserTab, at: Int) {
  tab.type("Place on the tape", "{at}")
  tab.click("Delete this station")
  if tab.is_visible("Delete it") { tab.click("Delete it") }
}

pub fn three_stations() -> BrowserTab {
  tab = wading()
  for at in [300, 500, 900] { count_at(tab, at) }
  tab
}

pub fn box_of(tab: BrowserTab, selector: Str) -> List<F64> {
  ["x", "y", "width", "height"].map(attribute => number_in(tab, selector, attribute).round())
}

// Says yes, if she's asked.
pub fn finish(tab: BrowserTab) {
  tab.click("Finish, and see the river")
  if tab.is_visible("Finish anyway") { tab.click("Finish anyway") }
}

// Says yes, and fails unless she's asked.
pub fn finish_anyway(tab: BrowserTab) {
  tab.click("Finish, and see the river")
  tab.click("Finish anyway")
}

// Goes to a river of the kind that has this title.
pub fn visit(tab: BrowserTab, title: Str, number: Int = 1) {
  tab.click("Choose a river")
  tab.click(title)
  tab.type("River number", "{number}")
  tab.click("Go there")
}

table key_for(height: Height) -> Str {
  :upper  => "2"
  :middle => "6"
  :lower  => "8"
}

// Makes a plan's moves with the controls, and doesn't stay to watch the counts.
pub fn follow(tab: BrowserTab, plan: [Move]) {
  for move in plan {
    match move {
      :stretch_tape => tab.click("Stretch the tape")
      :sound(at) => {
        tab.type("Place on the tape", "{at}")
        tab.press("s")
      }
      :count(at, height, seconds) => {
        tab.type("Place on the tape", "{at}")
        tab.press(key_for(height))
        if not tab.is_visible(css("[aria-pressed=true]", text: "{seconds}")) {
          tab.click("{seconds}")
        }

        tab.press("c")
      }
      :delete(at) => delete_at(tab, at)
      :finish => finish(tab)
    }
  }
}

// Goes to a river, follows a plan there, and finishes.
pub fn gauge(tab: BrowserTab, title: Str, number: Int, plan: [Move]) {
  visit(tab, title, number: number)
  follow(tab, plan + [Move.finish])
}

// Opens the logbook, reads what matches, and goes back.
pub fn in_logbook(tab: BrowserTab, selector: Str) -> List<Text> {
  tab.click("Logbook")
  texts = tab.texts(css("#logbook {selector}"))
  tab.click("Back to your gauging")
  texts
}

// Opens the logbook, downloads it, and goes back.
pub fn download(tab: BrowserTab) -> TestFile {
  earlier = tab.downloads().size
  tab.click("Logbook")
  tab.click("Download the logbook")
  tab.click("Back to your gauging")
  [file] = tab.downloads()[earlier..] else panic("there isn't just one download")
  file
}

// The lines of logbook.csv, under its header.
pub fn csv_lines(tab: BrowserTab) -> List<Text> {
  download(tab).text().lines()[1..].map(line => "{line}")
}

// Opens the page with these entries in the logbook, which it then files.
pub fn with_entries(entries: [Entry]) -> BrowserTab {
  tab = open_tab("/")
  saves.plant(tab, Visit { latest: entries })
  tab.reload()
  tab
}

pub fn phone() -> BrowserTab {
  tab = open_blank_tab()
  tab.add_touch_screen()
  tab.resize(390, 800)
  tab.visit("/")
  tab.set_frame_rate(10)
  tab
}

// Where a mark on Alder Run No. 1's tape is in the picture.
pub fn picture_x(at: Int) -> F64 { 45.0 + 910.0 * F64(at) / 1070.0 }

pub fn tap_river(tab: BrowserTab, at: Int) {
  tab.finger_down(role(:img, "The river"), picture_x(at), 400.0)
  tab.finger_up()
}
