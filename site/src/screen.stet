// What this tab is showing. None of it is saved, and none of it touches the present gauging.

// The logbook opens at the entry that she has come back from, or else at its newest.
pub type Screen = river | logbook(from_entry: Int?) | entry(number: Int)

pub var showing = Screen.river

pub fn show_logbook() {
  if @showing is :entry(number) {
    @showing = :logbook(number)
    Window.focus("entry-{number}")
  } else {
    @showing = :logbook(none)
    Window.focus("logbook")
  }
}

pub fn show_entry(number: Int) {
  @showing = :entry(number)
  Window.focus("old-entry")
}

pub fn show_river() {
  @showing = :river
  Window.focus("open-logbook")
}
