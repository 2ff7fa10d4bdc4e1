// What this tab is showing. None of it is saved, and none of it touches the present gauging.

pub type Screen = river | logbook

pub var showing = Screen.river

pub fn show_logbook() {
  @showing = :logbook
  Window.focus("logbook")
}

pub fn show_river() {
  @showing = :river
  Window.focus("open-logbook")
}
