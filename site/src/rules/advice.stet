import ./gaps { Gap }
import ./gauging { Gauging, mark_spacing }
import ./meter { shortest_count }
import ./strips { Strip, Vertical }

// The station that the page suggests for a flagged strip.
pub fn station_to_try(gauging: Gauging, strip: Strip) -> Int? {
  // She's never sent where she's bound to be refused.
  claim if result is some(at) { gauging.could_count(at, :middle, 10) }

  offered(gauging, try relief_for(strip))
}

// The station that the page suggests for a wide gap.
pub fn station_in_gap(gauging: Gauging, gap: Gap) -> Int? {
  require 0 <= gap.from <= gap.to

  // It's the last mark that isn't past the gap's middle, just when she could count there.
  spec mark = (gap.from + gap.to) / 20 * 10
  claim result == if gauging.could_count(mark, :middle, 10) { some(mark) } else { none }

  middle = (gap.from + gap.to) / 2
  offered(gauging, middle - middle % mark_spacing)
}

fn offered(gauging: Gauging, at: Int) -> Int? {
  if gauging.count_refusal(at, :middle, shortest_count) is none { at } else { none }
}

// Where another station would take the most off a strip, which is halfway across the wider of its
// two gaps. There's none if its neighbors are on the very next marks.
pub fn relief_for(strip: Strip) -> Int? {
  at = strip.vertical.at
  boundary = if at - strip.from > strip.to - at { strip.from } else { strip.to }
  if (boundary - at).abs() < mark_spacing { return none }
  boundary - boundary % mark_spacing
}

expect relief_for(Strip { from: 185, to: 205, vertical: Vertical { at: 200 } }) == 180
expect relief_for(Strip { from: 195, to: 215, vertical: Vertical { at: 200 } }) == 210
expect relief_for(Strip { from: 195, to: 205, vertical: Vertical { at: 200 } }) is none
