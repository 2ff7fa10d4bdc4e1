import ./gauging { Gauging, mark_spacing }
import ./meter { shortest_count }
import ./strips { Strip, Vertical }

// The station that the page suggests for a flagged strip.
pub fn station_to_try(gauging: Gauging, strip: Strip) -> Int? {
  // She's never sent where she's bound to be refused.
  claim if result is some(at) { gauging.could_count(at, :middle, 10) }

  at = try relief_for(strip)
  if gauging.count_refusal(at, :middle, shortest_count) is none { at } else { none }
}

// Where another station would take the most off a strip, which is halfway across the wider of its
// two gaps. There's none if its neighbors are on the very next marks.
pub fn relief_for(strip: Strip) -> Int? {
  at = strip.vertical.at
  boundary = if at - strip.from > strip.to - at { strip.from } else { strip.to }
  if (boundary - at).abs() < mark_spacing { return none }
  boundary - boundary % mark_spacing
}

expect relief_for(Strip { from: 185, to: 205, vertical: Vertical { at: 200 } }) == 180
expect relief_for(Strip { from: 195, to: 215, vertical: Vertical { at: 200 } }) == 210
expect relief_for(Strip { from: 195, to: 205, vertical: Vertical { at: 200 } }) is none
