// The page's state. Of the present gauging, it saves only which river this is and the moves so far,
// and derives the rest.
import ./archive
import ./headset
import ./records
import ./rules/channels { generate }
import ./rules/debrief { Debrief }
import ./rules/gauging { Move, mark_spacing, replay }
import ./rules/meter { CountSeconds, Height }
import ./rules/river { nearest }
import ./rules/visit { Visit }
import ./slots

// A count plays this many times faster than life, but always outlasts a double click, whose second
// half would otherwise spend another.
const time_lapse = 25.0
const shortest_show_seconds = 0.6

// Where the trainee was last sent, which may be past the water's edge.
var wanted_at: Int? = none
pub var height = Height.middle
pub var seconds: CountSeconds = 40

// A count is saved as it starts, so that nothing can give it back. This is how much of it she has
// watched, from zero to one.
pub var count_progress = 1.0
pub live is_counting = @count_progress < 1.0

pub live saved_visit = slots.visit.value
pub live reach = slots.visit.value.reach
pub live number = slots.visit.value.number
pub live river = generate(@reach, @number)
live moves = slots.visit.value.moves
live booked = replay(@reach, @river, @moves)

// The page leaves out a count that she's still watching, or the notebook would give away its end.
pub live gauging = if @is_counting {
  replay(@reach, @river, @moves[..@moves.size - 1])
} else {
  @booked
}

pub live phase = @gauging.phase
pub live tally = @gauging.tally()
pub live wide_gaps = @gauging.notebook.wide_gaps()
pub live can_go_on = @gauging.can_go_on()

pub live first_mark = @river.near_edge + mark_spacing
pub live last_mark = @river.far_edge - mark_spacing
pub live rod_at = (@wanted_at else @gauging.standing_at).clamp(@first_mark, @last_mark)
pub live station = @gauging.notebook.station(@rod_at)
pub live booked_count = if @station is some(station) { station.count(@height) } else { none }

// Only the meter shows a count that she's still watching.
pub live meter_count = @booked.notebook.station(@rod_at)?.count(@height)

live count_move = Move.count(@rod_at, @height, @seconds)
pub live count_refusal = @gauging.count_refusal(@rod_at, @height, @seconds)

fn play(move: Move) {
  if @booked.refusal(move) is none { slots.visit.change(it => it.moves.push(move)) }
}

pub fn stretch_tape() {
  play(:stretch_tape)
  @wanted_at = @river.near_edge + 6 * mark_spacing
}

// Choosing a place is free. The wade is charged once she does some work there.
pub fn go_to(at: F64) {
  end_count()
  if @phase == :wading { @wanted_at = mark_spacing * nearest(at / F64(mark_spacing)) }
}

pub fn step(marks: Int) { go_to(F64(@rod_at + marks * mark_spacing)) }

pub fn sound() { play(:sound(@rod_at)) }

pub fn delete_station(at: Int, seen: Visit) {
  end_count()
  slots.visit.change(it => it.delete_station(at, seen))
}

pub fn set_height(chosen: Height) {
  end_count()
  @height = chosen
}

pub fn set_seconds(chosen: CountSeconds) { @seconds = chosen }

pub fn start_count() {
  if @is_counting or @count_refusal is not none { return }

  // The sounding may show that it's too shallow.
  sound()
  if @gauging.refusal(@count_move) is not none { return }
  play(@count_move)
  @count_progress = 0.0
}

// Moving on during a count skips the rest of the show.
pub fn end_count() { @count_progress = 1.0 }

pub fn finish() {
  end_count()
  (filed, date) = (archive.filed, archive.today())
  slots.visit.change(it => it.finish(filed, date))
  records.note_stars(@reach, Debrief(@gauging).stars())
}

task watch_count {
  run while @is_counting

  var last_frame = await Window.next_frame()
  loop {
    now = await Window.next_frame()
    advance_count((now - last_frame) / 1000.0)
    last_frame = now
  }
}

fn advance_count(elapsed: F64) {
  count = @meter_count else return end_count()
  show_seconds = max(F64(count.seconds) / time_lapse, shortest_show_seconds)
  progress = min(@count_progress + elapsed / show_seconds, 1.0)
  turns = F64(count.turns)
  if (turns * progress).floor() > (turns * @count_progress).floor() { headset.click() }
  @count_progress = progress
}
