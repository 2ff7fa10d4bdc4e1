// The present gauging. Only its river and its moves are saved, and the rest is derived from them.
import ./archive
import ./count_show
import ./records
import ./rules/channels { generate }
import ./rules/debrief { Debrief }
import ./rules/gauging { Move, replay }
import ./rules/meter { Count, Height }
import ./rules/visit { Visit }
import ./slots

pub live saved_visit = slots.visit.value
pub live reach = slots.visit.value.reach
pub live number = slots.visit.value.number
pub live river = generate(@reach, @number)
live moves = slots.visit.value.moves

// This has every saved move. It's private, since it would give away a count that she's watching.
live as_saved = replay(@reach, @river, @moves)

// The gauging as the page shows it, which leaves that count out until its show is over.
pub live gauging = if count_show.is_playing {
  replay(@reach, @river, @moves[..@moves.size - 1])
} else {
  @as_saved
}

pub live phase = @gauging.phase
pub live tally = @gauging.tally()
pub live wide_gaps = @gauging.notebook.wide_gaps()
pub live can_go_on = @gauging.can_go_on()

// This is for the meter, which alone shows a count that she's still watching.
pub fn saved_count(at: Int, height: Height) -> Count? {
  @as_saved.notebook.station(at)?.count(height)
}

pub fn play(move: Move) {
  if @as_saved.refusal(move) is none { slots.visit.change(it => it.moves.push(move)) }
}

pub fn delete_station(at: Int, seen: Visit) {
  count_show.end()
  slots.visit.change(it => it.delete_station(at, seen))
}

pub fn finish() {
  count_show.end()
  (filed, date) = (archive.filed, archive.today())
  slots.visit.change(it => it.finish(filed, date))
  records.note_stars(@reach, Debrief(@gauging).stars())
}
