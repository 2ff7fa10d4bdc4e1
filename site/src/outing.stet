// The page's state. It keeps only which river this is and the moves so far, and derives the rest.
import ./rules/channels { RiverNumber, generate }
import ./rules/gauging { Move, mark_spacing, replay }
import ./rules/reach { Reach }
import ./rules/river { nearest }

pub var reach = Reach.run
pub var number: RiverNumber = 1
var moves: List<Move> = []

// Where the trainee was last sent, which may be past the water's edge.
var wanted_at = 0

pub live river = generate(@reach, @number)
pub live gauging = replay(@reach, @river, @moves)
pub live phase = @gauging.phase

pub live first_mark = @river.near_edge + mark_spacing
pub live last_mark = @river.far_edge - mark_spacing
pub live rod_at = @wanted_at.clamp(@first_mark, @last_mark)
pub live station = @gauging.notebook.station(@rod_at)

fn play(move: Move) {
  if @gauging.refusal(move) is none { @moves.push(move) }
}

pub fn stretch_tape() {
  play(:stretch_tape)
  @wanted_at = @river.near_edge + 6 * mark_spacing
}

// Choosing a place is free. The wade is charged once she does some work there.
pub fn go_to(at: F64) {
  if @phase == :wading { @wanted_at = mark_spacing * nearest(at / F64(mark_spacing)) }
}

pub fn step(marks: Int) { go_to(F64(@rod_at + marks * mark_spacing)) }

pub fn sound() { play(:sound(@rod_at)) }
