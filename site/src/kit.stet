// Where her rod is and how her meter is set, and the work that she does with them. The settings are
// this tab's own, and aren't saved.
import ./count_show
import ./outing
import ./rules/gauging { Move, mark_spacing }
import ./rules/meter { CountSeconds, Height }
import ./rules/river { nearest }

// Where the trainee was last sent, which may be past the water's edge.
var wanted_at: Int? = none
pub var height = Height.middle
pub var seconds: CountSeconds = 40

pub live first_mark = outing.river.near_edge + mark_spacing
pub live last_mark = outing.river.far_edge - mark_spacing
pub live rod_at = (@wanted_at else outing.gauging.standing_at).clamp(@first_mark, @last_mark)
pub live station = outing.gauging.notebook.station(@rod_at)

live count_move = Move.count(@rod_at, @height, @seconds)
pub live count_refusal = outing.gauging.count_refusal(@rod_at, @height, @seconds)

pub fn stretch_tape() {
  outing.play(:stretch_tape)
  @wanted_at = outing.river.near_edge + 6 * mark_spacing
}

// Choosing a place is free. The wade is charged once she does some work there.
pub fn go_to(at: F64) {
  count_show.end()
  if outing.phase == :wading { @wanted_at = mark_spacing * nearest(at / F64(mark_spacing)) }
}

pub fn step(marks: Int) { go_to(F64(@rod_at + marks * mark_spacing)) }

pub fn sound() { outing.play(:sound(@rod_at)) }

pub fn set_height(chosen: Height) {
  count_show.end()
  @height = chosen
}

pub fn set_seconds(chosen: CountSeconds) { @seconds = chosen }

pub fn start_count() {
  if count_show.is_playing or @count_refusal is not none { return }

  // The sounding may show that it's too shallow.
  sound()
  if outing.gauging.refusal(@count_move) is not none { return }
  outing.play(@count_move)
  count_show.start()
}
