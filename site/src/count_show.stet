// A count is saved as it starts, so that nothing can give it back. This plays it out on the meter
// afterward, and saves nothing.
import ./headset
import ./kit
import ./outing

// A count plays this many times faster than life, but always outlasts a double click, whose second
// half would otherwise spend another.
const time_lapse = 25.0
const shortest_show_seconds = 0.6

// How much of the count she has watched, from zero to one.
pub var progress = 1.0
pub live is_playing = @progress < 1.0

// The count that's on the meter, whether it's still playing or not.
pub live count = outing.saved_count(kit.rod_at, kit.height)

pub fn start() { @progress = 0.0 }

// Moving on during a count skips the rest of the show.
pub fn end() { @progress = 1.0 }

task play {
  run while @is_playing

  var last_frame = await Window.next_frame()
  loop {
    now = await Window.next_frame()
    advance((now - last_frame) / 1000.0)
    last_frame = now
  }
}

fn advance(elapsed: F64) {
  shown = @count else return end()
  show_seconds = max(F64(shown.seconds) / time_lapse, shortest_show_seconds)
  reached = min(@progress + elapsed / show_seconds, 1.0)
  turns = F64(shown.turns)
  if (turns * reached).floor() > (turns * @progress).floor() { headset.click() }
  @progress = reached
}
