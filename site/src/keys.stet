// The keyboard's shortcuts for fieldwork.
import widgets/shortcuts { Command }
import ./kit
import ./outing
import ./rules/meter { Height }
import ./screen

pub type Shortcut = step(marks: Int) | sound | count | hold_at(Height)

pub const commands: List<Command<Shortcut>> = [
  Command { id: :step(1), label: "On 10 cm", keys: "right" },
  Command { id: :step(-1), label: "Back 10 cm", keys: "left" },
  Command { id: :step(5), label: "On 50 cm", keys: "shift+right" },
  Command { id: :step(-5), label: "Back 50 cm", keys: "shift+left" },
  Command { id: :sound, label: "Sound the depth", keys: "s" },
  Command { id: :count, label: "Count the turns", keys: "c" },
  Command { id: :hold_at(:upper), label: "Meter at 0.2", keys: "2" },
  Command { id: :hold_at(:middle), label: "Meter at 0.6", keys: "6" },
  Command { id: :hold_at(:lower), label: "Meter at 0.8", keys: "8" },
]

var listener = shortcuts.Listener()

pub fn press(event: KeyEvent) {
  if outing.phase != :wading or screen.showing != :river { return }
  shortcut = @listener.press(event, commands) else return
  match shortcut {
    :step(marks) => kit.step(marks)
    :sound => kit.sound()
    // A key that's held down would otherwise spend one count after another.
    :count => if not event.repeat { kit.start_count() }
    :hold_at(height) => kit.set_height(height)
  }
}
