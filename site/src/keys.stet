// The keyboard.
import widgets/shortcuts { Command }
import ./aim
import ./session
import ./turntable

pub type Action = aim(right: Int, down: Int) | hint | undo | turn_left | turn_right | overhead

const arrows: List<Command<Action>> = [
  Command { id: :aim(0, -1), label: "Aim up", keys: "up" },
  Command { id: :aim(0, 1), label: "Aim down", keys: "down" },
  Command { id: :aim(-1, 0), label: "Aim left", keys: "left" },
  Command { id: :aim(1, 0), label: "Aim right", keys: "right" },
]

pub const letters: List<Command<Action>> = [
  Command { id: :turn_left, label: "Turn left", keys: "q" },
  Command { id: :turn_right, label: "Turn right", keys: "e" },
  Command { id: :overhead, label: "View from above", keys: "v" },
  Command { id: :hint, label: "Hint", keys: "h" },
  Command { id: :undo, label: "Undo", keys: "mod+z" },
]

var listener = shortcuts.Listener()

pub fn press(event: KeyEvent) {
  command = @listener.press(event, arrows + letters) else return
  match command {
    :aim(right, down) => aim.nudge(right, down)
    :hint => aim.suggest()
    :undo => session.undo()
    :turn_left => turntable.turn_left()
    :turn_right => turntable.turn_right()
    :overhead => turntable.toggle_overhead()
  }
}
