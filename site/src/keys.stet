// The keyboard.
import widgets/shortcuts { Command }
import ./aim
import ./session
import ./turntable

pub type Action =
  | aim(right: Int, down: Int)
  | hint
  | undo
  | turn_left
  | turn_right
  | overhead
  | swivel(left: Int, up: Int)
  | zoom(steps: Int)

// The help leaves these out of its sheet. On many keyboards, + is = with Shift.
const unlisted: List<Command<Action>> = [
  Command { id: :aim(0, -1), label: "Aim up", keys: "up" },
  Command { id: :aim(0, 1), label: "Aim down", keys: "down" },
  Command { id: :aim(-1, 0), label: "Aim left", keys: "left" },
  Command { id: :aim(1, 0), label: "Aim right", keys: "right" },
  Command { id: :zoom(1), label: "Zoom in", keys: "=" },
  Command { id: :zoom(1), label: "Zoom in", keys: "shift+plus" },
]

pub const listed: List<Command<Action>> = [
  Command { id: :turn_left, label: "Turn left", keys: "q" },
  Command { id: :turn_right, label: "Turn right", keys: "e" },
  Command { id: :swivel(1, 0), label: "Turn a little left", keys: "a" },
  Command { id: :swivel(-1, 0), label: "Turn a little right", keys: "d" },
  Command { id: :swivel(0, 1), label: "Look from higher up", keys: "w" },
  Command { id: :swivel(0, -1), label: "Look from lower down", keys: "s" },
  Command { id: :zoom(1), label: "Zoom in", keys: "plus" },
  Command { id: :zoom(-1), label: "Zoom out", keys: "-" },
  Command { id: :overhead, label: "View from above", keys: "v" },
  Command { id: :hint, label: "Hint", keys: "h" },
  Command { id: :undo, label: "Undo", keys: "mod+z" },
]

var listener = shortcuts.Listener()

pub fn press(event: KeyEvent) {
  command = @listener.press(event, unlisted + listed) else return
  match command {
    :aim(right, down) => aim.nudge(right, down)
    :hint => aim.suggest()
    :undo => session.undo()
    :turn_left => turntable.turn_left()
    :turn_right => turntable.turn_right()
    :swivel(left, up) => turntable.swivel(left, up)
    :zoom(steps) => turntable.zoom(steps)
    :overhead => turntable.toggle_overhead()
  }
}
