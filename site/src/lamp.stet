// The light on the crystal: the glow of the newest cube, the highlighted staircases, and the
// rainbow at the end of a game.
import ./picture/camera
import ./picture/highlight
import ./picture/light { Lighting }
import ./session
import ./turntable

const seconds_to_cool = 0.9

var heat = 0.0
var rainbow = 0.0
var seconds_in_rainbow = 0.0
var wants_rainbow = true

live newest = session.current.moves.last()?.spot
live highlights = highlight.of(session.current)

pub live is_rainbow = session.outcome is not none and @wants_rainbow

pub live lighting = Lighting {
  newest: @newest,
  heat: @heat,
  rainbow: @rainbow,
  seconds: @seconds_in_rainbow,
  highlights: @highlights,
}

task light_each_move {
  restart on @newest

  @heat = 1.0
  @wants_rainbow = true
}

task show_off {
  restart on @is_rainbow

  turntable.set_spinning(@is_rainbow)
}

pub fn toggle_rainbow() { @wants_rainbow = not @wants_rainbow }

pub fn advance(seconds: F64) {
  @heat = max(@heat - seconds / seconds_to_cool, 0.0)
  @rainbow =
    camera.ease(@rainbow, if @is_rainbow { 1.0 } else { 0.0 }, 1.0 - (-3.0 * seconds).exp())
  if @is_rainbow and not turntable.prefers_stillness() { @seconds_in_rainbow += seconds }
}
