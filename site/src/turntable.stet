// How the crystal is turned. Neither the rules nor the opponent can see any of this.
import extra/gestures
import ./picture/camera { Bounds, Camera }
import ./picture/mesh
import ./session

const degrees_per_pixel = 0.4
const quarter_turn = 90.0

// The camera glides from where it's shown toward its goal.
var shown = Camera {}
var goal = Camera {}

// The size of the canvas, in CSS pixels.
pub var width = 0.0
pub var height = 0.0

live needed_bounds = mesh.bounds(session.current.crystal, session.setup.seed)
var bounds = @needed_bounds

pub live lens = @shown.lens(@bounds, @width, @height)
pub live is_overhead = @goal.tilt == camera.overhead

pub fn prefers_stillness() -> Bool { Window.matches_media("(prefers-reduced-motion: reduce)") }

pub fn advance(seconds: F64) {
  share = if prefers_stillness() { 1.0 } else { 1.0 - (-9.0 * seconds).exp() }
  @shown = @shown.approach(@goal, share)
  @bounds = Bounds {
    ..@needed_bounds,
    radius: camera.ease(@bounds.radius, @needed_bounds.radius, share),
  }
}

pub fn resize(across: Int, down: Int) {
  @width = F64(across)
  @height = F64(down)
}

// The crystal stays under a hand that's dragging it, so this doesn't glide.
pub fn follow(motion: gestures.Motion) {
  turned = @shown.turned(-motion.dx * degrees_per_pixel, motion.dy * degrees_per_pixel)
  @shown = turned.zoomed(motion.scale)
  @goal = @shown
}

pub fn turn_left() { @goal = @goal.turned(quarter_turn, 0.0) }

pub fn turn_right() { @goal = @goal.turned(-quarter_turn, 0.0) }

pub fn toggle_overhead() {
  square = (@goal.yaw / quarter_turn).round() * quarter_turn
  slanted = Camera {}.turned(square, 0.0)
  @goal = if @is_overhead {
    slanted
  } else {
    Camera { yaw: square, tilt: camera.overhead, zoom: 1.15 }
  }
}
