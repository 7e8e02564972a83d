// How the crystal is turned. Neither the rules nor the opponent can see any of this.
import page { Rect }
import extra/gestures
import ./picture/camera { Camera }
import ./picture/fit { Bounds }
import ./session

const degrees_per_pixel = 0.4
const quarter_turn = 90.0
const degrees_per_key = 12.0
const zoom_per_key = 1.25
const spin_degrees_per_second = 12.0
const spin_tilt = 46.0

// From above, a drag may stray this many pixels up before it tilts the view.
const upward_slack = 20.0

// From above, a drag only turns the crystal at first, and `strayed` is how many pixels it has gone
// down meanwhile. A drag that's tilting goes on doing so, even if it comes back to the top.
data Drag { is_tilting: Bool = false, strayed: F64 = 0.0 }

type MotionKind = scroll | drag | pinch

table kind_of(pointer_count: Int) -> MotionKind {
  0    => :scroll
  1    => :drag
  else => :pinch
}

// The camera glides from where it's shown toward its goal.
var shown = Camera {}
var goal = Camera {}
var is_spinning = false

var drag = Drag {}

// The size of the canvas, in CSS pixels.
pub var width = 0.0
pub var height = 0.0

// The part of the canvas that an unzoomed crystal is fitted to.
var showcase = Rect { x: 0.0, y: 0.0, width: 0.0, height: 0.0 }

// The spread seldom changes, and the bounds are only worked out again when it or the crystal does.
live spread = fit.spread_for(@goal)
live needed_bounds = fit.bounds(session.current.crystal, session.setup.funnel, spread: @spread)
var bounds = @needed_bounds

pub live lens = fit.lens(@shown, @bounds, @showcase)

pub live is_overhead = @goal.tilt == camera.overhead

pub fn prefers_stillness() -> Bool { Window.matches_media("(prefers-reduced-motion: reduce)") }

// A spin lasts until someone turns the crystal for themselves.
pub fn set_spinning(spins: Bool) {
  if spins == @is_spinning or (spins and prefers_stillness()) { return }
  @is_spinning = spins
  @goal = if spins { Camera { yaw: @goal.yaw, tilt: spin_tilt } } else { slanted() }
}

pub fn advance(seconds: F64) {
  if @is_spinning and not prefers_stillness() {
    @goal = @goal.turned(spin_degrees_per_second * seconds, 0.0)
  }

  share = if prefers_stillness() { 1.0 } else { 1.0 - (-9.0 * seconds).exp() }
  @shown = @shown.approach(@goal, share)
  @bounds = Bounds {
    ..@needed_bounds,
    radius: camera.ease(@bounds.radius, @needed_bounds.radius, share),
  }
}

pub fn resize(across: Int, down: Int, room: Rect) {
  @width = F64(across)
  @height = F64(down)
  @showcase = room
}

fn steer(toward: Camera) {
  @goal = toward
  @is_spinning = false
}

pub fn begin_drag() { @drag = Drag {} }

pub fn follow(motion: gestures.Motion) {
  // From above, or on the way there, a pinch or a scroll neither tilts nor turns the view.
  spec is_pinch_or_scroll = motion.pointer_count != 1
  claim if old @goal.tilt == camera.overhead and is_pinch_or_scroll {
    @goal.tilt == camera.overhead and identical(@goal.yaw, old @goal.yaw)
  }

  match kind_of(motion.pointer_count) {
    :pinch | :scroll if @is_overhead => zoom_from_above(motion.scale)
    :drag if @is_overhead and not @drag.is_tilting => drag_from_above(motion.dx, motion.dy)
    else => move_freely(motion.dx, motion.dy, motion.scale)
  }
}

// The crystal stays under the hand that moves it, so this ends any glide.
fn move_freely(right: F64, down: F64, factor: F64) {
  @drag = Drag { is_tilting: true }
  @shown = @shown.turned(-right * degrees_per_pixel, down * degrees_per_pixel).zoomed(factor)
  steer(@shown)
}

// A glide to the view from above goes on, unless the drag strays far enough to tilt the crystal.
fn drag_from_above(right: F64, down: F64) {
  @drag.strayed += down
  if @drag.strayed < -upward_slack { return move_freely(right, @drag.strayed, 1.0) }
  @shown = @shown.turned(-right * degrees_per_pixel, 0.0)
  @goal.yaw = @shown.yaw
}

fn zoom_from_above(factor: F64) {
  (@shown, @goal) = (@shown.zoomed(factor), @goal.zoomed(factor))

  // A finger that outlasts a pinch has to stray before it tilts, like any drag from above.
  @drag.is_tilting = false
}

pub fn turn_left() { steer(@goal.turned(quarter_turn, 0.0)) }

pub fn turn_right() { steer(@goal.turned(-quarter_turn, 0.0)) }

pub fn swivel(left: Int, up: Int) {
  steer(@goal.turned(F64(left) * degrees_per_key, F64(up) * degrees_per_key))
}

pub fn zoom(steps: Int) { steer(@goal.zoomed(zoom_per_key.powi(steps))) }

pub fn toggle_overhead() {
  steer(if @is_overhead { slanted() } else { from_above() })
}

// Someone who plays from above is left there.
pub fn reset() {
  if not @is_overhead { steer(slanted()) }
}

fn slanted() -> Camera { Camera {}.turned(nearest_square_yaw(), 0.0) }

fn from_above() -> Camera { camera.from_above.turned(nearest_square_yaw(), 0.0) }

fn nearest_square_yaw() -> F64 { (@goal.yaw / quarter_turn).round() * quarter_turn }
