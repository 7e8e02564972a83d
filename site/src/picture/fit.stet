// Fits the crystal to the showcase, which is the part of the canvas that stage.css leaves for it.
import page { Rect }
import ../rules/crystal { Crystal, Funnel }
import ../rules/grid
import ./camera { Camera, Lens, Point }

// A cube's corners are √3 / 2 of its width from its center. This is that, rounded up.
const cube_radius = 0.9

// The room that's left around a terrace, as a share of its distance from the center. From a slant,
// that takes in its corners, which are √2 times as far out as its sides. From above, it allows for
// the cubes' own width and for the closer zoom.
const terrace_margin = 0.5

// The spread comes in over this many degrees of tilt, so that an unsteady drag doesn't make the
// view jump.
const spread_degrees = 8.0

// A ball around the crystal's axis that has to stay in view. A ball fits however it's turned.
pub data Bounds { level: F64, radius: F64 }

// The view from above is framed closely, so it has to allow for the corners of a turned crystal.
// This is how many times wider they make it.
pub fn spread_for(seen_by: Camera) -> F64 {
  yaw = seen_by.yaw.to_radians()
  steepness = max(1.0 - (camera.overhead - seen_by.tilt) / spread_degrees, 0.0)
  1.0 + steepness * (yaw.cos().abs() + yaw.sin().abs() - 1.0)
}

// The ball is level with the top of the seed's rim, and holds every cube. It also leaves room for
// the next terrace, so that its dots are in view, and the view seldom has to pull back.
pub fn bounds(crystal: Crystal, funnel: Funnel, spread: F64 = 1.0) -> Bounds {
  level = F64(funnel.terraces) + 0.5
  var radius = 0.0
  for cube in crystal.cubes() {
    at = camera.center(cube.spot)
    next_terrace = min(max(at.x.abs(), at.y.abs()) + 1.0, F64(grid.radius))
    radius = max(radius, (spread + terrace_margin) * next_terrace)
    radius = max(radius, at.x.hypot(at.y).hypot(at.z - level) + cube_radius)
  }

  Bounds { level, radius }
}

// The ball is in the middle of the showcase, and just fits it at a zoom of 1.
pub fn lens(seen_by: Camera, ball: Bounds, showcase: Rect) -> Lens {
  scale = seen_by.zoom * min(showcase.width, showcase.height) / (2.0 * ball.radius)
  below_middle = ball.level * seen_by.tilt.to_radians().cos() * scale
  origin = Point {
    x: showcase.width / 2.0 + showcase.x,
    y: showcase.height / 2.0 + below_middle + showcase.y,
  }

  seen_by.lens(origin, scale)
}
