// Where things should be on the canvas. This uses nothing from picture/, so that a mistake in the
// page's own camera shows up.
import test_tabs { BoundingBox }
import ../rules/grid { Spot }
import ../rules/record { Record }

// It starts as the opening view of the large seed, which is 15 cubes across.
pub data Projection {
  showcase: BoundingBox,
  yaw: F64 = 36.0,
  tilt: F64 = 56.0,
  zoom: F64 = 1.0,
  middle_level: F64 = 4.5,
  radius: F64 = 7.5,
}

// The view is centered on the top of the seed's rim, and pulls back from a wide or tall crystal.
pub fn Projection.fit(edit self, game: Record) {
  @middle_level = F64(game.setup.funnel.terraces) + 0.5
  @radius = 0.0
  for cube in game.position().crystal.cubes() {
    (x, y, height) = (F64(cube.spot.x), F64(cube.spot.y), F64(cube.spot.level) - @middle_level)
    @radius = max(@radius, 1.5 * min(max(x.abs(), y.abs()) + 1.0, 5.0))
    @radius = max(@radius, (x * x + y * y + height * height).sqrt() + 0.9)
  }
}

pub fn Projection.drag(edit self, right: F64, down: F64) {
  @yaw -= 0.4 * right
  if @tilt < 90.0 or down < -20.0 { @tilt += 0.4 * down }
}

pub fn Projection.look_from_above(edit self) {
  (@yaw, @tilt, @zoom) = ((@yaw / 90.0).round() * 90.0, 90.0, 1.15)
}

pub fn Projection.middle(self) -> (F64, F64) {
  (@showcase.x + @showcase.width / 2.0, @showcase.y + @showcase.height / 2.0)
}

// From above, the view also pulls back from the fifth terrace's corners as they swing out.
pub fn Projection.cube_width(self) -> F64 {
  yaw = @yaw.to_radians()
  is_askew = @tilt == 90.0 and @yaw.floor_mod(90.0) != 0.0
  corners = if is_askew { 2.5 + 5.0 * (yaw.cos().abs() + yaw.sin().abs()) } else { 0.0 }
  @zoom * min(@showcase.width, @showcase.height) / (2.0 * max(@radius, corners))
}

pub fn Projection.point_in(self, cube: Spot, east: F64, south: F64, up: F64) -> (F64, F64) {
  (x, y, height) = (F64(cube.x) + east, F64(cube.y) + south, F64(cube.level) + up - @middle_level)
  (yaw, tilt) = (@yaw.to_radians(), @tilt.to_radians())
  (right, near) = (x * yaw.cos() - y * yaw.sin(), x * yaw.sin() + y * yaw.cos())
  down = near * tilt.sin() - height * tilt.cos()
  (@middle().0 + right * @cube_width(), @middle().1 + down * @cube_width())
}
