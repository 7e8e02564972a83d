// Where the crystal is seen from, and where that puts things on the canvas.
import ../rules/grid { Side, Spot }

// A point of the lattice, in cube widths, with z going up. Cubes are centered on whole numbers.
pub data Vector { x: F64, y: F64, z: F64 }

// A point of the canvas, in CSS pixels.
pub data Point { x: F64, y: F64 }

// Both angles are in degrees.
pub data Camera { yaw: F64 = 36.0, tilt: F64 = 56.0, zoom: F64 = 1.0 }

// The tilt that looks straight down.
pub const overhead = 90.0

pub const from_above = Camera { yaw: 0.0, tilt: overhead, zoom: 1.15 }

// A camera that has been fitted to a canvas. It has no perspective.
pub data Lens { right: Vector, up: Vector, toward_eye: Vector, origin: Point, scale: F64 }

pub fn center(spot: Spot) -> Vector {
  Vector { x: F64(spot.x), y: F64(spot.y), z: F64(spot.level) }
}

pub fn normal(side: Side) -> Vector {
  Vector { x: F64(side.dx), y: F64(side.dy), z: F64(side.rise) }
}

pub fn Vector.dot(self, other: Vector) -> F64 { @x * other.x + @y * other.y + @z * other.z }

pub fn Vector.toward(self, side: Side, distance: F64) -> Vector {
  way = normal(side)
  Vector { x: @x + way.x * distance, y: @y + way.y * distance, z: @z + way.z * distance }
}

// The point that's this share of the way to another.
pub fn Point.mix(self, other: Point, share: F64) -> Point {
  Point { x: @x + (other.x - @x) * share, y: @y + (other.y - @y) * share }
}

pub fn Point.distance_to(self, other: Point) -> F64 { (other.x - @x).hypot(other.y - @y) }

pub fn Point.nearest_on_line(self, a: Point, b: Point) -> Point {
  if a == b { return a }
  (dx, dy) = (b.x - a.x, b.y - a.y)
  a.mix(b, ((@x - a.x) * dx + (@y - a.y) * dy) / (dx * dx + dy * dy))
}

pub fn Camera.turned(self, around: F64, upward: F64) -> Camera {
  Camera { ..self, yaw: @yaw + around, tilt: (@tilt + upward).clamp(-60.0, overhead) }
}

pub fn Camera.zoomed(self, factor: F64) -> Camera {
  Camera { ..self, zoom: (@zoom * factor).clamp(0.7, 2.2) }
}

pub fn Camera.approach(self, goal: Camera, share: F64) -> Camera {
  Camera {
    yaw: ease(@yaw, goal.yaw, share),
    tilt: ease(@tilt, goal.tilt, share),
    zoom: ease(@zoom, goal.zoom, share),
  }
}

// This lands exactly on the goal in the end, so that the picture comes to rest.
pub fn ease(from: F64, goal: F64, share: F64) -> F64 {
  if (goal - from).abs() < 0.005 { goal } else { from + (goal - from) * share }
}

// The lattice's origin is drawn at `origin`, and a cube is `scale` pixels wide. fit.stet finds
// both.
pub fn Camera.lens(self, origin: Point, scale: F64) -> Lens {
  (yaw, tilt) = (@yaw.to_radians(), @tilt.to_radians())
  Lens {
    right: Vector { x: yaw.cos(), y: -yaw.sin(), z: 0.0 },
    up: Vector { x: -yaw.sin() * tilt.sin(), y: -yaw.cos() * tilt.sin(), z: tilt.cos() },
    toward_eye: Vector { x: yaw.sin() * tilt.cos(), y: yaw.cos() * tilt.cos(), z: tilt.sin() },
    origin,
    scale,
  }
}

pub fn Lens.project(self, at: Vector) -> Point {
  Point { x: @origin.x + at.dot(@right) * @scale, y: @origin.y - at.dot(@up) * @scale }
}

// Where the middle of a cube's top face is drawn.
pub fn Lens.top_of(self, spot: Spot) -> Point { @project(center(spot).toward(:top, 0.5)) }

pub fn Lens.sees(self, side: Side) -> Bool { normal(side).dot(@toward_eye) > 0.001 }
