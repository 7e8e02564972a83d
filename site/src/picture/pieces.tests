import page { Rect }
import ../rules/crystal { Funnel }
import ../rules/game { Game }
import ../rules/grid { Column, Spot }
import ../rules/positions { played, played_at_random }
import ../rules/seeds { SeedNumber }
import ./camera { Camera, Lens, Point }
import ./fit

fn lens_on(game: Game, camera: Camera) -> Lens {
  fit.lens(camera, fit.bounds(game.crystal, :small), Rect {
    x: 0.0,
    y: 0.0,
    width: 600.0,
    height: 600.0,
  })
}

test "from straight above, each of the seed's columns shows one face, lowest first" {
  game = played([])
  drawn = back_to_front(of(game, false), lens_on(game, Camera { tilt: 90.0 }))
  levels = drawn.map(piece => piece.spot().level)
  expect levels == [0] + List.filled(8, 1) + List.filled(16, 2) + List.filled(24, 3)
}

test "the marks are on the lips of the terraces, around the rim, and on a rival's cube" {
  all = of(played([(3, 3)]), true)
  kinds =
    all.filter_map(piece => if piece is :opening(opening) { some(opening.kind) } else { none })
  expect kinds.count(kind => kind == :plain) == 4 + 12 + 23
  expect kinds.count(kind => kind == :cap) == 1
  expect kinds.count(kind => kind is :overhang(_)) == 28
}

test "an overhang's ledge juts out from the rim or, at a corner, from its neighbor" {
  game = played([(4, 3)])
  kinds = [(4, 2), (0, -4), (4, 4), (3, 0)].map(((x, y)) => opening_at(game, Column { x, y }).kind)
  expect kinds == [:overhang(:west), :overhang(:south), :overhang(:north), :plain]
}

test "every overhang has a wall to jut from" (luck: u16, cubes: u8, number: SeedNumber?) {
  game = played_at_random(Funnel.all[luck % 2], luck, cubes % 48, number: number)
  for column in game.legal_columns() {
    juts = opening_at(game, column).kind is :overhang(wall) and wall.rise == 0
    expect juts == (game.crystal.top(column) is none)
  }
}

// Walks in from the eye in tiny steps, until it's inside a cube.
fn first_cube_along_ray(game: Game, lens: Lens, point: Point) -> Spot? {
  (across, up) = ((point.x - lens.origin.x) / lens.scale, (lens.origin.y - point.y) / lens.scale)
  for step in 0..30_000 {
    depth = 15.0 - F64(step) / 1000.0
    spot = Spot {
      x: nearest(across * lens.right.x + up * lens.up.x + depth * lens.toward_eye.x),
      y: nearest(across * lens.right.y + up * lens.up.y + depth * lens.toward_eye.y),
      level: nearest(up * lens.up.z + depth * lens.toward_eye.z),
    }

    if game.crystal.has(spot) { return spot }
  }

  none
}

fn nearest(number: F64) -> Int { number.round().to_int_clamped() }

test "the cube that's drawn last at a point is the first that a ray meets" {
  game = played_at_random(:small, 7, 48)
  lens = lens_on(game, Camera { yaw: each(10.0, 130.0, 250.0), tilt: each(-30.0, 20.0, 56.0) })
  drawn = back_to_front(of(game, false), lens)
  for i in 0..16 {
    point = Point { x: 141.3 + 103.0 * F64(i % 4), y: 171.7 + 91.0 * F64(i / 4) }
    expect spot_at(drawn, lens, point) == first_cube_along_ray(game, lens, point)
  }
}

test "a dot that shows through the empty frame of another can be pointed at" {
  game = played([(0, 4), (0, 4), (0, 5)])
  lens = lens_on(game, Camera {})
  dot = Spot { x: 1, y: 4, level: 3 }
  drawn = back_to_front(of(game, true), lens)
  expect spot_at(drawn, lens, lens.top_of(dot)) == dot

  // Neither frame hides the seed's wall.
  expect cube_at(drawn, lens, lens.top_of(dot)) == dot.beside(:north)
}

// Whether the line from a dot to the eye touches a cube. It does if the stretches in which it's
// level with that cube, along each of the three axes, overlap.
fn is_behind(dot: Spot, cube: Spot, lens: Lens) -> Bool {
  axes = [
    (F64(cube.x - dot.x), lens.toward_eye.x),
    (F64(cube.y - dot.y), lens.toward_eye.y),
    (F64(cube.level - dot.level) - 0.5, lens.toward_eye.z),
  ]

  var enters = 0.1, leaves = 100.0
  for (distance, speed) in axes {
    (a, b) = ((distance - 0.5001) / speed, (distance + 0.5001) / speed)
    (enters, leaves) = (max(enters, min(a, b)), min(leaves, max(a, b)))
  }

  enters <= leaves
}

test "pointing at a dot that no cube hides picks that dot" (
  luck: u16,
  yaw: u16,
  tilt: u8,
  number: SeedNumber?,
) {
  game = played_at_random(Funnel.all[luck % 2], luck, 40, number: number)
  lens = lens_on(game, Camera { yaw: F64(yaw), tilt: F64(90 - tilt % 90) })
  drawn = back_to_front(of(game, true), lens)
  cubes = game.crystal.cubes()
  for piece in drawn {
    :opening(opening) = piece else continue
    if cubes.any(cube => is_behind(opening.deck, cube.spot, lens)) { continue }
    point = lens.top_of(opening.deck)
    picked = lens.top_of(spot_at(drawn, lens, point) else panic("there's a dot here"))

    // In a few views, two dots are at the very same point, and either will do.
    expect (picked.x - point.x).hypot(picked.y - point.y) < 0.001
  }
}
