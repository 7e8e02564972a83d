import ../rules/positions { played_at_random }
import ../rules/seeds { SeedNumber }
import ./mesh
import ./pieces

const upright = Rect { x: 0.0, y: 0.0, width: 390.0, height: 420.0 }
const square = Rect { x: 0.0, y: 0.0, width: 400.0, height: 400.0 }

test "the whole crystal fits the canvas from any side" (
  luck: u8,
  yaw: u16,
  tilt: u8,
  number: SeedNumber?,
) {
  funnel = Funnel.all[luck % 2]
  crystal = played_at_random(funnel, luck, 48, number: number).crystal
  fitted = lens(Camera { yaw: F64(yaw), tilt: F64(tilt) }, bounds(crystal, funnel), upright)
  for face in mesh.surface(crystal) {
    for point in mesh.outline(fitted, face.spot, face.side) {
      expect 0.0 <= point.x <= 390.0 and 0.0 <= point.y <= 420.0
    }
  }
}

test "every cube and dot is on the canvas, in each view that the buttons give" (
  luck: u16,
  cubes: u8,
  quarters: u8,
  number: SeedNumber?,
) {
  funnel = Funnel.all[luck % 2]
  game = played_at_random(funnel, luck, cubes % 49, number: number)
  for view in [Camera {}, camera.from_above] {
    fitted = lens(view.turned(90.0 * F64(quarters), 0.0), bounds(game.crystal, funnel), square)
    for piece in pieces.of(game, true) {
      points = match piece {
        :face(face) => mesh.outline(fitted, face.spot, face.side)
        :opening(opening) => [fitted.top_of(opening.deck)]
      }

      expect points.all(point => 0.0 <= point.x <= 400.0 and 0.0 <= point.y <= 400.0)
    }
  }
}

test "from above, each column with a level is wholly on the canvas, however it's turned" (
  luck: u16,
  cubes: u8,
  yaw: u16,
  number: SeedNumber?,
) {
  funnel = Funnel.all[luck % 2]
  game = played_at_random(funnel, luck, cubes % 49, number: number)
  view = camera.from_above.turned(F64(yaw), 0.0)
  fitted = lens(view, bounds(game.crystal, funnel, spread: spread_for(view)), square)
  points = pieces.of(game, true).flat_map(piece => mesh.outline(fitted, piece.spot(), :top))
  expect points.all(point => 0.0 <= point.x <= 400.0 and 0.0 <= point.y <= 400.0)
}
