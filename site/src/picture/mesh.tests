import ../rules/crystal { Crystal, Seed }
import ../rules/positions { played_at_random }
import ./camera { Camera }

test "from straight above, each of the seed's columns shows one face, lowest first" {
  seed = Crystal(:small)
  lens = Camera { tilt: 90.0 }.lens(bounds(seed, :small), 600.0, 600.0)
  levels = back_to_front(surface(seed), lens).map(face => face.spot.level)
  expect levels == [0] + List.filled(8, 1) + List.filled(16, 2) + List.filled(24, 3)
}

test "the whole crystal fits the canvas from any side" (luck: u8, yaw: u16, tilt: u8) {
  seed = Seed.all[luck % 2]
  crystal = played_at_random(seed, luck, 48).crystal
  lens = Camera { yaw: F64(yaw), tilt: F64(tilt) }.lens(bounds(crystal, seed), 390.0, 420.0)
  for face in surface(crystal) {
    for point in outline(lens, face.spot, face.side) {
      expect 0.0 <= point.x <= 390.0 and 0.0 <= point.y <= 420.0
    }
  }
}
