import ../rules/crystal { Funnel }
import ../rules/positions { played_at_random }
import ../rules/seeds { SeedNumber }
import ./camera { Camera }

test "the whole crystal fits the canvas from any side" (
  luck: u8,
  yaw: u16,
  tilt: u8,
  number: SeedNumber?,
) {
  funnel = Funnel.all[luck % 2]
  crystal = played_at_random(funnel, luck, 48, number: number).crystal
  lens = Camera { yaw: F64(yaw), tilt: F64(tilt) }.lens(bounds(crystal, funnel), 390.0, 420.0)
  for face in surface(crystal) {
    for point in outline(lens, face.spot, face.side) {
      expect 0.0 <= point.x <= 390.0 and 0.0 <= point.y <= 420.0
    }
  }
}
