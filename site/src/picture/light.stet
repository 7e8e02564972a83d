// The colors of bismuth. They come from a thin film of oxide, so they shift as it's turned.
import ../rules/crystal { Sheen }
import ../rules/grid { Spot }
import ./camera { Lens, Vector }
import ./highlight { Highlight }
import ./mesh { Face }

// Each part goes from 0 to 255.
pub data Color { red: F64, green: F64, blue: F64 }

// `heat` and `rainbow` go from 0 to 1. The newest cube starts white hot. Rainbow light drifts with
// the `seconds`, and colors everything but the flaws and the steps of the `highlights`.
pub data Lighting {
  newest: Spot?,
  heat: F64,
  rainbow: F64,
  seconds: F64,
  highlights: List<Highlight>,
}

pub const white = rgb(0xffffff)
pub const night = rgb(0x0b0818)
const shadow = rgb(0x240a3c)
pub const rust = rgb(0xe0764a)
pub const glass = rgb(0x8f9bd0)
const tarnish = rgb(0x33261f)

const silver_film = [0xa9a4c6, 0xc47fbe, 0x8877cf, 0x6fb0b0].map(rgb)
const gold_film = [0xffd24a, 0xffa733, 0xffe680, 0xf5c02c].map(rgb)
const azure_film = [0x22b8ff, 0x2f7dff, 0x1fa0ff, 0x30dcf5].map(rgb)
const rainbow_film = [0xffd84d, 0xff8a3d, 0xf73f9e, 0x9a4dff, 0x3577ff, 0x1fd3ea, 0x52e88c].map(rgb)

fn rgb(hex: Int) -> Color {
  Color { red: F64(hex >> 16), green: F64((hex >> 8) & 255), blue: F64(hex & 255) }
}

pub fn Color.mix(self, other: Color, share: F64) -> Color {
  Color {
    red: @red + (other.red - @red) * share,
    green: @green + (other.green - @green) * share,
    blue: @blue + (other.blue - @blue) * share,
  }
}

pub fn Color.css(self, opacity: F64 = 1.0) -> Text {
  "rgb({@red.round()} {@green.round()} {@blue.round()} / {opacity})"
}

// Runs through the colors, and back to the first, once for each unit of phase.
fn cycle(colors: [Color], phase: F64) -> Color {
  along = phase.floor_mod(1.0) * F64(colors.size)
  index = along.floor().to_int_clamped(0, colors.size - 1)
  colors[index].mix(colors[(index + 1) % colors.size], along - F64(index))
}

pub fn tint(sheen: Sheen, phase: F64 = 0.0) -> Color {
  match sheen {
    :silver => cycle(silver_film, phase)
    :gold => cycle(gold_film, phase)
    :azure => cycle(azure_film, phase)
  }
}

// The color at one point of a face.
pub fn color_at(face: Face, at: Vector, lens: Lens, lighting: Lighting) -> Color {
  // A flaw has lost its film, so it's the same dull color in any light.
  if face.is_flawed {
    return if face.side == :top { tarnish } else { tarnish.mix(night, 0.35) }
  }

  slant = camera.normal(face.side).dot(lens.right)
  phase = 0.15 * at.z + 0.05 * at.dot(lens.right) + 0.03 * at.dot(lens.up) + 0.14 * slant
  var film = tint(face.sheen, phase: phase)
  if lighting.rainbow > 0.0 and not lighting.spares(face.spot) {
    film = film.mix(cycle(rainbow_film, phase + 0.04 * lighting.seconds), lighting.rainbow)
  }

  color = shadow.mix(film, brightness(face, at, slant))
  if face.spot == lighting.newest { color.mix(white, lighting.heat) } else { color }
}

fn Lighting.spares(self, spot: Spot) -> Bool {
  claim result == @highlights.flat_map(staircase => staircase.steps).has(spot)

  @highlights.any(staircase => staircase.steps.has(spot))
}

// The lamp is above the viewer's left shoulder. The seed darkens toward the bottom of the hollow,
// and so does each wall toward its foot, which makes the levels easier to tell apart.
fn brightness(face: Face, at: Vector, slant: F64) -> F64 {
  lit = if face.side == :top {
    1.0
  } else {
    0.62 - 0.2 * slant + 0.2 * (at.z - F64(face.spot.level))
  }

  if face.sheen == :silver { lit * min(0.5 + 0.11 * at.z, 1.0) } else { lit }
}

// How brightly a cube glints, from 0 to 1. Each flashes briefly, and out of step with its
// neighbors.
pub fn twinkle(spot: Spot, seconds: F64) -> F64 {
  offset = F64(37 * spot.x * spot.x + 91 * spot.y + 53 * spot.level + 17 * spot.x)
  0.8 * max((offset + 0.7 * seconds).sin(), 0.0).powi(40)
}
