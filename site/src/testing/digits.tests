// Reads numbers off the canvas, by comparing its pixels with the shapes below. Those follow
// DejaVu Sans Bold, so they may need redrawing where the system's font is very different.
import test_tabs { TestColor }
import ./viewer { Viewer, canvas }

const alphabet = "0123456789()"

// A digit fills the first seven rows, and a bracket the first four columns.
const shapes = [
  ".+##+. +###.. +###+. +###+. ..+##. +####+ .+###+ +####+ .####. .+##+. ..##.. ##....",
  "##++#+ ++##.. ++.+#+ ...+#+ ..###. +#+... .#+.++ .+++#+ +#..#+ +#++#+ .+#+.. +#+...",
  "##..## ..##.. ...+#+ ...+#+ .++##. +###+. +#.... ...##. +#..#+ #+.+#+ .##... .##...",
  "##..## ..##.. ..+##. .+###. +#.##. ++++#+ +#+##+ ..+#+. .####. +#++## .##... .##...",
  "##..## ..##.. .+#+.. ...+#+ #++##+ ....#+ +#++## ..+#.. +#..#+ +++##+ .##... .##...",
  "##++#+ .+##+. +#++.. +..+#+ ###### +..+#+ +#+.#+ .+#+.. +#..#+ .+++#+ .##... .##...",
  ".+##+. +####+ +####+ ####+. ...##. +###+. .+###. .+#... .####. +###+. .+#+.. +#+...",
  "...... ...... ...... ...... ...... ...... ...... ...... ...... ...... ..##.. ##....",
]

const numbers = ["0", "1", "2", "3", "4", "5", "6", "7", "8", "9", "10", "(2)", "(3)", "(4)", "(5)"]

// A whole number is at least this much like its shape. One with a thread across it is less so.
const least_likeness = 0.7

// The light that ink and paper have to differ by, out of 255.
const least_contrast = 70.0

// Its place is from the middle of the number.
data Pixel { right: F64, down: F64, light: F64 }

// The number that's written around this point, in a font of this many pixels. It's "" if there's
// nothing to see, and "?" if it can't be read.
pub fn number_at(person: Viewer, point: (F64, F64), size: F64) -> Text {
  pixels = pixels_around(person, point, size)
  middle = pixels.filter(pixel => pixel.right.hypot(pixel.down) < 0.4 * size)
  lights = middle.sorted_by(pixel => pixel.light)
  if lights[lights.size - 1].light - lights[0].light < least_contrast { return "" }

  var best = "?", best_score = 0.0
  for number in numbers {
    rows = shapes.map(row => number.bytes.map(char => row_of(char, row)).join(""))
    for i in 0..15 {
      shift = (F64(i % 3 - 1) / 2.0, F64(i / 3 - 2) / 2.0)
      found = likeness(pixels, rows, shift, size.round())

      // A "(4)" has a perfect "4" in it, so the longer reading gets a head start.
      score = found + 0.08 * F64(number.size)
      if found >= least_likeness and score > best_score { (best, best_score) = (number, score) }
    }
  }

  best
}

fn row_of(char: u8, row: Str) -> Text {
  from = 7 * (alphabet.find(char) else panic("every character has a shape"))
  if char.is_digit() { "{row[from..from + 6]}." } else { "{row[from..from + 4]}." }
}

fn pixels_around(person: Viewer, point: (F64, F64), size: F64) -> List<Pixel> {
  (wide, high) = ((0.9 * size).to_int_clamped(0, 99), (0.5 * size + 1.0).to_int_clamped(0, 99))
  box = person.tab.bounding_box(canvas())
  var pixels = List<Pixel>()
  for row in -high..=high {
    for column in -wide..=wide {
      (x, y) = (point.0.floor() + F64(column) + 0.5, point.1.floor() + F64(row) + 0.5)
      is_on_canvas = 0.0 <= x < box.width.floor() and 0.0 <= y < box.height.floor()
      light = if is_on_canvas { luminance(person.color_at((x, y))) } else { 0.0 }
      pixels.push(Pixel { right: x - point.0, down: y - point.1, light })
    }
  }

  pixels
}

fn luminance(color: TestColor) -> F64 {
  F64((3 * color.r + 6 * color.g + color.b) * color.a) / 2550.0
}

// How closely the light follows the shape's ink, from 0 to 1, whether that's light or dark.
fn likeness(pixels: [Pixel], rows: [Text], shift: (F64, F64), size: F64) -> F64 {
  width = rows[0].size - 1
  var samples = List<(F64, F64)>()
  for pixel in pixels {
    column = (pixel.right - shift.0) / (0.099 * size) + F64(width - 1) / 2.0
    row = ((pixel.down - shift.1) / (0.108 * size) + 3.5).floor().to_int_clamped()
    if not (-1.25 <= column <= F64(width) + 0.25 and -1 <= row <= 7) { continue }
    (left, share) = (column.floor().to_int_clamped(), column.floor_mod(1.0))
    ink = (1.0 - share) * ink_at(rows, row, left) + share * ink_at(rows, row, left + 1)
    samples.push((ink, pixel.light))
  }

  count = F64(samples.size)
  means = (samples.sum(pair => pair.0) / count, samples.sum(pair => pair.1) / count)
  centered = samples.map(((ink, light)) => (ink - means.0, light - means.1))
  spread = centered.sum(pair => pair.0 * pair.0) * centered.sum(pair => pair.1 * pair.1)
  centered.sum(pair => pair.0 * pair.1).abs() / spread.sqrt()
}

fn ink_at(rows: [Text], row: Int, column: Int) -> F64 {
  line = rows.get(row) else return 0.0
  match line.bytes.get(column) {
    some('#') => 1.0
    some('+') => 0.5
    else => 0.0
  }
}
