// What a viewer sees on the canvas, read back from its pixels.
import test_tabs { TestColor }
import ../rules/grid { Column, Spot }
import ./digits
import ./viewer { Viewer, on_column }

// A bead is white where its step is a legal move.
pub type Bead = missing | dark | white

// From 0 for black or for empty canvas, to 765 for white.
pub fn light(color: TestColor) -> Int { (color.r + color.g + color.b) * color.a / 255 }

// The color at this many cube widths across the screen from the middle of a cube's top face.
pub fn color_near(person: Viewer, spot: Spot, right: F64, down: F64) -> TestColor {
  (x, y) = person.top_of(spot)
  person.color_at((x + right * person.cube_width(), y + down * person.cube_width()))
}

// A few pixels of a desktop's picture, once it has come to rest.
pub fn glance(person: Viewer) -> List<TestColor> {
  person.rest()
  List.filled_by(8, i => person.color_at((190.0 + 70.0 * F64(i), 170.0 + 63.0 * F64(i))))
}

pub fn sees_dot(person: Viewer, spot: Spot) -> Bool {
  color = person.color_at(person.top_of(spot))
  color.a > 128 and min(color.r, min(color.g, color.b)) > 200
}

// From above, the sheen of a column's top, or "air". This looks beside any mark that's on it.
pub fn sheen_at(person: Viewer, x: Int, y: Int) -> Text {
  color = color_near(person, on_column(x, y), 0.17, -0.31)
  if color.a < 255 { return "air" }
  if color.r > color.b + 90 { "gold" } else if color.b > color.r + 120 { "azure" } else { "silver" }
}

// This looks beside the bead's number.
pub fn bead_at(person: Viewer, step: Spot) -> Bead {
  found = light(color_near(person, step, -max(0.14, 4.8 / person.cube_width()), 0.0))
  if found < 120 { :dark } else if found > 740 { :white } else { :missing }
}

pub fn bead_number_at(person: Viewer, step: Spot) -> Text {
  digits.number_at(person, person.top_of(step), 1.25 * max(0.21 * person.cube_width(), 7.0))
}

// From above, a cube's level is in its southwest corner. An overhang's is under its dot or over it,
// whichever is nearer to that corner.
pub fn level_at(person: Viewer, x: Int, y: Int) -> Text {
  (column, width) = (Column { x, y }, person.cube_width())
  reach = max(0.27, 8.0 / width)
  var place = person.point_in(column.at(0), -reach, reach, 0.5)
  if person.saved().position().crystal.top(column) is none {
    (dot, gap) = (person.top_of(column.at(0)), max(0.27 * width, 7.5))
    place = (dot.0, if place.1 < dot.1 { dot.1 - gap } else { dot.1 + gap })
  }

  digits.number_at(person, place, max(0.24 * width, 9.0))
}
