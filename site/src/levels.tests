// The levels in the view from above, as they're read back from the canvas.
import test_tabs
import ./hands
import ./reader
import ./rules/grid { Spot }
import ./viewer { Viewer, desktop, phone }

with test_tabs

fn from_above(size: (Int, Int), moves: [(Int, Int)]) -> Viewer {
  var person = Viewer.for_two(size, moves)
  person.make(:look_from_above)
  person.rest()
  person
}

// A level is in its column's southwest corner.
fn level_at(person: Viewer, x: Int, y: Int) -> Text {
  corner = person.point_in(Spot { x, y, level: 0 }, -0.27, 0.27, 0.5)
  reader.number_at(person.tab, corner, max(0.24 * person.cube_width(), 9.0))
}

test "the 3 under the sample game's thread can be read after each quarter turn" {
  set_time_limit(120s)
  var person = from_above(each(desktop, phone), hands.sample_game)
  for _ in 0..=4 {
    expect (level_at(person, 1, 3), level_at(person, 1, 2)) == ("3", "3")
    person.make(:turn_left)
    person.rest()
  }
}
