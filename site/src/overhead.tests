// Zooming and turning the view from above, which has to keep its levels.
import test_tabs { wait }
import ./hands { canvas }
import ./levels { from_above, level_at }
import ./reader
import ./rules/grid { Spot }
import ./viewer { Viewer, desktop }

with test_tabs

fn is_from_above(person: Viewer) -> Bool {
  person.tab.attribute("View from above", "aria-pressed") == "true"
}

// One column from each of the seed's four terraces, where the viewer expects them to be.
fn readings(person: Viewer) -> List<Text> {
  [(1, 0), (-1, 2), (-3, -1), (0, -4)].map(((x, y)) => level_at(person, x, y))
}

const seed_levels: List<Text> = ["1", "2", "3", "4"]

test "an upright pinch from above makes the crystal larger, and keeps its levels" {
  var person = from_above((390, 844), [])
  person.spread_fingers(0.0, -50.0, 1.3)
  expect is_from_above(person) and readings(person) == seed_levels
}

test "a scroll on the way to the view from above ends there, zoomed" {
  set_time_limit(120s)
  var person = Viewer()
  hands.start(person.tab, "Two people")
  person.make(:look_from_above)
  wait(400ms)
  person.make(:scroll_in_a_notch)
  person.rest()
  expect is_from_above(person) and readings(person) == seed_levels
}

test "a drag from above turns the crystal, and keeps the levels if it goes no more than 20 up" {
  set_time_limit(120s)
  var person = from_above(desktop, [])
  person.make(:drag(100.0, each(-1.0, -20.0)))
  person.rest()
  expect is_from_above(person) and readings(person) == seed_levels
}

test "a drag of 80 pixels up from above gives a slanted view, with no levels" {
  var person = from_above(desktop, [])
  person.make(:drag(0.0, -80.0))
  person.rest()
  cube = Spot { x: 0, y: -4, level: 4 }
  expect not is_from_above(person) and person.sees_dot(cube)
  expect reader.number_at(person.tab, person.point_in(cube, -0.27, 0.27, 0.5), 15.0) == ""
}
