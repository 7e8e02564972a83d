// Zooming and turning the view from above, which has to keep its levels.
import random
import test_tabs { wait }
import ./rules/grid { Spot }
import ./testing/digits
import ./testing/sight { level_at, sees_dot }
import ./testing/viewer { Viewer, canvas, desktop }

with test_tabs

fn is_from_above(person: Viewer) -> Bool {
  person.tab.attribute("View from above", "aria-pressed") == "true"
}

// One column from each of the seed's four terraces, where the viewer expects them to be.
fn readings(person: Viewer) -> List<Text> {
  [(1, 0), (-1, 2), (-3, -1), (0, -4)].map(((x, y)) => level_at(person, x, y))
}

const seed_levels: List<Text> = ["1", "2", "3", "4"]

test "an upright pinch from above makes the crystal larger, and keeps its levels" {
  var person = Viewer.for_two((390, 844), []).from_above()
  person.make(:pinch(0.0, -50.0, 1.3))
  person.rest()
  expect is_from_above(person) and readings(person) == seed_levels
}

test "a scroll on the way to the view from above ends there, zoomed" {
  set_time_limit(120s)
  var person = Viewer()
  person.start("Two people")
  person.make(:look_from_above)
  wait(400ms)
  person.make(:scroll_in_a_notch)
  person.rest()
  expect is_from_above(person) and readings(person) == seed_levels
}

test "the zoom keys keep the view from above, even on the way there" {
  tab = Viewer().tab
  tab.press("v")
  wait(400ms)
  tab.press(each("+", "-"))
  wait(2s)
  expect tab.attribute("View from above", "aria-pressed") == "true"
}

test "a drag from above turns the crystal, and keeps the levels if it goes no more than 20 up" {
  set_time_limit(120s)
  var person = Viewer.for_two(desktop, []).from_above()
  person.make(:drag(100.0, each(-1.0, -20.0)))
  person.rest()
  expect is_from_above(person) and readings(person) == seed_levels
}

test "a drag of 80 pixels up from above gives a slanted view, with no levels" {
  var person = Viewer.for_two(desktop, []).from_above()
  person.make(:drag(0.0, -80.0))
  person.rest()
  cube = Spot { x: 0, y: -4, level: 4 }
  expect not is_from_above(person) and sees_dot(person, cube)
  expect digits.number_at(person, person.point_in(cube, -0.27, 0.27, 0.5), 15.0) == ""
}

test "no pinch takes the levels away or turns the crystal, whichever way its fingers go" {
  set_time_limit(120s)
  var rng = random.new(each(0..4)), person = Viewer.for_two(desktop, []).from_above()
  for finger in 1..=2 {
    person.tab.finger_down(canvas(), 250.0 * F64(finger), 400.0, finger: finger)
  }

  for _ in 0..3 {
    (x, y) = (100.0 + 200.0 * rng.float(), 100.0 + 600.0 * rng.float())
    (right, down) = (250.0 * rng.float(), 200.0 * rng.float() - 100.0)
    person.tab.finger_move(canvas(), x + 250.0 + right, y + down, finger: 2)
    person.tab.finger_move(canvas(), x, y, finger: 1)
    expect is_from_above(person)
  }

  // A finger may slip as the other one lifts.
  person.tab.finger_move(canvas(), 500.0, 300.0, finger: 2)
  person.tab.finger_move(canvas(), 250.0, 300.0, finger: 1)
  person.tab.finger_up(finger: 2)
  person.tab.finger_move(canvas(), 250.0, 285.0, finger: 1)
  person.tab.finger_up(finger: 1)

  // The pinch may have met the zoom's limits, so the levels are read at one of those.
  person.make(:scroll_all_the_way_out)
  person.rest()
  expect is_from_above(person) and readings(person) == seed_levels
}

// Each is a drag's stops, in pixels above where it began.
const wanderings: List<List<F64>> = [
  [15.0, -15.0, 15.0, 0.0, 20.0],
  [-100.0, -30.0, 20.0, 21.0],
  [10.0, 20.0, 30.0, 15.0],
]

test "a drag from above tilts just when it has been more than 20 pixels above where it began" {
  set_time_limit(120s)
  var person = Viewer(), highest = 0.0
  person.make(:look_from_above)

  // The view may still be on its way, and an earlier drag doesn't count.
  wait(each(200ms, 2s))
  person.make(:drag(30.0, -15.0))
  person.tab.point_at(canvas(), 400.0, 400.0)
  person.tab.pointer_down()
  for i, up in each(wanderings) {
    person.tab.point_at(canvas(), 420.0 + 20.0 * F64(i), 400.0 - up)
    highest = max(highest, up)
    expect is_from_above(person) == (highest <= 20.0)
  }
}
