// The overhangs' ledges, as they're read back from the canvas.
import test_tabs { TestColor }
import ./rules/grid { Spot }
import ./testing/sight { light, sees_dot }
import ./testing/viewer { Viewer, desktop, phone }

with test_tabs

fn color_in(person: Viewer, spot: Spot, east: F64, south: F64, up: F64) -> TestColor {
  (x, y) = person.point_in(spot, east, south, up)
  person.color_at((x.floor() + 0.5, y.floor() + 0.5))
}

test "a near overhang's dot is on a ledge with a lit top and a shaded side, unlike the wall" {
  set_time_limit(120s)
  person = Viewer.for_two(each(desktop, phone), [])
  for x in -3..=3 {
    spot = Spot { x, y: 5, level: 4 }
    wall = light(color_in(person, spot, 0.0, -0.5, -1.2))
    expect sees_dot(person, spot)
    expect light(color_in(person, spot, 0.0, -0.3, 0.5)) > wall + 60
    expect light(color_in(person, spot, 0.3, -0.25, 0.3)) < wall - 30
  }
}

test "a ledge reaches from its wall to beyond its dot, and is gone from above" {
  var person = Viewer.for_two(desktop, [])
  spot = Spot { x: 0, y: -5, level: 4 }
  places = [0.42, -0.2, -0.38]
  expect places.map(south => color_in(person, spot, 0.0, south, 0.5).a > 128) == [true, true, false]
  person = person.from_above()
  expect color_in(person, spot, 0.0, -0.2, 0.5).a == 0
}

test "a dot that's behind a ledge still shows through it" {
  person = Viewer.for_two(desktop, [(0, 4), (0, 4), (0, 5)], funnel: :small)
  dot = Spot { x: 1, y: 4, level: 3 }
  beside = [-0.16, 0.16].map(east => light(color_in(person, dot, east, 0.0, 0.5)))
  expect beside.all(other => light(color_in(person, dot, 0.0, 0.0, 0.5)) > other + 60)
}
