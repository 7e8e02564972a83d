// The glassy cube, once a tap, the arrow keys or Hint has chosen its column.
import random
import test_tabs { wait }
import ./rules/game { Move }
import ./rules/grid { Spot }
import ./rules/opponent
import ./rules/positions { sample_game }
import ./rules/record { Setup }
import ./testing/sight { color_near, light, sees_dot }
import ./testing/viewer { Viewer, canvas, deck, desktop, phone }

with test_tabs

fn moves(person: Viewer) -> List<Move> { person.saved().position().moves }

fn gold_cube(spot: Spot) -> Move { Move { player: :gold, spot, is_cap: false } }

test "on a phone, a tap on a dot and one on the glassy cube's top place that cube" {
  (x, y, level) = each((4, 0, 5), (0, 4, 5), (0, -4, 5), (-3, 0, 4))
  cube = Spot { x, y, level }
  person = Viewer.for_two(phone, [])
  person.tap(cube.beside(:bottom))
  person.tap(cube)
  expect moves(person) == [gold_cube(cube)]
}

test "a click on the top of a hint's glassy cube places it" {
  set_time_limit(120s)
  person = Viewer.for_two(desktop, [])
  position = person.saved().position()
  hinted = opponent.choose(position, :ruthless, 0) else panic("there's a move")
  person.tab.click("Hint")
  wait(1s)
  person.click(position.crystal.next_spot(hinted))
  expect moves(person) == [gold_cube(position.crystal.next_spot(hinted))]
}

test "a tap or a click anywhere on the glassy cube places it, from any side and any height" {
  set_time_limit(120s)
  round = each(0..10)
  var rng = random.new(round), person = Viewer.for_two(phone, sample_game)
  position = person.saved().position()
  column = rng.choice(position.legal_columns()) else panic("there's a move")
  cube = position.crystal.next_spot(column)

  // The arrows start from the newest cube, at (-4, 0).
  person.tab.press("left")
  for _ in -5..column.x { person.tab.press("right") }
  for _ in 0..column.y.abs() {
    person.tab.press(if column.y < 0 { "up" } else { "down" })
  }

  person.make(:keys(rng.below(30), round))
  person.rest()

  // Near a corner, another column is the most likely to be behind the cube, or in front of it.
  corner = List.filled_by(3, _ => [-0.42, 0.42][rng.below(2)])
  point = person.point_in(cube, corner[0], corner[1], corner[2])
  if round % 2 == 0 { person.tap_at(point) } else { person.click_at(point) }
  expect moves(person)[6..].map(move => move.spot) == [cube]
}

// How many times its size a cube would have to be for its outline to reach a point.
fn size_to_reach(person: Viewer, cube: Spot, point: (F64, F64)) -> F64 {
  (x, y) = person.point_in(cube, 0.0, 0.0, 0.0)
  arms = [(0.5, 0.0, 0.0), (0.0, 0.5, 0.0), (0.0, 0.0, 0.5)].map(((east, south, up)) => {
    end = person.point_in(cube, east, south, up)
    (end.0 - x, end.1 - y)
  })

  sizes =
    arms.map(arm => area(arm, (point.0 - x, point.1 - y)) / arms.sum(other => area(arm, other)))
  max(sizes[0], max(sizes[1], sizes[2]))
}

fn area(a: (F64, F64), b: (F64, F64)) -> F64 { (a.0 * b.1 - a.1 * b.0).abs() }

test "choosing a cube puts out just the other dots that show through it while a mouse hovers" {
  set_time_limit(120s)
  var person = Viewer.for_two(desktop, sample_game), rng = random.new(1), put_out = 0
  person.make(:keys(each(0, 11), each(0, 1)))
  person.rest()
  position = person.saved().position()
  decks = position.legal_columns().map(column => deck(position, column))
  dots = decks.filter(spot => sees_dot(person, spot))
  for _ in 0..5 {
    aimed = rng.choice(dots) else panic("there's a dot in sight")
    cube = if position.crystal.has(aimed) { aimed.beside(:top) } else { aimed }
    sizes = dots.map(dot => (dot, size_to_reach(person, cube, person.top_of(dot))))

    // A dot that's right on the outline is neither in nor out.
    nearby = sizes.filter(((_, size)) => size < 0.92 or 1.08 < size < 3.0)
    person.hover(aimed)
    wait(1s)
    hovered = nearby.map(((dot, _)) => light(person.color_at(person.top_of(dot))))
    person.rest()
    person.tap(aimed)
    for i, (dot, size) in nearby {
      if size < 1.0 and dot != aimed {
        expect light(person.color_at(person.top_of(dot))) < hovered[i] - 30
        put_out += 1
      } else {
        expect light(person.color_at(person.top_of(dot))) == hovered[i]
      }
    }

    person.tab.press_in(canvas(), "escape")
  }

  expect put_out > 0
}

test "a tap on another dot moves the glassy cube, and a drag from that only turns the crystal" {
  person = Viewer.for_two(phone, [])
  cube = Spot { x: 0, y: 4, level: 5 }
  corner = Spot { x: 4, y: -4, level: 4 }
  person.tap(Spot { x: 4, y: 0, level: 4 })
  person.tap(cube.beside(:bottom))
  expect moves(person) == [] and sees_dot(person, corner)

  (x, y) = person.top_of(cube)
  person.tab.finger_down(canvas(), x, y)
  person.tab.finger_move(canvas(), x + 90.0, y)
  person.tab.finger_up()
  wait(1s)
  expect moves(person) == [] and not sees_dot(person, corner)
  person.tab.click("Place it")
  expect moves(person) == [gold_cube(cube)]
}

test "a tap off the crystal drops the aim, and so does a drag that starts off the glassy cube" {
  var person = Viewer.for_two(desktop, [])
  person.tap(Spot { x: 4, y: 0, level: 4 })
  expect person.tab.is_visible("Place it")
  if each(true, false) { person.tap_at((30.0, 150.0)) } else { person.make(:swipe(60.0, 0.0)) }
  expect moves(person) == [] and not person.tab.is_visible("Place it")
}

test "a tap just beside the glassy cube only aims anew" {
  person = Viewer.for_two(desktop, [])
  cube = Spot { x: 4, y: 0, level: 5 }
  person.tap(cube.beside(:bottom))
  person.tap_at(person.point_in(cube, 0.0, 0.6, -0.5))
  expect moves(person) == []
  person.tab.click("Place it")
  expect moves(person) == [gold_cube(cube.beside(:south))]
}

test "a hovering mouse reaches through its glassy cube, to the column behind" {
  person = Viewer.for_two(desktop, [])
  person.hover(Spot { x: 4, y: 0, level: 4 })
  person.click(Spot { x: 4, y: 0, level: 5 })
  expect moves(person) == [gold_cube(Spot { x: 4, y: -1, level: 5 })]
}

test "a white bead stands for a dot, so it's dark behind a chosen cube" {
  var person = Viewer.for_two(desktop, [(4, 1), (4, 0)])
  person.make(:keys(11, 0))
  person.rest()
  (step, cube) = (Spot { x: 4, y: 1, level: 5 }, Spot { x: 4, y: 0, level: 6 })
  person.hover(cube.beside(:bottom))
  wait(1s)
  expect color_near(person, step, -0.14, 0.0).r == 255
  person.rest()
  person.tap(cube.beside(:bottom))
  expect moves(person).size == 2 and color_near(person, step, -0.14, 0.0).r < 170
}

test "a tap on the chosen column's wall, well below the glassy cube, places that cube" {
  var person = Viewer.on_touch_screen((390, 844))
  person.load(Setup { seating: :two_people }, [(4, 4), (-4, 0)])
  person.tap(Spot { x: 4, y: 4, level: 5 })
  expect moves(person).size == 2

  // This is on the silver south wall, at level 3.
  box = person.tab.bounding_box(canvas())
  person.tap_at((210.0 - box.x, 594.0 - box.y))
  expect moves(person)[2..] == [gold_cube(Spot { x: 4, y: 4, level: 6 })]
}
