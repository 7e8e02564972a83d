// The flaws, as they're read back from the canvas.
import test_tabs { TestColor, css }
import ./rules/grid { Column, Spot }
import ./rules/positions { flaws_of_217, random_moves }
import ./testing/viewer { Viewer, desktop, phone }

with test_tabs

fn is_tarnish(color: TestColor) -> Bool { color.a == 255 and color.b < color.r < 70 }

fn is_rust(color: TestColor) -> Bool { color.r > 140 and color.r > color.g + 50 > color.b + 50 }

// Whether a cube's top is mostly tarnish, with rust showing through it.
fn looks_flawed(person: Viewer, cube: Spot) -> Bool {
  colors = List.filled_by(25, i => {
    person.color_at(person.point_in(cube, 0.13 * F64(i % 5 - 2), 0.13 * F64(i / 5 - 2), 0.5))
  })

  colors.count(is_tarnish) >= 8 and colors.any(is_rust)
}

// Seed 217 before its first move, or finished and in rainbow light.
fn look_at_217(size: (Int, Int), is_finished: Bool) -> Viewer {
  moves = random_moves(4, if is_finished { 48 } else { 0 }, number: 217)
  person = Viewer.for_two(size, moves, seed_number: 217)
  person.rest()
  expect person.tab.is_visible(css(".stage.rainbow")) == is_finished
  person
}

test "from above, just the six flaws are tarnished and cracked, on any screen and in any light" {
  set_time_limit(180s)
  person = look_at_217(each(desktop, phone), each(false, true)).from_above()
  inner = grid.all_columns().filter(column => column.terrace() <= 3)
  flawed = inner.filter(column => looks_flawed(person, column.at(0)))
  expect Set.of(flawed) == Set.of(flaws_of_217.map(((x, y)) => Column { x, y }))
}

test "from a slant, a flaw that's in sight is tarnished and cracked too" {
  set_time_limit(120s)
  person = look_at_217(each(desktop, phone), each(false, true))
  expect looks_flawed(person, Spot { x: 0, y: -2, level: 2 })
  expect not looks_flawed(person, Spot { x: 0, y: -3, level: 3 })
}

test "a flaw's walls are tarnished, and those beside it aren't" {
  person = look_at_217(desktop, false)
  walls = [-1, 0, 1].map(x => person.point_in(Spot { x, y: -2, level: 2 }, -0.3, 0.5, -0.25))
  expect walls.map(wall => is_tarnish(person.color_at(wall))) == [false, true, false]
}
