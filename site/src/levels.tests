// The levels in the view from above, as they're read back from the canvas.
import test_tabs
import ./rules/grid { Column, Spot }
import ./rules/positions { flaws_of_217, random_moves, sample_game, towers }
import ./testing/sight { level_at, sees_dot }
import ./testing/viewer { Viewer, desktop, on_column, phone }

with test_tabs

test "a column shows its top cube's level, and an empty one with no dot shows none" {
  set_time_limit(120s)
  person = Viewer.for_two(desktop, sample_game).from_above()
  columns = [(0, 0), (0, 1), (0, 3), (4, 4), (0, -4), (5, 0)]
  expect columns.map(((x, y)) => level_at(person, x, y)) == ["0", "2", "4", "4", "5", ""]
  expect not sees_dot(person, Spot { x: 5, y: 0, level: 4 })
}

test "an overhang shows the level that its cube would have, in brackets until that's grown" {
  set_time_limit(120s)
  person = Viewer.for_two(each(desktop, phone), sample_game).from_above()
  expect level_at(person, 5, 1) == "(4)"
  person.click(Spot { x: 5, y: 1, level: 4 })
  person.rest()
  expect level_at(person, 5, 1) == "4"
}

test "a small seed's overhangs are a level lower" {
  person = Viewer.for_two(desktop, [], funnel: :small).from_above()
  expect level_at(person, 4, 0) == "(3)"
}

test "the 3 under the sample game's thread can be read after each quarter turn" {
  set_time_limit(120s)
  var person = Viewer.for_two(each(desktop, phone), sample_game).from_above()
  for _ in 0..=4 {
    expect (level_at(person, 1, 3), level_at(person, 1, 2)) == ("3", "3")
    person.make(:turn_left)
    person.rest()
  }
}

test "no thread, bead, frame or cursor hides a level, however the crystal is turned" {
  set_time_limit(180s)
  round = each(0..8)
  moves = if round < 4 { random_moves(round, 40) } else { towers() }
  var person = Viewer.for_two([phone, desktop][round % 2], moves).from_above()
  for _ in 0..round % 4 { person.make(:turn_left) }
  person.make(:keys([0, 1, 2, 5, 4, 4, 0, 6][round], 0))

  // This leaves the cursor on a cube at or beside the newest.
  for key in ["left", "right"] { person.tab.press(key) }
  person.rest()

  position = person.saved().position()
  tops = position.crystal.uncovered(:gold) + position.crystal.uncovered(:azure)
  readings = tops.map(top => (top, level_at(person, top.x, top.y)))
  expect readings.filter(((top, reading)) => reading != "{top.level}") == []

  // Nothing is nearer to the canvas's edge than the overhangs.
  overhangs = position.legal_columns().filter(column => position.crystal.top(column) is none)
  expect overhangs.filter(column => level_at(person, column.x, column.y) != "(4)") == []
}

test "a corner's level stays on the canvas when the crystal is turned halfway to the next side" {
  var person = Viewer.for_two(phone, [(5, -4)]).from_above()
  person.make(:keys(4, 0))
  person.rest()
  expect level_at(person, 5, -5) == "(4)"
}

test "on a phone's smallest cubes, no overhang's level runs into one on the rim" {
  set_time_limit(180s)
  var person = Viewer.for_two(phone, towers()).from_above()
  person.make(:keys(each(8, 13, 15, 16, 22, 23), 0))
  person.rest()
  silver = person.saved().position().crystal.uncovered(:silver)
  expect silver.filter(top => top.level == 4 and level_at(person, top.x, top.y) != "4") == []
}

test "flaws and spurs show their levels, and a flaw has no dot" {
  set_time_limit(120s)
  person = Viewer.for_two(each(desktop, phone), [], seed_number: 217).from_above()
  expect flaws_of_217.map(((x, y)) => level_at(person, x, y)) == ["1", "2", "2", "3", "3", "3"]
  expect [(4, -2), (-2, -1), (5, -3)].map(((x, y)) => level_at(person, x, y)) == ["5", "4", "4"]
  expect not flaws_of_217.any(((x, y)) => sees_dot(person, on_column(x, y)))
  expect sees_dot(person, on_column(1, -2))
}
