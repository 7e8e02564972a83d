// The glassy cube, once a tap, the arrow keys or Hint has chosen its column.
import test_tabs { wait }
import ./hands
import ./rules/game { Move }
import ./rules/grid { Spot }
import ./rules/opponent
import ./viewer { Viewer, desktop, phone }

with test_tabs

fn moves(person: Viewer) -> List<Move> { hands.saved(person.tab).position().moves }

fn gold_cube(spot: Spot) -> Move { Move { player: :gold, spot, is_cap: false } }

test "on a phone, a tap on a dot and one on the glassy cube's top place that cube" {
  (x, y, level) = each((4, 0, 5), (0, 4, 5), (0, -4, 5), (-3, 0, 4))
  cube = Spot { x, y, level }
  person = Viewer.for_two(phone, [])
  person.tap(cube.beside(:bottom))
  person.tap(cube)
  expect moves(person) == [gold_cube(cube)]
}

test "a click on the top of a hint's glassy cube places it" {
  set_time_limit(120s)
  person = Viewer.for_two(desktop, [])
  position = hands.saved(person.tab).position()
  hinted = opponent.choose(position, :ruthless, 0) else panic("there's a move")
  person.tab.click("Hint")
  wait(1s)
  person.click(position.crystal.next_spot(hinted))
  expect moves(person) == [gold_cube(position.crystal.next_spot(hinted))]
}
