// A finger aims with one tap, and only a later one can place the cube.
import test_tabs { wait }
import ./rules/grid { Column, Spot }
import ./rules/opponent
import ./rules/record { Setup }
import ./testing/viewer { Viewer, canvas, deck, desktop, on_column }

with test_tabs

test "a tap where Place it is about to appear only aims, and a tap on that button then plays" {
  set_time_limit(120s)
  is_zoomed = each(false, true)
  var person = Viewer.on_touch_screen(if is_zoomed { (390, 844) } else { (375, 553) }).from_above()
  if is_zoomed { person.make(:pinch(100.0, 0.0, 1.25)) }
  wait(1s)

  // The "(4)" is a little below the dot.
  below = if is_zoomed { 0.0 } else { 0.29 }
  person.tap_at(person.point_in(Spot { x: 4, y: 5, level: 4 }, 0.0, below, 0.5))
  expect person.cubes_left() == ["24", "24"]
  expect person.caption() == "A cube at level 4. Your staircase grows from 0 to 1."
  person.tab.tap("Place it")
  expect person.saved().columns == [Column { x: 4, y: 5 }]
}

test "wherever a tap aims on a phone, it plays nothing" {
  set_time_limit(120s)
  var person = Viewer.on_touch_screen(each((375, 553), (844, 390))), aimed = 0
  person.load(Setup { seating: :two_people }, [])
  person = person.from_above()
  person.make(:pinch(40.0, 0.0, 1.5))
  wait(1s)
  box = person.tab.bounding_box(canvas())
  points = [0.25, 0.7, 0.95].flat_map(down => [0.1, 0.4, 0.7, 0.85].map(across => (across, down)))
  for (across, down) in points {
    // The center is refused, so choosing it takes Place it out of the way.
    person.tap(on_column(0, 0))
    person.tap_at((across * box.width, down * box.height))
    expect person.saved().columns == []
    if person.tab.is_visible("Place it") { aimed += 1 }
  }

  expect aimed >= 6
}

// The ways for a glassy cube to show, other than a tap.
type Aimer = mouse | arrow_key | hint

// The column that each of those is about to aim at, on a plain seed.
fn column_for(person: Viewer, aimer: Aimer) -> Column {
  if aimer != :hint { return Column { x: 1, y: 0 } }
  opponent.choose(person.saved().position(), :ruthless, 0) else panic("there's a move")
}

test "a touch doesn't place a cube that's only hovered over, or that's chosen while it lasts" {
  set_time_limit(120s)
  aimer = each(Aimer.all)
  person = Viewer.for_two(desktop, []).from_above()
  column = column_for(person, aimer)
  (x, y) = person.top_of(deck(person.saved().position(), column))
  if aimer == :mouse { person.tab.point_at(canvas(), x, y) }
  person.tab.finger_down(canvas(), x, y)
  if aimer != :mouse {
    person.tab.press(if aimer == :hint { "h" } else { "right" })
  }

  wait(200ms)
  expect person.caption().starts_with("A cube at level")
  person.tab.finger_up()
  wait(1s)
  expect person.saved().columns == []
  person.tap_at((x, y))
  expect person.saved().columns == [column]
}

test "a touch on Place it doesn't place a cube that's chosen while it lasts" {
  set_time_limit(120s)
  aimer = each(Aimer.arrow_key, Aimer.hint)
  person = Viewer.for_two(desktop, [])
  column = column_for(person, aimer)
  for key in ["right", "right"] { person.tab.press(key) }
  person.tab.finger_down("Place it", 30.0, 15.0)
  person.tab.press(if aimer == :hint { "h" } else { "left" })
  wait(200ms)
  person.tab.finger_up()
  wait(1s)
  expect person.saved().columns == []
  person.tab.tap("Place it")
  expect person.saved().columns == [column]
}

test "Place it can be pressed from the keyboard" {
  person = Viewer.for_two(desktop, [])
  person.tab.press("right")
  person.tab.press_in("Place it", each("enter", "space"))
  expect person.saved().columns == [Column { x: 1, y: 0 }]
}
