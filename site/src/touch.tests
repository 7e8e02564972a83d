// A finger aims with one tap, and only a later one can place the cube.
import test_tabs { wait }
import ./hands
import ./rules/grid { Column, Spot }
import ./viewer { Viewer }

with test_tabs

test "a tap where Place it is about to appear only aims, and a tap on that button then plays" {
  set_time_limit(120s)
  is_zoomed = each(false, true)
  var person = Viewer.on_touch_screen(if is_zoomed { (390, 844) } else { (375, 553) })
  person.make(:look_from_above)
  wait(1s)
  if is_zoomed { person.spread_fingers(100.0, 0.0, 1.25) }

  // The "(4)" is a little below the dot.
  below = if is_zoomed { 0.0 } else { 0.29 }
  person.tap_at(person.point_in(Spot { x: 4, y: 5, level: 4 }, 0.0, below, 0.5))
  expect hands.cubes_left(person.tab) == ["24", "24"]
  expect hands.caption(person.tab) == "A cube at level 4. Your staircase grows from 0 to 1."
  person.tab.tap("Place it")
  expect hands.saved(person.tab).columns == [Column { x: 4, y: 5 }]
}
