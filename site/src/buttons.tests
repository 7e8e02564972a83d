// The view's buttons keep out of the crystal's way.
import test_tabs { wait }
import ./hands { canvas }
import ./levels { level_at }
import ./rules/grid { Spot }
import ./rules/positions { won_by_height }
import ./rules/record { Setup }
import ./viewer { Viewer }

with test_tabs

const overhang_preview = "A cube at level 4. Your staircase grows from 0 to 1."

test "on a phone held sideways, a tap on the rightmost dot aims, and leaves the sound on" {
  person = Viewer.on_touch_screen((800, 390))
  person.tap(Spot { x: 5, y: -4, level: 4 })
  expect hands.caption(person.tab) == overhang_preview and person.tab.is_visible("Mute")
}

test "from above on a small phone held sideways, the right rim's dots can be read and tapped" {
  set_time_limit(120s)
  var person = Viewer.on_touch_screen((667, 375))
  hands.load(person.tab, Setup {}, [])
  person.make(:look_from_above)
  wait(1s)
  for y in -4..=0 {
    expect level_at(person, 5, y) == "(4)"
    person.tap(Spot { x: 5, y, level: 4 })
    expect hands.caption(person.tab) == overhang_preview
    person.tab.press_in(canvas(), "escape")
  }
}

test "a drag from under Rainbow light, where no button shows, turns a finished crystal" {
  person = Viewer.on_touch_screen((844, 390))
  hands.load(person.tab, Setup { seating: :two_people }, won_by_height)
  box = person.tab.bounding_box(canvas())
  (x, y) = (710.0 - box.x, 170.0 - box.y)
  before = person.tab.color_at(canvas(), x, y)
  person.tab.finger_down(canvas(), x, y)
  person.tab.finger_move(canvas(), x - 100.0, y)
  person.tab.finger_up()
  wait(1s)
  expect person.tab.color_at(canvas(), x, y) != before
}
