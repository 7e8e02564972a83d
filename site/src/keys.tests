import test_tabs { TestColor }
import ./hands
import ./rules/grid { Column }
import ./viewer { Gesture, Viewer }

with test_tabs

// A few pixels, once the picture has come to rest.
fn glance(person: Viewer) -> List<TestColor> {
  person.rest()
  List.filled_by(
    8,
    i => person.tab.color_at(hands.canvas(), 190.0 + 70.0 * F64(i), 170.0 + 63.0 * F64(i)),
  )
}

test "the keyboard can zoom and tilt" {
  person = Viewer()
  before = glance(person)
  person.tab.press(each("+", "s"))
  expect glance(person) != before
}

const equivalents: List<(Gesture, Text)> = [
  (:drag(-90.0, 0.0), "a a a"),
  (:drag(30.0, 60.0), "d w w"),
  (:drag(0.0, -240.0), "s s s s s s s s"),
  (:pinch(1.5625), "+ ="),
  (:scroll_all_the_way_out, "- -"),
]

test "each way that a hand can move the view, the keys can too" {
  set_time_limit(120s)
  (gesture, keys) = each(equivalents)
  var by_hand = Viewer()
  by_hand.make(gesture)
  by_keys = Viewer()
  for key in keys.split(' ') { by_keys.tab.press(key) }
  expect glance(by_keys) == glance(by_hand)
}

// Goes one column from the center, and grows a cube there.
fn play_toward(person: Viewer, arrow: Str) -> Column {
  person.tab.press(arrow)
  person.tab.press("enter")
  hands.saved(person.tab).columns[0]
}

test "from underneath, the up arrow still aims up the screen" {
  var person = Viewer()
  person.make(:drag(90.0, -290.0))
  expect play_toward(person, "up") == Column { x: 0, y: 1 }
}
