import test_tabs { TestColor }
import ./hands
import ./viewer { Viewer }

with test_tabs

// A few pixels, once the picture has come to rest.
fn glance(person: Viewer) -> List<TestColor> {
  person.rest()
  List.filled_by(
    8,
    i => person.tab.color_at(hands.canvas(), 190.0 + 70.0 * F64(i), 170.0 + 63.0 * F64(i)),
  )
}

test "the keyboard can zoom and tilt" {
  person = Viewer()
  before = glance(person)
  person.tab.press(each("+", "s"))
  expect glance(person) != before
}
