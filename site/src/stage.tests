import test_tabs { css, wait }
import ./rules/record { Setup }
import ./testing/sight { glance }
import ./testing/viewer { Viewer, canvas }

with test_tabs

test "the seed is drawn in the middle of the canvas" {
  person = Viewer()
  wait(100ms)
  box = person.tab.bounding_box(canvas())
  expect person.color_at((box.width / 2.0, box.height / 2.0)).a == 255
  expect person.color_at((5.0, 5.0)).a == 0
}

test "a drag turns the crystal, and one that's interrupted lets go of it" {
  person = Viewer()
  before = glance(person)
  expect person.tab.has_text(css(".caption"), "Choose a dot")
  person.tab.finger_down(canvas(), 400.0, 400.0)
  person.tab.finger_move(canvas(), 480.0, 380.0)
  person.tab.cancel_touch()
  turned = glance(person)
  expect turned != before
  person.tab.point_at(canvas(), 20.0, 20.0)
  expect glance(person) == turned

  // A finger that was still thought to be down would make this a pinch.
  person.tab.tap(canvas())
  expect not person.tab.has_text(css(".caption"), "Choose a dot")
}

test "the view from above can be switched on and off" {
  person = Viewer()
  before = glance(person)
  person.tab.click("View from above")
  expect glance(person) != before
  person.tab.click("View from above")
  expect glance(person) == before
}

test "from above, a small seed's fifth terrace doesn't run off the canvas" {
  var person = Viewer().from_above()
  person.load(Setup { funnel: :small, seating: :two_people }, [(0, 4), (0, 4), (0, 5)])
  box = person.tab.bounding_box(canvas())
  expect person.color_at((box.width / 2.0, box.height - 2.0)).a == 0
}
