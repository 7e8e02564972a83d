// The view's buttons keep out of the crystal's way.
import test_tabs { BoundingBox, css, wait }
import ./rules/grid { Spot }
import ./rules/positions { towers, won_by_height }
import ./rules/record { Setup }
import ./testing/sight { level_at }
import ./testing/viewer { Viewer, canvas }

with test_tabs

const overhang_preview = "A cube at level 4. Your staircase grows from 0 to 1."

test "on a phone held sideways, a tap on the rightmost dot aims, and leaves the sound on" {
  person = Viewer.on_touch_screen((800, 390))
  person.tap(Spot { x: 5, y: -4, level: 4 })
  expect person.caption() == overhang_preview and person.tab.is_visible("Mute")
}

test "from above on a small phone held sideways, the right rim's dots can be read and tapped" {
  set_time_limit(120s)
  var person = Viewer.on_touch_screen((667, 375))
  person.load(Setup {}, [])
  person = person.from_above()
  for y in -4..=0 {
    expect level_at(person, 5, y) == "(4)"
    person.tap(Spot { x: 5, y, level: 4 })
    expect person.caption() == overhang_preview
    person.tab.press_in(canvas(), "escape")
  }
}

test "a drag from under Rainbow light, where no button shows, turns a finished crystal" {
  var person = Viewer.on_touch_screen((844, 390))
  person.load(Setup { seating: :two_people }, won_by_height)
  box = person.tab.bounding_box(canvas())
  (x, y) = (710.0 - box.x, 170.0 - box.y)
  before = person.color_at((x, y))
  person.tab.finger_down(canvas(), x, y)
  person.tab.finger_move(canvas(), x - 100.0, y)
  person.tab.finger_up()
  wait(1s)
  expect person.color_at((x, y)) != before
}

// Upright and sideways, with and without room taken by the browser's own bars.
const phones = [
  (320, 568), (375, 553), (390, 664), (430, 932), (568, 320), (612, 340), (640, 360), (667, 375),
  (740, 360), (750, 320), (800, 390), (932, 430), (1024, 600),
]

fn buttons(person: Viewer) -> List<BoundingBox> {
  box = person.tab.bounding_box(canvas())
  person.tab.bounding_boxes(css(".view-buttons button"))
    .map(button => BoundingBox { ..button, x: button.x - box.x, y: button.y - box.y })
}

// The points on the buttons' edges at which the canvas has any paint.
fn paint_under_buttons(person: Viewer) -> List<(F64, F64)> {
  box = person.tab.bounding_box(canvas())
  edges = buttons(person).flat_map(button => {
    List.filled_by(12, i => F64(i) / 11.0).flat_map(share => [
      (button.x + share * button.width, button.y + button.height),
      (button.x, button.y + share * button.height),
    ])
  })

  edges.filter(((x, y)) => {
    0.0 <= x < box.width - 1.0 and 0.0 <= y < box.height - 1.0 and person.color_at((x, y)).a > 0
  })
}

test "on any phone, nothing is painted under a button in the views that the buttons give" {
  set_time_limit(180s)
  var person = Viewer.on_touch_screen(phones[0])
  games: List<List<(Int, Int)>> = [[], towers(), won_by_height]
  person.load(Setup { seating: :two_people }, games[each(0..3)])
  if each(false, true) { person.tab.click("View from above") }
  for (width, height) in phones {
    person.tab.resize(width, height)

    // The towers are on two corners, so two turns bring one of them to each.
    for _ in 0..2 {
      wait(400ms)
      expect (width, paint_under_buttons(person)) == (width, [])
      person.tab.click("Turn left")
    }
  }
}

test "on any phone, each button is big enough to hit, and a touch between two goes to the crystal" {
  set_time_limit(120s)
  var person = Viewer.on_touch_screen(phones[0])
  if each(false, true) { person.load(Setup { seating: :two_people }, won_by_height) }

  for (width, height) in phones {
    person.tab.resize(width, height)
    wait(400ms)
    (all, box) = (buttons(person), person.tab.bounding_box(canvas()))
    expect all.filter(button => min(button.width, button.height) < 44.0) == []
    expect all.filter(button => box.x + button.x < 0.0 or button.x + button.width > box.width) == []

    // This fails if anything but the canvas is there.
    (a, b) = (all[1], all[2])
    person.tab.finger_down(canvas(), (a.x + b.x + b.width) / 2.0, (a.y + b.y + b.height) / 2.0)
    person.tab.finger_up()
  }
}

test "the levels can be read on the upright phones that have the least room" {
  set_time_limit(120s)
  var person = Viewer.on_touch_screen(each((320, 568), (375, 553)))
  person.load(Setup {}, [])
  person = person.from_above()
  columns = [(0, -5), (4, -4), (1, 0), (-3, 1), (-5, 2), (4, 5)]
  expect columns.map(((x, y)) => level_at(person, x, y)) == ["(4)", "4", "1", "3", "(4)", "(4)"]
}
