import test_tabs
import ./rules/grid { Column, Spot }
import ./rules/positions { sample_game }
import ./testing/sight { glance }
import ./testing/viewer { Gesture, Viewer, desktop }

with test_tabs

test "the keyboard can zoom and tilt" {
  person = Viewer()
  before = glance(person)
  person.tab.press(each("+", "s"))
  expect glance(person) != before
}

const equivalents: List<(Gesture, Text)> = [
  (:drag(-90.0, 0.0), "a a a"),
  (:drag(30.0, 60.0), "d w w"),
  (:drag(0.0, -240.0), "s s s s s s s s"),
  (:pinch(100.0, 0.0, 1.5625), "+ ="),
  (:scroll_all_the_way_out, "- -"),
]

test "each way that a hand can move the view, the keys can too" {
  set_time_limit(120s)
  (gesture, keys) = each(equivalents)
  var by_hand = Viewer()
  by_hand.make(gesture)
  by_keys = Viewer()
  for key in keys.split(' ') { by_keys.tab.press(key) }
  expect glance(by_keys) == glance(by_hand)
}

// Goes one column from the center, and grows a cube there.
fn play_toward(person: Viewer, arrow: Str) -> Column {
  person.tab.press(arrow)
  person.tab.press("enter")
  person.saved().columns[0]
}

test "from underneath, the up arrow still aims up the screen" {
  var person = Viewer()
  person.make(:drag(90.0, -290.0))
  expect play_toward(person, "up") == Column { x: 0, y: 1 }
}

test "each arrow aims its own way on the screen, from any side and any height" {
  set_time_limit(120s)
  var person = Viewer()
  person.make(:drag(0.0, each(-100.0, -170.0)))
  for _ in 0..4 {
    person.make(:drag(200.0, 0.0))
    middle = person.top_of(Column { x: 0, y: 0 }.at(0))
    for (arrow, right, down) in [
      ("up", 0.0, -1.0), ("down", 0.0, 1.0), ("left", -1.0, 0.0), ("right", 1.0, 0.0),
    ] {
      aimed = person.top_of(play_toward(person, arrow).at(0))
      expect (aimed.0 - middle.0) * right + (aimed.1 - middle.1) * down > 0.0
      person.tab.press("ctrl+z")
    }
  }
}

test "the arrow keys stop at the fifth terrace, and Enter there only plays a legal move" {
  person = Viewer.for_two(desktop, []).from_above()
  for _ in 0..8 { person.tab.press("right") }
  expect person.caption() == "A cube at level 4. Your staircase grows from 0 to 1."

  refusal = "A cube here wouldn’t share a face with the crystal."
  for _ in 0..8 { person.tab.press("down") }
  expect person.caption() == refusal
  person.tab.press("enter")
  expect person.saved().columns == [] and person.caption() == refusal

  for key in ["up", "enter"] { person.tab.press(key) }
  expect person.saved().columns == [Column { x: 5, y: 4 }]
}

test "E undoes Q's turn" {
  person = Viewer.for_two(desktop, sample_game)
  opening = glance(person)
  person.tab.press("q")
  expect glance(person) != opening
  person.tab.press("e")
  expect glance(person) == opening
}

test "a new game keeps a quarter turn, and goes back to the opening tilt and zoom" {
  set_time_limit(120s)
  (person, after_q) = (Viewer(), Viewer(browser: "after q"))
  for key in ["q", "s", "s", "+"] { person.tab.press(key) }
  after_q.tab.press("q")
  expect glance(person) != glance(after_q)
  person.start("Two people")
  expect glance(person) == glance(after_q)

  // The seed looks the same from each side, but a quarter turn shows (4, 0) where (0, 4) was.
  person.click(Spot { x: 0, y: 4, level: 4 })
  expect person.saved().columns == [Column { x: 4, y: 0 }]
}
