import test_tabs { wait }
import ./rules/opponent
import ./testing/sight { color_near, sees_dot, sheen_at }
import ./testing/viewer { Viewer, canvas, desktop, on_column }

with test_tabs

test "clicks grow gold and azure cubes in turn, on the seed and over its rim" {
  person = Viewer.for_two(desktop, []).from_above()
  expect (sheen_at(person, 3, 1), sheen_at(person, -5, 2)) == ("silver", "air")
  person.play([(3, 1), (-5, 2)])
  expect (sheen_at(person, 3, 1), sheen_at(person, -5, 2)) == ("gold", "azure")
}

test "a move against the rim rule is explained, and doesn't use up the turn" {
  person = Viewer.for_two(desktop, []).from_above()
  person.play([(0, 0)])
  expect person.caption() == "The center never grows."
  person.play([(2, 2)])
  expect person.caption() == "There’s no exposed edge here for a cube to grow on."
  person.play([(1, 0), (1, 0)])
  expect person.caption() == "This terrace can’t rise any higher here. Try nearer the rim."
  expect (sheen_at(person, 2, 2), sheen_at(person, 1, 0)) == ("silver", "gold")
}

test "a double click grows just one cube" {
  person = Viewer.for_two(desktop, []).from_above()
  person.hover(on_column(4, 0))
  person.tab.double_click(canvas())
  person.hover(on_column(0, 0))
  wait(2s)
  expect sheen_at(person, 4, 0) == "gold"
}

test "a double click that closes the rules doesn't grow a cube behind them" {
  person = Viewer.for_two(desktop, []).from_above()
  person.tab.click("How to play")
  person.tab.double_click("Got it")
  expect person.cubes_left() == ["24", "24"]

  // Nor is the second click kept for later.
  wait(1s)
  person.tab.click("Turn left")
  expect person.cubes_left() == ["24", "24"]
}

test "a double click on any button that goes away does no more than one click" {
  set_time_limit(120s)
  (opener, button, cubes) = each(
    ("How to play", "Got it", 0),
    ("New game", "Cancel", 0),
    ("New game", "Start", 0),
    ("Hint", "Place it", 1),
  )
  person = Viewer.for_two(desktop, []).from_above()
  person.tab.scroll_by(canvas(), 0.0, -100.0)
  person.tab.click(opener)
  if button == "Start" { person.tab.type("Seed number", "") }
  wait(1s)
  person.tab.double_click(button)
  expect person.saved().columns.size == cubes

  // There was a move to make under that button.
  wait(1s)
  person.tab.pointer_down()
  person.tab.pointer_up()
  expect person.saved().columns.size == cubes + 1
}

test "holding Enter on the Hint button doesn't play the hint" {
  set_time_limit(120s)
  person = Viewer.for_two(desktop, []).from_above()
  person.tab.focus("Hint")
  person.tab.key_down("enter")
  wait(1s)
  person.tab.key_repeat("enter")
  person.tab.key_up("enter")
  expect person.cubes_left() == ["24", "24"]
  person.tab.press("enter")
  expect person.cubes_left() == ["23", "24"]
}

test "a drag grows nothing, even if it ends where it began" {
  person = Viewer.for_two(desktop, []).from_above()
  person.hover(on_column(4, 0))
  person.tab.pointer_down()
  person.hover(on_column(3, 0))
  person.hover(on_column(4, 0))
  person.tab.pointer_up()
  person.play([(0, 4)])
  expect (sheen_at(person, 4, 0), sheen_at(person, 0, 4)) == ("silver", "gold")
}

test "a finger aims with one tap, and places with a second on the same column" {
  person = Viewer.for_two(desktop, []).from_above()
  person.tap(on_column(4, 0))
  person.tap(on_column(0, 4))
  person.tap(on_column(0, 4))
  expect (sheen_at(person, 4, 0), sheen_at(person, 0, 4)) == ("silver", "gold")
}

test "a tap can be confirmed with a button, which is only offered for a legal move" {
  person = Viewer.for_two(desktop, []).from_above()
  person.tap(on_column(2, 2))
  expect not person.tab.is_visible("Place it")
  person.tap(on_column(2, 1))
  person.tab.click("Place it")
  expect person.cubes_left() == ["23", "24"]
}

test "the arrow keys follow the screen, however the crystal is turned" {
  set_time_limit(120s)
  person = Viewer.for_two(desktop, []).from_above()
  for _ in 0..each(0..4) { person.tab.press("q") }

  wait(2s)
  for key in ["right", "right", "right", "down", "left", "up", "up", "enter", "enter"] {
    person.tab.press(key)
  }

  wait(2s)
  expect sheen_at(person, 2, -1) == "gold"
  expect person.cubes_left() == ["23", "24"]
}

test "a hint waits to be accepted, even if the mouse moves, and goes when the game changes" {
  set_time_limit(120s)
  person = Viewer.for_two(desktop, []).from_above()
  person.tab.click("Hint")
  wait(1s)
  person.hover(on_column(0, 0))
  expect person.cubes_left() == ["24", "24"]
  person.tab.click("Place it")
  expect person.cubes_left() == ["23", "24"]
  person.tab.press("h")
  wait(1s)
  expect person.tab.is_visible("Place it")
  person.tab.press("ctrl+z")
  expect person.cubes_left() == ["24", "24"]
  expect not person.tab.is_visible("Place it")
}

test "a click that misses the cube being offered only moves the aim" {
  person = Viewer.for_two(desktop, []).from_above()
  person.tab.press("right")
  person.play([(4, 0)])
  expect person.cubes_left() == ["24", "24"]
  person.play([(4, 0)])
  expect person.cubes_left() == ["23", "24"]
}

test "a double click that misses the chosen cube only moves the aim, and a later click plays" {
  person = Viewer.for_two(desktop, [])
  dot = Spot { x: 0, y: 4, level: 4 }
  person.tab.press("right")
  expect person.caption().starts_with("A cube at level 2.")
  person.hover(dot)
  person.tab.double_click(canvas())
  expect person.saved().columns == [] and person.caption().starts_with("A cube at level 5.")
  wait(1s)
  person.click(dot)
  expect person.saved().columns == [Column { x: 0, y: 4 }]
}

test "a dot goes when its face loses its edge, and a cube that can be capped is framed" {
  person = Viewer.for_two(desktop, []).from_above()
  expect sees_dot(person, on_column(3, 0)) and sees_dot(person, on_column(5, 0))
  expect not sees_dot(person, on_column(3, 3))
  person.play([(2, 0)])
  expect not sees_dot(person, on_column(3, 0)) and sees_dot(person, on_column(3, 1))
  expect color_near(person, on_column(2, 0), 0.44, 0.0).g < 100
  person.play([(-2, 0)])
  expect color_near(person, on_column(2, 0), 0.44, 0.0).g > 150
}

test "the glassy cube shows where the next one would go, in its player's sheen" {
  person = Viewer.for_two(desktop, []).from_above()
  person.hover(on_column(1, 0))
  wait(1s)
  expect [0, 1, 2].map(x => sheen_at(person, x, 0)) == ["silver", "gold", "silver"]
  person.tab.hover("Hint")
  wait(1s)
  expect sheen_at(person, 1, 0) == "silver"
}

test "a hint that arrives after an undo is dropped" {
  set_time_limit(120s)
  person = Viewer.for_two(desktop, []).from_above()
  person.play([(4, 0)])
  person.tab.press("h")
  person.tab.press("ctrl+z")
  wait(1s)
  expect not person.tab.is_visible("Place it")
}

test "a hint that's asked for just after an undo is given" {
  set_time_limit(120s)
  person = Viewer.for_two(desktop, []).from_above()
  person.play([(4, 0)])
  for key in ["h", "ctrl+z", "h"] { person.tab.press(key) }
  wait(1s)
  expect person.tab.is_visible("Place it")
}

test "however the game changes during a hint, asking again gives one for the game as it is" {
  set_time_limit(120s)
  person = Viewer.for_two(desktop, []).from_above()
  person.play([(4, 0)][..each(0, 1)])
  person.tab.press("h")
  match each("move", "undo", "new game") {
    "move" => person.click(on_column(0, 4))
    "undo" => person.tab.press("ctrl+z")
    else => person.start("Two people")
  }

  asked = person.saved()
  person.tab.press("h")
  wait(1s)
  person.tab.click("Place it")
  expect person.saved().columns.get(asked.columns.size)
    == opponent.choose(asked.position(), :ruthless, asked.setup.luck)
}
