import test_tabs { BrowserTab, wait }
import ./hands { canvas, caption, open_for_two, play, sheen_at }
import ./rules/opponent

with test_tabs

test "clicks grow gold and azure cubes in turn, on the seed and over its rim" {
  tab = open_for_two()
  expect (sheen_at(tab, 3, 1), sheen_at(tab, -5, 2)) == ("silver", "air")
  play(tab, [(3, 1), (-5, 2)])
  expect (sheen_at(tab, 3, 1), sheen_at(tab, -5, 2)) == ("gold", "azure")
}

test "a move against the rim rule is explained, and doesn't use up the turn" {
  tab = open_for_two()
  play(tab, [(0, 0)])
  expect caption(tab) == "The center never grows."
  play(tab, [(2, 2)])
  expect caption(tab) == "There’s no exposed edge here for a cube to grow on."
  play(tab, [(1, 0), (1, 0)])
  expect caption(tab) == "This terrace can’t rise any higher here. Try nearer the rim."
  expect (sheen_at(tab, 2, 2), sheen_at(tab, 1, 0)) == ("silver", "gold")
}

test "a double click grows just one cube" {
  tab = open_for_two()
  hands.hover(tab, 4, 0)
  tab.double_click(canvas())
  hands.hover(tab, 0, 0)
  wait(2s)
  expect sheen_at(tab, 4, 0) == "gold"
}

test "a double click that closes the rules doesn't grow a cube behind them" {
  tab = open_for_two()
  tab.click("How to play")
  tab.double_click("Got it")
  expect hands.cubes_left(tab) == ["24", "24"]

  // Nor is the second click kept for later.
  wait(1s)
  tab.click("Turn left")
  expect hands.cubes_left(tab) == ["24", "24"]
}

test "a double click on any button that goes away does no more than one click" {
  set_time_limit(120s)
  (opener, button, cubes) = each(
    ("How to play", "Got it", 0),
    ("New game", "Cancel", 0),
    ("New game", "Start", 0),
    ("Hint", "Place it", 1),
  )
  tab = open_for_two()
  tab.scroll_by(canvas(), 0.0, -100.0)
  tab.click(opener)
  if button == "Start" { tab.type("Seed number", "") }
  wait(1s)
  tab.double_click(button)
  expect hands.saved(tab).columns.size == cubes

  // There was a move to make under that button.
  wait(1s)
  tab.pointer_down()
  tab.pointer_up()
  expect hands.saved(tab).columns.size == cubes + 1
}

test "holding Enter on the Hint button doesn't play the hint" {
  set_time_limit(120s)
  tab = open_for_two()
  tab.focus("Hint")
  tab.key_down("enter")
  wait(1s)
  tab.key_repeat("enter")
  tab.key_up("enter")
  expect hands.cubes_left(tab) == ["24", "24"]
  tab.press("enter")
  expect hands.cubes_left(tab) == ["23", "24"]
}

test "a drag grows nothing, even if it ends where it began" {
  tab = open_for_two()
  hands.hover(tab, 4, 0)
  tab.pointer_down()
  hands.hover(tab, 3, 0)
  hands.hover(tab, 4, 0)
  tab.pointer_up()
  play(tab, [(0, 4)])
  expect (sheen_at(tab, 4, 0), sheen_at(tab, 0, 4)) == ("silver", "gold")
}

test "a finger aims with one tap, and places with a second on the same column" {
  tab = open_for_two()
  hands.tap(tab, 4, 0)
  hands.tap(tab, 0, 4)
  hands.tap(tab, 0, 4)
  expect (sheen_at(tab, 4, 0), sheen_at(tab, 0, 4)) == ("silver", "gold")
}

test "a tap can be confirmed with a button, which is only offered for a legal move" {
  tab = open_for_two()
  hands.tap(tab, 2, 2)
  expect not tab.is_visible("Place it")
  hands.tap(tab, 2, 1)
  tab.click("Place it")
  expect hands.cubes_left(tab) == ["23", "24"]
}

test "the arrow keys follow the screen, however the crystal is turned" {
  set_time_limit(120s)
  tab = open_for_two()
  for _ in 0..each(0..4) { tab.press("q") }

  wait(2s)
  for key in ["right", "right", "right", "down", "left", "up", "up", "enter", "enter"] {
    tab.press(key)
  }

  wait(2s)
  expect sheen_at(tab, 2, -1) == "gold"
  expect hands.cubes_left(tab) == ["23", "24"]
}

test "a hint waits to be accepted, even if the mouse moves, and goes when the game changes" {
  set_time_limit(120s)
  tab = open_for_two()
  tab.click("Hint")
  wait(1s)
  hands.hover(tab, 0, 0)
  expect hands.cubes_left(tab) == ["24", "24"]
  tab.click("Place it")
  expect hands.cubes_left(tab) == ["23", "24"]
  tab.press("h")
  wait(1s)
  expect tab.is_visible("Place it")
  tab.press("ctrl+z")
  expect hands.cubes_left(tab) == ["24", "24"]
  expect not tab.is_visible("Place it")
}

test "a click that misses the cube being offered only moves the aim" {
  tab = open_for_two()
  tab.press("right")
  play(tab, [(4, 0)])
  expect hands.cubes_left(tab) == ["24", "24"]
  play(tab, [(4, 0)])
  expect hands.cubes_left(tab) == ["23", "24"]
}

fn has_dot(tab: BrowserTab, x: Int, y: Int) -> Bool {
  color = hands.color_at(tab, F64(x), F64(y))
  min(color.r, min(color.g, color.b)) > 200
}

test "a dot goes when its face loses its edge, and a cube that can be capped is framed" {
  tab = open_for_two()
  expect has_dot(tab, 3, 0) and has_dot(tab, 5, 0) and not has_dot(tab, 3, 3)
  play(tab, [(2, 0)])
  expect not has_dot(tab, 3, 0) and has_dot(tab, 3, 1)
  expect hands.color_at(tab, 2.44, 0.0).g < 100
  play(tab, [(-2, 0)])
  expect hands.color_at(tab, 2.44, 0.0).g > 150
}

test "the glassy cube shows where the next one would go, in its player's sheen" {
  tab = open_for_two()
  hands.hover(tab, 1, 0)
  wait(1s)
  expect [0, 1, 2].map(x => sheen_at(tab, x, 0)) == ["silver", "gold", "silver"]
  tab.hover("Hint")
  wait(1s)
  expect sheen_at(tab, 1, 0) == "silver"
}

test "a hint that arrives after an undo is dropped" {
  set_time_limit(120s)
  tab = open_for_two()
  play(tab, [(4, 0)])
  tab.press("h")
  tab.press("ctrl+z")
  wait(1s)
  expect not tab.is_visible("Place it")
}

test "a hint that's asked for just after an undo is given" {
  set_time_limit(120s)
  tab = open_for_two()
  play(tab, [(4, 0)])
  for key in ["h", "ctrl+z", "h"] { tab.press(key) }
  wait(1s)
  expect tab.is_visible("Place it")
}

test "however the game changes during a hint, asking again gives one for the game as it is" {
  set_time_limit(120s)
  tab = open_for_two()
  play(tab, [(4, 0)][..each(0, 1)])
  tab.press("h")
  match each("move", "undo", "new game") {
    "move" => hands.click(tab, 0, 4)
    "undo" => tab.press("ctrl+z")
    else => hands.start(tab, "Two people")
  }

  asked = hands.saved(tab)
  tab.press("h")
  wait(1s)
  tab.click("Place it")
  expect hands.saved(tab).columns.get(asked.columns.size)
    == opponent.choose(asked.position(), :ruthless, asked.setup.luck)
}
