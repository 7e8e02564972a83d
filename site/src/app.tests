import test_tabs { css, open_tab, role }
import ./testing/viewer { Viewer, on_column }

with test_tabs

test "the rules open and close, and the game's keys rest while they're open" {
  tab = open_tab("/")
  tab.click("How to play")
  expect tab.has_text(role(:dialog), "until each of you has placed 24")
  tab.press("right")
  tab.click("Got it")
  expect not tab.is_visible(role(:dialog)) and not tab.is_visible("Place it")
  tab.press("right")
  expect tab.is_visible("Place it")
}

test "the rules say how to play from the keyboard, and list each command once" {
  tab = open_tab("/")
  tab.click("How to play")
  tab.click("Keyboard")
  expect tab.has_text(css("details"), "Aim with the arrow keys, and press Enter to place a cube.")
  expect tab.texts(css("details dt")) == [
    "Turn left", "Turn right", "Turn a little left", "Turn a little right", "Look from higher up",
    "Look from lower down", "Zoom in", "Zoom out", "View from above", "Hint", "Undo",
  ]
}

test "on a phone, the scores and the whole crystal are on the first screen" {
  (width, height) = each((390, 800), (320, 660))
  tab = open_tab("/")
  tab.resize(width, height)
  expect not tab.overflows_horizontally(css("html"))
  canvas = tab.bounding_box(css("canvas"))
  expect canvas.width == F64(width) and canvas.y + canvas.height <= F64(height)
  expect not canvas.overlaps(tab.bounding_box(css(".scoreboard")))
}

test "the sound stays muted after a reload" {
  tab = open_tab("/")
  tab.click("Mute")
  tab.reload()
  expect tab.is_visible("Unmute")
}

test "random clicks and keys never make the page panic" {
  set_time_limit(180s)
  tab = open_tab("/")
  tab.set_frame_rate(4)
  expect tab.run_random_steps(60) succeeds
}

test "the legend explains the beads, and a white one" {
  tab = open_tab("/")
  expect tab.has_text(css(".legend"), "through the player’s newest cube if that’s on one.")
  expect tab.has_text(css(".legend"), "A white bead is a step that you can grow on.")
}

test "the seed's name is on the first screen, clear of the title, at any size" {
  (width, height) = each((1280, 800), (390, 800), (320, 660), (800, 390))
  tab = open_tab("/")
  tab.resize(width, height)
  expect tab.is_visible("Plain seed")
  name = tab.bounding_box(css(".seed-name"))
  expect name.x + name.width <= F64(width) and name.y + name.height <= F64(height)
  expect not name.overlaps(tab.bounding_box(css("h1")))
}

test "the legend explains flaws, and the rules explain flaws and spurs" {
  tab = open_tab("/")
  expect tab.has_text(css(".legend"), "A dark, cracked column is a flaw, where nothing grows.")
  tab.click("How to play")
  expect tab.has_text(role(:dialog), "A flaw is a dark, cracked column on which nothing grows")
  expect tab.has_text(role(:dialog), "A spur is an extra silver cube.")
}

test "README.md's example goes as it says" {
  set_time_limit(120s)
  var person = Viewer(address: "/?seed=217&terraces=4")
  person.tab.type("Players", "Two people")
  person.tab.click("Start")
  person = person.from_above()
  for (player, x, y, caption) in [
    ("Gold", 2, 0, "A cube at level 3. Your staircase grows from 0 to 1."),
    ("Azure", -4, 0, "A cube at level 5. Your staircase grows from 0 to 1."),
    ("Gold", 2, 1, "A cube at level 4. Your staircase grows from 1 to 2."),
    ("Azure", 0, -2, "Nothing grows on a flaw."),
    ("Azure", 2, 0, "A cap at level 4. Their staircase drops from 2 to 1."),
  ] {
    person.hover(on_column(x, y))
    expect person.tab.is_visible("{player} to move") and person.caption() == caption
    person.play([(x, y)])
  }

  expect person.tab.texts(css(".score")) == ["1 step", "1 step"]
  expect person.tab.texts(css(".azure .supplies span")) == ["22 cubes left", "2 caps"]
}
