import test_tabs { BrowserTab, css, wait }
import ./hands { caption, open_for_two, play }
import ./rules/positions { sample_game }

with test_tabs

// Gold climbs from (1, 0) to (4, 2). Azure's cubes are all at one level.
const opening = [(4, 2), (-4, 0), (3, 1), (-4, 1), (2, 0), (-4, 2), (1, 0)]

// This looks beside a bead's number.
fn bead_at(tab: BrowserTab, x: Int, y: Int) -> Text {
  color = hands.color_at(tab, F64(x) - 0.14, F64(y))
  brightness = color.r + color.g + color.b
  if brightness < 120 { "dark" } else if brightness > 740 { "white" } else { "none" }
}

fn gold_beads(tab: BrowserTab) -> List<Text> {
  [(1, 0), (2, 0), (3, 1), (4, 2)].map(((x, y)) => bead_at(tab, x, y))
}

test "nobody has scored at the start" {
  tab = open_for_two()
  expect tab.texts(css(".score")) == ["0 steps", "0 steps"]
  expect tab.texts(css(".supplies span")) == ["24 cubes left", "3 caps", "24 cubes left", "3 caps"]
}

test "the scores and the beads show each longest staircase, before and after a cap" {
  tab = open_for_two()
  play(tab, opening)
  expect tab.texts(css(".score")) == ["4 steps", "1 step"]
  expect tab.texts(css(".gold li")) == ["2", "3", "4", "5"]
  expect gold_beads(tab) == ["dark", "white", "white", "white"]
  expect tab.is_visible("Azure to move")

  hands.hover(tab, 2, 0)
  expect caption(tab) == "A cap at level 4. Their staircase drops from 4 to 2."
  play(tab, [(2, 0)])
  expect tab.texts(css(".score")) == ["2 steps", "1 step"]
  expect tab.texts(css(".gold li")) == ["4", "5"]

  // The cap is Azure's newest cube, so the bead at (2, 0) is now Azure's.
  expect gold_beads(tab) == ["none", "dark", "white", "white"]
  expect hands.sheen_at(tab, 2, 0) == "azure"
  expect tab.texts(css(".supplies span")) == ["20 cubes left", "3 caps", "20 cubes left", "2 caps"]
  expect tab.is_visible("Azure played a cap at level 4.")

  hands.hover(tab, 2, 1)
  expect caption(tab) == "A cube at level 3. Your staircase grows from 2 to 4."
  play(tab, [(2, 1)])
  expect tab.texts(css(".supplies span")) == ["19 cubes left", "3 caps", "20 cubes left", "2 caps"]
}

test "the bars are labeled as levels, and a phone leaves out the label with the bars" {
  tab = open_for_two()
  tab.resize(1280, 800)
  play(tab, sample_game)
  expect tab.texts(css(".gold figcaption, .gold li")) == ["Levels", "2", "3", "4"]
  tab.resize(390, 800)
  expect tab.texts(css(".gold figcaption, .gold li")) == []
}

test "on seed 217, spurs score nothing, and a preview tells of a new top level or of no change" {
  set_time_limit(120s)
  tab = hands.open_against_page()
  hands.start(tab, "Two people", seed_number: "217")
  wait(2s)
  play(tab, [(1, 0)])
  expect tab.texts(css(".score")) == ["1 step", "0 steps"]
  play(tab, [(2, 1)])
  expect tab.is_visible("Azure grew a cube at level 4.")
  expect tab.texts(css(".azure .supplies span")) == ["23 cubes left", "3 caps"]
  hands.hover(tab, 0, -1)
  expect caption(tab) == "A cube at level 2. Neither score changes yet."
  hands.hover(tab, 0, 2)
  expect caption(tab) == "A cube at level 3. Your staircase ends at level 3, not 2."
  play(tab, [(0, 2)])
  expect tab.texts(css(".gold li")) == ["3"]
}
