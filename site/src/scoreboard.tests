import test_tabs { css, wait }
import ./rules/grid { Spot }
import ./rules/positions { sample_game }
import ./testing/sight { Bead, bead_at, sheen_at }
import ./testing/viewer { Viewer, desktop, on_column }

with test_tabs

// Gold climbs from (1, 0) to (4, 2). Azure's cubes are all at one level.
const opening = [(4, 2), (-4, 0), (3, 1), (-4, 1), (2, 0), (-4, 2), (1, 0)]

fn gold_beads(person: Viewer) -> List<Bead> {
  [(1, 0), (2, 0), (3, 1), (4, 2)].map(((x, y)) => bead_at(person, on_column(x, y)))
}

test "nobody has scored at the start" {
  person = Viewer.for_two(desktop, []).from_above()
  expect person.tab.texts(css(".score")) == ["0 steps", "0 steps"]
  expect person.tab.texts(css(".supplies span"))
    == ["24 cubes left", "3 caps", "24 cubes left", "3 caps"]
}

test "the scores and the beads show each longest staircase, before and after a cap" {
  person = Viewer.for_two(desktop, []).from_above()
  person.play(opening)
  expect person.tab.texts(css(".score")) == ["4 steps", "1 step"]
  expect person.tab.texts(css(".gold li")) == ["2", "3", "4", "5"]
  expect gold_beads(person) == [:dark, :white, :white, :white]
  expect person.tab.is_visible("Azure to move")

  person.hover(on_column(2, 0))
  expect person.caption() == "A cap at level 4. Their staircase drops from 4 to 2."
  person.play([(2, 0)])
  expect person.tab.texts(css(".score")) == ["2 steps", "1 step"]
  expect person.tab.texts(css(".gold li")) == ["4", "5"]

  // The cap is Azure's newest cube, so the bead at (2, 0) is now Azure's.
  expect gold_beads(person) == [:missing, :dark, :white, :white]
  expect sheen_at(person, 2, 0) == "azure"
  expect person.tab.texts(css(".supplies span"))
    == ["20 cubes left", "3 caps", "20 cubes left", "2 caps"]
  expect person.tab.is_visible("Azure played a cap at level 4.")

  person.hover(on_column(2, 1))
  expect person.caption() == "A cube at level 3. Your staircase grows from 2 to 4."
  person.play([(2, 1)])
  expect person.tab.texts(css(".supplies span"))
    == ["19 cubes left", "3 caps", "20 cubes left", "2 caps"]
}

test "the bars are labeled as levels, and a phone leaves out the label with the bars" {
  person = Viewer.for_two(desktop, []).from_above()
  person.tab.resize(1280, 800)
  person.play(sample_game)
  expect person.tab.texts(css(".gold figcaption, .gold li")) == ["Levels", "2", "3", "4"]
  person.tab.resize(390, 800)
  expect person.tab.texts(css(".gold figcaption, .gold li")) == []
}

test "on seed 217, spurs score nothing, and a preview tells of a new top level or of no change" {
  set_time_limit(120s)
  person = Viewer().from_above()
  person.start("Two people", seed_number: "217")
  wait(2s)
  person.play([(1, 0)])
  expect person.tab.texts(css(".score")) == ["1 step", "0 steps"]
  person.play([(2, 1)])
  expect person.tab.is_visible("Azure grew a cube at level 4.")
  expect person.tab.texts(css(".azure .supplies span")) == ["23 cubes left", "3 caps"]
  person.hover(on_column(0, -1))
  expect person.caption() == "A cube at level 2. Neither score changes yet."
  person.hover(on_column(0, 2))
  expect person.caption() == "A cube at level 3. Your staircase ends at level 3, not 2."
  person.play([(0, 2)])
  expect person.tab.texts(css(".gold li")) == ["3"]
}

test "spent caps are struck through, a fourth is refused, and Undo gives one back" {
  person = Viewer.for_two(desktop, [(4, 0), (4, 0), (4, 2), (4, 2), (0, 4), (0, 4), (-4, 0)])
  expect person.tab.texts(css(".azure .spent")) == ["0 caps"]
  person.click(Spot { x: -4, y: 0, level: 5 })
  expect person.saved().columns.size == 7
  expect person.caption() == "That would be a cap, and you have none left."

  for _ in 0..2 { person.tab.click("Undo") }
  expect person.tab.texts(css(".azure .supplies span")) == ["22 cubes left", "1 cap"]
  expect person.tab.texts(css(".spent")) == []
}
