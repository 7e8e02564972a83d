import test_tabs { BrowserTab, TestColor, css, wait }
import ./hands { nearly_finished, sheen_at }
import ./rules/grid { Spot }
import ./rules/positions { won_by_height }
import ./testing/sight { color_near }
import ./testing/viewer { Viewer, desktop }

with test_tabs

fn report(tab: BrowserTab) -> List<Text> { tab.texts(css(".report > *")) }

fn middle(tab: BrowserTab) -> TestColor {
  wait(3s)
  hands.color_at(tab, 0.3, 0.3)
}

test "a late cap is refused, and the longer staircase wins" {
  tab = nearly_finished()
  expect report(tab)[1].ends_with("The crystal is cooling, so nobody can cap now.")
  hands.play(tab, [(-3, 0)])
  expect hands.caption(tab) == "The crystal is cooling, so it’s too late for a cap."
  hands.play(tab, [(0, 1), (-4, -2)])
  expect tab.texts(css(".score")) == ["5 steps", "6 steps"]
  expect report(tab) == ["Azure wins", "A staircase of 6 steps beats one of 5."]
}

test "the finished crystal turns in rainbow light, until that's switched off" {
  tab = nearly_finished()
  expect not tab.is_visible("Rainbow light")
  hands.play(tab, [(0, 1), (0, -1)])
  expect report(tab) == ["A perfect tie", "Both staircases have 5 steps, and both end at level 6."]
  first = middle(tab)
  expect middle(tab) != first
  tab.click("Rainbow light")
  resting = middle(tab)
  expect middle(tab) == resting
}

test "for someone who asks for less motion, the rainbow holds still and the stairs keep their sheen" {
  tab = nearly_finished()
  tab.set_reduced_motion(true)
  plain = middle(tab)
  hands.play(tab, [(0, 1), (0, -1)])
  lit = middle(tab)
  expect lit != plain and middle(tab) == lit
  expect (sheen_at(tab, 2, 0), sheen_at(tab, -2, 0)) == ("gold", "azure")
}

// Each player's last cube is a second step, as good as the one that they had at (2, 0) or (-2, 0).
test "the rainbow spares the beaded steps, and colors the older ones that they replace" {
  set_time_limit(120s)
  tab = nearly_finished()
  tab.set_reduced_motion(true)
  hands.play(tab, [(2, 1), (-2, 1)])
  cubes = [(2, 1), (-2, 1), (2, 0), (-2, 0)]
  lit = colors_of(tab, cubes)
  tab.click("Rainbow light")
  plain = colors_of(tab, cubes)
  expect List.filled_by(4, i => lit[i] == plain[i]) == [true, true, false, false]
}

test "the rainbow spares the steps that won, and colors a newer staircase that ends lower" {
  set_time_limit(120s)
  person = Viewer.for_two(desktop, won_by_height).from_above()
  cubes = [(4, -5), (3, -4), (2, 1), (3, 2)].map(((x, y)) => Spot { x, y, level: 0 })
  wait(3s)
  lit = cubes.map(cube => color_near(person, cube, 0.17, 0.31))
  person.tab.click("Rainbow light")
  wait(3s)
  plain = cubes.map(cube => color_near(person, cube, 0.17, 0.31))
  expect List.filled_by(4, i => lit[i] == plain[i]) == [true, true, false, false]
}

// This looks beside any bead, once the light has settled.
fn colors_of(tab: BrowserTab, cubes: [(Int, Int)]) -> List<TestColor> {
  wait(3s)
  cubes.map(((x, y)) => hands.color_at(tab, F64(x) + 0.17, F64(y) + 0.31))
}

test "the crystal stops turning when someone asks for less motion and switches the rainbow off" {
  tab = nearly_finished()
  hands.play(tab, [(0, 1), (0, -1)])
  tab.set_reduced_motion(true)
  tab.click("Rainbow light")
  resting = middle(tab)
  expect middle(tab) == resting
}

type Switch = motion | rainbow

test "after any two switches, the picture moves just if it's in the rainbow and motion is allowed" {
  set_time_limit(120s)
  tab = nearly_finished()
  tab.set_frame_rate(4)
  var is_still = each(false, true), is_lit = true
  tab.set_reduced_motion(is_still)
  hands.play(tab, [(0, 1), (0, -1)])
  for _ in 0..2 {
    match each(Switch.all) {
      :motion => {
        is_still = not is_still
        tab.set_reduced_motion(is_still)
      }
      :rainbow => {
        is_lit = not is_lit
        tab.click("Rainbow light")
      }
    }

    first = middle(tab)
    expect (middle(tab) != first) == (is_lit and not is_still)
  }
}
