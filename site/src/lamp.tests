import test_tabs { TestColor, css, wait }
import ./rules/positions { nearly_finished, won_by_height }
import ./rules/record { Setup }
import ./testing/sight { color_near, sheen_at }
import ./testing/viewer { Viewer, desktop, on_column }

with test_tabs

// Two people with a cube left each, who look from above and haven't asked for less motion.
fn near_the_end() -> Viewer {
  var person = Viewer().from_above()
  person.load(Setup { seating: :two_people }, nearly_finished())
  person
}

fn middle(person: Viewer) -> TestColor {
  wait(3s)
  color_near(person, on_column(0, 0), 0.3, 0.3)
}

test "a late cap is refused, and the longer staircase wins" {
  person = near_the_end()
  expect person.report()[1].ends_with("The crystal is cooling, so nobody can cap now.")
  person.play([(-3, 0)])
  expect person.caption() == "The crystal is cooling, so it’s too late for a cap."
  person.play([(0, 1), (-4, -2)])
  expect person.tab.texts(css(".score")) == ["5 steps", "6 steps"]
  expect person.report() == ["Azure wins", "A staircase of 6 steps beats one of 5."]
}

test "the finished crystal turns in rainbow light, until that's switched off" {
  person = near_the_end()
  expect not person.tab.is_visible("Rainbow light")
  person.play([(0, 1), (0, -1)])
  expect person.report()
    == ["A perfect tie", "Both staircases have 5 steps, and both end at level 6."]
  first = middle(person)
  expect middle(person) != first
  person.tab.click("Rainbow light")
  resting = middle(person)
  expect middle(person) == resting
}

test "for someone who asks for less motion, the rainbow holds still and the stairs keep their sheen" {
  person = near_the_end()
  person.tab.set_reduced_motion(true)
  plain = middle(person)
  person.play([(0, 1), (0, -1)])
  lit = middle(person)
  expect lit != plain and middle(person) == lit
  expect (sheen_at(person, 2, 0), sheen_at(person, -2, 0)) == ("gold", "azure")
}

// Each player's last cube is a second step, as good as the one that they had at (2, 0) or (-2, 0).
test "the rainbow spares the beaded steps, and colors the older ones that they replace" {
  set_time_limit(120s)
  person = near_the_end()
  person.tab.set_reduced_motion(true)
  person.play([(2, 1), (-2, 1)])
  cubes = [(2, 1), (-2, 1), (2, 0), (-2, 0)]
  lit = colors_of(person, cubes)
  person.tab.click("Rainbow light")
  plain = colors_of(person, cubes)
  expect List.filled_by(4, i => lit[i] == plain[i]) == [true, true, false, false]
}

test "the rainbow spares the steps that won, and colors a newer staircase that ends lower" {
  set_time_limit(120s)
  person = Viewer.for_two(desktop, won_by_height).from_above()
  cubes = [(4, -5), (3, -4), (2, 1), (3, 2)]
  lit = colors_of(person, cubes)
  person.tab.click("Rainbow light")
  plain = colors_of(person, cubes)
  expect List.filled_by(4, i => lit[i] == plain[i]) == [true, true, false, false]
}

// This looks beside any bead, once the light has settled.
fn colors_of(person: Viewer, cubes: [(Int, Int)]) -> List<TestColor> {
  wait(3s)
  cubes.map(((x, y)) => color_near(person, on_column(x, y), 0.17, 0.31))
}

test "the crystal stops turning when someone asks for less motion and switches the rainbow off" {
  person = near_the_end()
  person.play([(0, 1), (0, -1)])
  person.tab.set_reduced_motion(true)
  person.tab.click("Rainbow light")
  resting = middle(person)
  expect middle(person) == resting
}

type Switch = motion | rainbow

test "after any two switches, the picture moves just if it's in the rainbow and motion is allowed" {
  set_time_limit(120s)
  person = near_the_end()
  person.tab.set_frame_rate(4)
  var is_still = each(false, true), is_lit = true
  person.tab.set_reduced_motion(is_still)
  person.play([(0, 1), (0, -1)])
  for _ in 0..2 {
    match each(Switch.all) {
      :motion => {
        is_still = not is_still
        person.tab.set_reduced_motion(is_still)
      }
      :rainbow => {
        is_lit = not is_lit
        person.tab.click("Rainbow light")
      }
    }

    first = middle(person)
    expect (middle(person) != first) == (is_lit and not is_still)
  }
}

test "Rainbow light goes with an Undo, and is back on when the crystal is finished again" {
  set_time_limit(120s)
  var person = Viewer.for_two(desktop, won_by_height)
  expect person.caption() == "The crystal is finished. Drag to turn it in the light."
  person.tab.click("Rainbow light")
  expect person.tab.attribute("Rainbow light", "aria-pressed") == "false"
  person.tab.click("Undo")
  expect not person.tab.is_visible("Rainbow light")

  person = person.from_above()
  person.play(won_by_height[47..])
  expect person.tab.attribute("Rainbow light", "aria-pressed") == "true"
}
