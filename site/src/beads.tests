// The highlighted staircases, as they're read back from the canvas.
import test_tabs { TestColor, css }
import ./rules/game { Player }
import ./rules/grid { Spot }
import ./rules/positions { forks, random_moves, sample_game, twin_flights, won_by_height }
import ./rules/record { Setup }
import ./testing/sight { bead_at, bead_number_at, color_near, light }
import ./testing/viewer { Gesture, Viewer, desktop, on_column, phone }

with test_tabs

// Both staircases climb the far side of the hollow. Each player also has cubes that aren't steps.
const moves = [(-4, 0), (0, -3), (-3, 0), (0, -2), (-2, 0), (0, -1), (-1, 0), (3, -4), (-4, 2)]
const gold_steps = [1, 2, 3, 4].map(n => Spot { x: -n, y: 0, level: n + 1 })
const azure_steps = [1, 2, 3].map(n => Spot { x: 0, y: -n, level: n + 1 })

const views: List<List<Gesture>> = [
  [],
  [:look_from_above],
  [:drag(-60.0, -40.0)],
  [:swipe(50.0, 30.0), :pinch(100.0, 0.0, 1.3)],
  [:drag(-30.0, 20.0), :scroll_all_the_way_out],
]

fn after(gestures: [Gesture]) -> Viewer {
  var person = Viewer()
  person.load(Setup { seating: :two_people }, moves)
  for gesture in gestures {
    person.make(gesture)
    person.rest()
  }

  person
}

fn thread_colors(person: Viewer, steps: [Spot]) -> List<TestColor> {
  List.filled_by(steps.size - 1, i => {
    (from, to) = (person.top_of(steps[i]), person.top_of(steps[i + 1]))
    person.color_at(((from.0 + to.0) / 2.0, (from.1 + to.1) / 2.0))
  })
}

test "both longest staircases are beaded and threaded in their own colors, in any view" {
  set_time_limit(120s)
  person = after(each(views))
  cubes = person.saved().position().moves.map(move => move.spot)

  // Each lowest step is on the first terrace, which can't rise any more.
  expect Set.of(cubes.filter(spot => bead_at(person, spot) == :dark))
    == Set.of([gold_steps[0], azure_steps[0]])
  expect Set.of(cubes.filter(spot => bead_at(person, spot) == :white))
    == Set.of(gold_steps[1..] + azure_steps[1..])
  expect thread_colors(person, gold_steps)
    == List.filled(3, TestColor { r: 255, g: 237, b: 183, a: 255 })
  expect thread_colors(person, azure_steps)
    == List.filled(2, TestColor { r: 167, g: 227, b: 255, a: 255 })
}

test "a step that's behind the next one shows through faintly" {
  person = after([:drag(225.0, 0.0)])
  expect bead_at(person, gold_steps[3]) == :white
  on_bead = light(color_near(person, gold_steps[0], 0.0, -0.15))
  on_cube = light(color_near(person, gold_steps[0], 0.0, -0.3))
  expect 120 < on_bead < on_cube - 80
}

// The underside is a dark purple, so only a thread can put this much green there.
test "the staircases show through the crystal from underneath" {
  person = after([:drag(0.0, -290.0)])
  threads = thread_colors(person, gold_steps) + thread_colors(person, azure_steps)
  expect threads.filter(color => color.g < 85) == []
}

test "the lowest bead of each staircase is the one that says 1" {
  set_time_limit(120s)
  person = after([:look_from_above, :pinch(100.0, 0.0, 1.4)])
  expect gold_steps.map(step => bead_number_at(person, step)) == ["1", "2", "3", "4"]
  expect azure_steps.map(step => bead_number_at(person, step)) == ["1", "2", "3"]
}

test "in the sample game, the beads read 1, 2 and 3, and just the last two are marked as moves" {
  set_time_limit(120s)
  var person = Viewer.for_two(each(desktop, phone), sample_game)
  steps = [(0, 1, 2), (1, 2, 3), (0, 3, 4)].map(((x, y, level)) => Spot { x, y, level })
  expect steps.map(step => bead_at(person, step)) == [:dark, :white, :white]
  person = person.from_above()
  expect steps.map(step => bead_at(person, step)) == [:dark, :white, :white]
  expect steps.map(step => bead_number_at(person, step)) == ["1", "2", "3"]
}

test "a bead of either sheen is marked just if its column is a legal move, at any stage of a game" {
  set_time_limit(120s)
  round = each(0..8)
  played = random_moves(round, 13 + 5 * round)
  var person = Viewer.for_two([phone, desktop][round / 4], played).from_above()
  person.make(:keys(2 * round, round % 2))
  person.rest()
  position = person.saved().position()
  steps = Player.all.flat_map(player => position.beaded_staircase(player))
  expect steps.filter(step => bead_at(person, step) == :white)
    == steps.filter(step => position.legal_columns().any(column => step.column() == column))
}

// Which of Gold's uncovered cubes and of Azure's have a bead on the canvas, from the lowest up.
fn beaded(person: Viewer) -> List<List<(Int, Int)>> {
  crystal = person.saved().position().crystal
  Player.all.map(player => {
    crystal.uncovered(player.sheen)
      .filter(cube => bead_at(person, cube) != :missing)
      .sorted_by(cube => cube.level)
      .map(cube => (cube.x, cube.y))
  })
}

test "a player's bead moves to the cube that they place, and their rival's stays" {
  set_time_limit(120s)
  person = Viewer.for_two(each(desktop, phone), [(4, 0), (-4, 0), (4, 2)]).from_above()
  expect beaded(person) == [[(4, 2)], [(-4, 0)]]
  person.click(Spot { x: -4, y: 2, level: 4 })
  person.rest()
  expect beaded(person) == [[(4, 2)], [(-4, 2)]]
  expect person.tab.texts(css(".score")) == ["1 step", "1 step"]
}

test "the beads are the same after a reload and in other views, and go back with each Undo" {
  set_time_limit(120s)
  (gold, azure) = ([(0, 1), (1, 2), (0, 3)], [(0, -1), (1, -2), (0, -3)])
  var person = Viewer.for_two(desktop, forks)
  person.tab.reload()
  for gesture in [Gesture.look_from_above, :turn_left] {
    person.make(gesture)
    person.rest()
    expect beaded(person) == [gold, azure]
  }

  person.tab.click("Undo")
  person.rest()
  expect beaded(person) == [gold, [(0, -1), (-1, -2), (0, -3)]]
  person.tab.click("Undo")
  person.rest()
  expect beaded(person) == [[(0, 1), (-1, 2), (0, 3)], [(0, -1), (-1, -2), (0, -3)]]
}

test "the newer of two like staircases is beaded, for a person and for the page" {
  set_time_limit(120s)
  var person = Viewer.for_two(desktop, []).from_above()
  person.load(Setup { seating: each(:two_people, :person_first) }, twin_flights)
  expect beaded(person) == [[(0, 3), (0, 4)], [(0, -3), (0, -4)]]
  expect person.tab.texts(css(".score")) == ["2 steps", "2 steps"]
  expect person.tab.texts(css(".flight li")) == ["4", "5", "4", "5"]
}

test "a bead on a lower cube leaves the card's level alone" {
  person = Viewer.for_two(desktop, [(4, 0), (-4, 0), (1, 0)]).from_above()
  expect beaded(person) == [[(1, 0)], [(-4, 0)]]
  expect person.tab.texts(css(".gold li")) == ["5"]
}

test "a cap takes the bead, which goes back to the cube before if there is one" {
  set_time_limit(120s)
  var person = Viewer.for_two(desktop, [
    (4, -2), (-4, 0), (4, 0), (-4, 2), (4, 2), (-4, -2), (4, 4),
  ]).from_above()
  expect beaded(person) == [[(4, 4)], [(-4, -2)]]
  person.click(Spot { x: 4, y: 4, level: 5 })
  person.rest()
  expect beaded(person) == [[(4, 2)], [(4, 4)]]
  person.load(Setup { seating: :two_people }, [(4, 0), (4, 0)])
  expect beaded(person) == [[], [(4, 0)]]
  expect person.tab.texts(css(".azure li")) == ["6"]
}

test "on seed 217, a move that changes no score still moves the foot's bead" {
  set_time_limit(120s)
  person =
    Viewer.for_two(desktop, [(2, 0), (-4, 0), (2, 1), (-4, 2)], seed_number: 217).from_above()
  expect beaded(person)[0] == [(2, 0), (2, 1)]
  person.hover(on_column(1, 2))
  expect person.caption() == "A cube at level 3. Neither score changes yet."
  person.click(on_column(1, 2))
  person.rest()
  expect beaded(person)[0] == [(1, 2), (2, 1)]
  expect bead_number_at(person, Spot { x: 1, y: 2, level: 3 }) == "1"
  expect bead_number_at(person, Spot { x: 2, y: 1, level: 4 }) == "2"
}

test "a finished crystal's beads agree with the result, after a reload too, until an Undo" {
  set_time_limit(120s)
  var person = Viewer.for_two(desktop, won_by_height)
  if each(false, true) { person.tab.reload() }
  person.rest()
  person = person.from_above()
  expect person.tab.has_text(css(".report"), "ending at level 6 beats level 5")
  expect beaded(person) == [[(4, -5), (3, -4)], [(1, -5), (2, -5)]]
  expect person.tab.has_text(css(".legend"), "a longest staircase that ends highest")
  person.tab.click("Undo")
  person.rest()
  expect beaded(person) == [[(2, 1), (3, 2)], [(-5, 0), (-4, -1)]]
  expect person.tab.has_text(css(".legend"), "through the player’s newest cube")
}
