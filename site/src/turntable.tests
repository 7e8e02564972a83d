// Turning, tilting and zooming change the picture, and nothing else.
import test_tabs { wait }
import ./rules/game { Game, Player }
import ./rules/grid { Column }
import ./rules/opponent { Strength }
import ./rules/record { Setup }
import ./testing/sight { sees_dot }
import ./testing/viewer { Gesture, Viewer, deck }

with test_tabs

// Each of these ends steep enough that no column hides another's dot.
const steep_views: List<List<Gesture>> = [
  [:drag(170.0, 65.0), :scroll_all_the_way_out],
  [:swipe(-40.0, -250.0), :swipe(-260.0, 315.0), :pinch(100.0, 0.0, 0.9)],
]

test "after a drag, a tilt and a zoom, the dots are still just the legal moves" {
  set_time_limit(120s)
  var person = Viewer()
  person.load(Setup { seating: :two_people }, [(2, 0), (-5, 2), (0, 1), (4, -3), (-1, -3)])
  for gesture in each(steep_views) { person.make(gesture) }
  person.rest()

  position = person.saved().position()
  expect position.moves.size == 5
  beaded = Player.all.flat_map(player => position.beaded_staircase(player))
  columns = grid.all_columns().filter(column => not beaded.has(deck(position, column)))
  expect columns.filter(column => sees_dot(person, deck(position, column)))
    == columns.filter(column => position.refusal(column) is none)
}

// A person makes one gesture, clicks a column, and makes another while the page thinks.
data Round { before: Gesture, column: Column, meanwhile: Gesture }

// The page gives its second answer to a view from underneath. The nook at (2, 2) is refused.
const rounds = [
  Round {
    before: :drag(70.0, 50.0),
    column: Column { x: 4, y: 1 },
    meanwhile: :pinch(100.0, 0.0, 1.3),
  },
  Round { before: :swipe(-190.0, 10.0), column: Column { x: 2, y: 2 }, meanwhile: :turn_left },
  Round {
    before: :pinch(100.0, 0.0, 0.8),
    column: Column { x: -4, y: 1 },
    meanwhile: :drag(30.0, -300.0),
  },
  Round {
    before: :swipe(110.0, 290.0),
    column: Column { x: 0, y: -2 },
    meanwhile: :scroll_all_the_way_out,
  },
  Round {
    before: :drag(-15.0, -100.0),
    column: Column { x: -2, y: -4 },
    meanwhile: :look_from_above,
  },
]

test "however the view is dragged, tilted and zoomed, the game goes as it would with no view" {
  set_time_limit(180s)
  setup = Setup { strength: each(Strength.all), luck: 7 }
  var person = Viewer(), expected = Game(setup.seed())
  person.load(setup, [])
  for round in rounds {
    person.make(round.before)
    person.click(deck(expected, round.column))
    person.make(round.meanwhile)
    if expected.refusal(round.column) is none {
      expect person.tab.is_visible("The page is thinking…")
      expected.play(round.column)
      expected.play(
        opponent.choose(expected, setup.strength, setup.luck) else panic("it has a move")
      )
    }

    wait(2s)
    expect person.saved().position().moves == expected.moves
  }

  expect expected.moves.size == 8
}
