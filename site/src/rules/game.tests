import ./crystal { Funnel }
import ./grid { Column, Spot }
import ./positions { played, played_at_random }

test "covering a rival costs a cap, and covering yourself or the seed doesn't" {
  game = played([(3, 0), (3, 0), (0, 3), (3, 0)])
  expect game.moves.map(move => move.is_cap) == [false, true, false, false]
  expect (game.caps_left(:gold), game.caps_left(:azure)) == (3, 2)
  expect (game.cubes_left(:gold), game.cubes_left(:azure)) == (22, 22)
}

test "a fourth cap is refused" {
  game = played([(3, 0), (3, 0), (3, 1), (3, 1), (3, 2), (3, 2), (3, 3)])
  expect game.refusal(Column { x: 3, y: 3 }) == :no_caps_left
  expect game.refusal(Column { x: 3, y: 2 }) is none
}

test "the crystal cools when each player has three cubes left" {
  expect not played_at_random(:large, 1, 41).is_cooling()
  expect played_at_random(:large, 1, 42).is_cooling()
}

test "a game lasts for all 48 cubes, and leaves the center as the one lowest place" {
  game = played_at_random(each(Funnel.small, Funnel.large), each(0..10), 48)
  expect game.outcome() is not none
  for column in grid.all_columns() {
    if game.crystal.top(column) is some(cube) {
      expect (cube.spot.level == 0) == (column == Column { x: 0, y: 0 })
    }
  }
}

test "a replay stops at a move that isn't legal" {
  columns = [Column { x: 3, y: 0 }, Column { x: 0, y: 0 }, Column { x: 2, y: 0 }]
  expect replay(:small, columns) == played([(3, 0)])
}

fn flight(from: Int, to: Int) -> List<Spot> {
  List.filled_by(to - from + 1, i => Spot { x: i, y: 0, level: from + i })
}

test "length wins, and height only breaks a tie" {
  expect judge(flight(2, 5), flight(6, 8)) == :longer(:gold)
  expect judge(flight(2, 4), flight(3, 5)) == :higher(:azure)
  expect judge(flight(4, 6), flight(3, 5)) == :higher(:gold)
  expect judge(flight(2, 4), flight(2, 4)) == :draw
}
