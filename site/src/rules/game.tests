import ./crystal { Funnel }
import ./grid { Column, Spot }
import ./positions { drawn_on_2523, forks, played, played_at_random, twin_flights, won_by_height }
import ./seeds { Seed, SeedNumber }
import ./stairs

test "covering a rival costs a cap, and covering yourself or the seed doesn't" {
  game = played([(3, 0), (3, 0), (0, 3), (3, 0)])
  expect game.moves.map(move => move.is_cap) == [false, true, false, false]
  expect (game.caps_left(:gold), game.caps_left(:azure)) == (3, 2)
  expect (game.cubes_left(:gold), game.cubes_left(:azure)) == (22, 22)
}

test "a fourth cap is refused" {
  game = played([(3, 0), (3, 0), (3, 1), (3, 1), (3, 2), (3, 2), (3, 3)])
  expect game.refusal(Column { x: 3, y: 3 }) == :no_caps_left
  expect game.refusal(Column { x: 3, y: 2 }) is none
}

test "the crystal cools when each player has three cubes left" {
  expect not played_at_random(:large, 1, 41).is_cooling()
  expect played_at_random(:large, 1, 42).is_cooling()
}

test "a game lasts for all 48 cubes, and leaves the center as the one lowest place" {
  game = played_at_random(each(Funnel.small, Funnel.large), each(0..10), 48)
  expect game.outcome() is not none
  for column in grid.all_columns() {
    if game.crystal.top(column) is some(cube) {
      expect (cube.spot.level == 0) == (column == Column { x: 0, y: 0 })
    }
  }
}

test "a replay stops at a move that isn't legal" {
  columns = [Column { x: 3, y: 0 }, Column { x: 0, y: 0 }, Column { x: 2, y: 0 }]
  expect replay(Seed { funnel: :small }, columns) == played([(3, 0)])
}

fn flight(from: Int, to: Int) -> List<Spot> {
  List.filled_by(to - from + 1, i => Spot { x: i, y: 0, level: from + i })
}

test "length wins, and height only breaks a tie" {
  expect judge(flight(2, 5), flight(6, 8)) == :longer(:gold)
  expect judge(flight(2, 4), flight(3, 5)) == :higher(:azure)
  expect judge(flight(4, 6), flight(3, 5)) == :higher(:gold)
  expect judge(flight(2, 4), flight(2, 4)) == :draw
}

test "spurs and flaws change the opening moves, but not the players' cubes or caps" {
  (funnel, number, moves) =
    each<(Funnel, SeedNumber?, Int)>((:large, 217, 97), (:small, 217, 65), (:large, none, 104))
  game = Game(Seed { funnel, number })
  expect game.legal_columns().size == moves and game.turn() == :gold
  for player in Player.all {
    expect (game.cubes_left(player), game.caps_left(player)) == (24, 3)
    expect game.staircase(player) == []
  }
}

test "an overhang hangs from a flaw alone" {
  game = played([(2, 4)], seed: Seed { funnel: :small, number: 217 })
  cube = Spot { x: 2, y: 4, level: 3 }
  expect game.moves.map(move => move.spot) == [cube]
  expect grid.Side.all.filter(side => game.crystal.has(cube.beside(side))) == [:north]
  expect game.refusal(Column { x: 2, y: 3 }) == :blocked(:flaw)
}

test "a spur is nobody's step, covering it isn't a cap, and it counts toward the height limit" {
  game = played([(1, 0), (2, 1)], seed: Seed { funnel: :large, number: 217 })
  expect game.staircase(:gold) == [Spot { x: 1, y: 0, level: 2 }]
  expect game.moves[1]
    == Move { player: :azure, spot: Spot { x: 2, y: 1, level: 4 }, is_cap: false }
  expect game.caps_left(:azure) == 3
  expect game.refusal(Column { x: -2, y: -1 }) == :blocked(:terrace_full)
}

test "on any seed, a game lasts for all 48 cubes, and leaves the flaws as they were" (
  funnel: Funnel,
  number: SeedNumber,
  luck: u16,
) {
  game = played_at_random(funnel, luck, 48, number: number)
  expect game.outcome() is not none and game.crystal.flaws.size == 6
  for flaw in game.crystal.flaws { expect game.crystal.top(flaw) == Crystal(funnel).top(flaw) }
}

// The level matters, since on seed 2819 every open column's opposite is open too.
test "every seed has an opening move whose mirror image isn't a move" {
  set_time_limit(180s)
  funnel = each(Funnel.all)
  for number in 1..=seeds.last_number {
    game = Game(Seed { funnel, number })
    spots = game.legal_columns().map(column => game.crystal.next_spot(column))
    expect spots.any(spot => not spots.has(Spot { ..spot, x: -spot.x, y: -spot.y }))
  }
}

// The columns of Gold's beads and of Azure's, from the foot up.
fn beads(moves: [(Int, Int)], number: SeedNumber? = none) -> List<List<(Int, Int)>> {
  game = played(moves, seed: Seed { funnel: :large, number })
  Player.all.map(player => game.beaded_staircase(player).map(step => (step.x, step.y)))
}

test "among single cubes, each player's bead moves to their newest, even if that's lower" {
  expect beads([]) == [[], []]
  expect beads([(4, 0), (-4, 0), (4, 2)]) == [[(4, 2)], [(-4, 0)]]
  expect beads([(4, 0), (-4, 0), (4, 2), (-4, 2)]) == [[(4, 2)], [(-4, 2)]]
  expect beads([(4, 0), (-4, 0), (1, 0)]) == [[(1, 0)], [(-4, 0)]]
}

test "the newest cube can be a staircase's top, its middle or its foot" {
  expect beads(forks[..6]) == [[(0, 1), (-1, 2), (0, 3)], [(0, -1), (-1, -2), (0, -3)]]
  expect beads(forks[..7]) == [[(0, 1), (1, 2), (0, 3)], [(0, -1), (-1, -2), (0, -3)]]
  expect beads(forks) == [[(0, 1), (1, 2), (0, 3)], [(0, -1), (1, -2), (0, -3)]]

  over_spur = [(2, 0), (-4, 0), (2, 1), (-4, 2), (1, 2)]
  expect beads(over_spur[..4], number: 217)[0] == [(2, 0), (2, 1)]
  expect beads(over_spur, number: 217)[0] == [(1, 2), (2, 1)]
}

test "of two staircases that are as long, the newer has the beads" {
  expect beads(twin_flights) == [[(0, 3), (0, 4)], [(0, -3), (0, -4)]]
}

test "a cap sends the beads back to the cube before, or leaves none" {
  row = [(4, -2), (-4, 0), (4, 0), (-4, 2), (4, 2), (-4, -2), (4, 4), (4, 4)]
  expect beads(row[..7])[0] == [(4, 4)]
  expect beads(row) == [[(4, 2)], [(4, 4)]]
  expect beads([(4, 0), (4, 0)]) == [[], [(4, 0)]]
}

// SPEC.md says that the highlighted staircase is a longest one.
test "a cube that's only on a shorter staircase leaves the beads where they were" {
  expect beads(twin_flights[..4] + [(0, 4)])[0] == [(3, 0), (4, 0)]
  expect beads(twin_flights + [(4, 3), (-4, 3)]) == beads(twin_flights)
}

test "a finished crystal's beads are on the staircases that the result goes by" {
  expect beads(won_by_height) == [[(4, -5), (3, -4)], [(1, -5), (2, -5)]]
  expect beads(won_by_height[..47]) == [[(2, 1), (3, 2)], [(-5, 0), (-4, -1)]]
  expect beads(drawn_on_2523, number: 2523)
    == [[(-5, 0), (-4, -1), (-3, -2), (-4, -2)], [(3, 5), (2, 4), (1, 4), (0, 4)]]
}

test "after each move, the beaded staircase agrees with trying every path" (
  funnel: Funnel,
  number: SeedNumber?,
  luck: u16,
) {
  var game = Game(Seed { funnel, number })
  for played_move in played_at_random(funnel, luck, 48, number: number).moves {
    game.play(played_move.spot.column() else panic("the move was legal"))
    for player in Player.all {
      paths = stairs.all_staircases(game.crystal, player.sheen)
      found = game.beaded_staircase(player)
      rank = paths.map(path => rank_of(path, game)).max()
      expect if paths.is_empty() {
        found == []
      } else {
        paths.has(found) and rank_of(found, game) == rank
      }
    }
  }
}

// A staircase ranks by its length, then by its newest cube, and then by its summit. Once the game
// is over, its summit comes before its newest cube.
fn rank_of(path: [Spot], game: Game) -> (Int, Int, Int) {
  newest = game.moves.find_last_where(move => path.has(move.spot)) else panic("it was played")
  top = path[path.size - 1].level
  if game.moves.size == 48 { (path.size, top, newest) } else { (path.size, newest, top) }
}
