// Games for other tests to start from.
import random
import ./crystal { Funnel }
import ./game { Game }
import ./grid { Column }
import ./seeds { Seed, SeedNumber }

pub fn played(moves: [(Int, Int)], seed: Seed = Seed { funnel: :small }) -> Game {
  var position = Game(seed)
  for (x, y) in moves { position.play(Column { x, y }) }

  position
}

pub fn played_at_random(
  funnel: Funnel,
  luck: Int,
  move_count: Int,
  number: SeedNumber? = none,
) -> Game {
  var rng = random.new(luck), position = Game(Seed { funnel, number })
  for _ in 0..move_count {
    position.play(rng.choice(position.legal_columns()) else panic("there's always room to grow"))
  }

  position
}

pub fn random_moves(
  luck: Int,
  move_count: Int,
  funnel: Funnel = :large,
  number: SeedNumber? = none,
) -> List<(Int, Int)> {
  played_at_random(funnel, luck, move_count, number: number).moves
    .map(move => (move.spot.x, move.spot.y))
}

// In the order that they're drawn.
pub const flaws_of_217 = [(1, 1), (2, -2), (0, -2), (3, -3), (-3, 2), (2, 3)]

// Gold climbs (0, 1), (1, 2) and (0, 3), from level 2 to 4, and is to move.
pub const sample_game = [(0, 1), (0, -4), (1, 2), (4, 0), (0, 3), (-4, 0)]

// Each player builds three steps, and then a second middle step.
pub const forks = [(0, 1), (0, -1), (-1, 2), (-1, -2), (0, 3), (0, -3), (1, 2), (1, -2)]

// Each player builds two steps, and then two more elsewhere at the same levels.
pub const twin_flights = [(3, 0), (-3, 0), (4, 0), (-4, 0), (0, 3), (0, -3), (0, 4), (0, -4)]

// Each staircase zigzags up the rim, from level 6 to a corner of the fifth terrace at level 10.
pub fn towers() -> List<(Int, Int)> {
  stacks = [(5, 4, 6), (5, 5, 7), (5, 2, 4), (4, 3, 4), (4, 1, 2)]
  stacks
    .flat_map(((x, y, cubes)) => List.filled(cubes, (x, y)))
    .flat_map(((x, y)) => [(x, y), (-y, x)])
}

// Each player builds five steps, from level 2 to 6, and stacks spare cubes on their own side of the
// rim. Azure's moves are opposite Gold's, and each player has one cube left.
pub fn nearly_finished() -> List<(Int, Int)> {
  flight = [(4, 0), (3, 0), (2, 0), (1, 0), (4, 1), (4, 1), (4, 2), (4, 2)]
  spares = [(4, 4), (4, -4), (4, -3), (3, 4), (3, -4)].flat_map(stack => [stack, stack, stack])
  (flight + spares).flat_map(((x, y)) => [(x, y), (-x, -y)])
}

// A whole game on the large plain seed. Gold wins by ending higher, though not with its last cube.
pub const won_by_height = [
  (4, -1), (-5, -4), (-5, -5), (-4, -1), (-5, 1), (-3, -4), (-2, -3), (5, -4), (-4, -2), (-3, -1),
  (3, -4), (-1, 0), (5, -2), (-4, 3), (-3, 2), (1, -3), (3, -4), (0, 3), (-4, 3), (1, -3), (5, 4),
  (-2, 5), (4, -5), (-2, -4), (-5, 1), (1, 4), (-2, 5), (-1, -2), (-4, 3), (5, -5), (-1, 2),
  (-5, -3), (0, 5), (-3, -2), (2, 1), (2, -4), (-1, -4), (-2, 3), (2, -1), (4, 1), (4, -5),
  (1, -5), (4, 5), (2, -5), (-4, -4), (-5, 0), (3, 2), (2, -5),
]

// A whole game on large seed 2523. Azure's newest staircase is as long as its highest.
pub const drawn_on_2523 = [
  (-4, -1), (1, 4), (-4, -2), (2, 3), (-3, -2), (1, 3), (2, 3), (0, 4), (-2, -1), (1, 2), (0, 4),
  (2, 4), (1, 3), (-2, -1), (0, 3), (0, 1), (-1, 5), (3, 5), (-1, 4), (0, 4), (-2, 4), (4, 0),
  (-1, 4), (5, 1), (-4, -3), (3, 4), (-1, -2), (-2, 0), (-2, -3), (-1, 0), (-3, -2), (-2, -3),
  (-5, 0), (-3, 1), (-3, -2), (-4, 2), (-4, -2), (-4, 0), (-5, 1), (4, 4), (0, -1), (3, 4),
  (-4, 3), (4, 1), (1, -2), (4, 0), (-3, -5), (-4, -5),
]
