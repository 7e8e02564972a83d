// Games for other tests to start from.
import random
import ./crystal { Funnel }
import ./game { Game }
import ./grid { Column }
import ./seeds { Seed, SeedNumber }

pub fn played(moves: [(Int, Int)], seed: Seed = Seed { funnel: :small }) -> Game {
  var position = Game(seed)
  for (x, y) in moves { position.play(Column { x, y }) }

  position
}

pub fn played_at_random(
  funnel: Funnel,
  luck: Int,
  move_count: Int,
  number: SeedNumber? = none,
) -> Game {
  var rng = random.new(luck), position = Game(Seed { funnel, number })
  for _ in 0..move_count {
    position.play(rng.choice(position.legal_columns()) else panic("there's always room to grow"))
  }

  position
}

pub fn random_moves(luck: Int, move_count: Int, number: SeedNumber? = none) -> List<(Int, Int)> {
  played_at_random(:large, luck, move_count, number: number).moves
    .map(move => (move.spot.x, move.spot.y))
}
