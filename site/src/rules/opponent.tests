import ./crystal { Funnel }
import ./game { Game, Outcome }
import ./grid { Column }
import ./positions { played, played_at_random }
import ./seeds { Seed, SeedNumber }

fn match_between(gold: Strength, azure: Strength, funnel: Funnel, luck: Int) -> Game {
  var position = Game(Seed { funnel })
  while choose(position, if position.turn() == :gold { gold } else { azure }, luck)
      is some(column) {
    position.play(column)
  }

  position
}

test "a keen opponent caps the one step that can't be replaced in a move" {
  // Gold climbs from (1, 0) to a stack of two at (3, 2).
  (a, b, c) = each(((-4, 0), (-4, 2), (-4, -2)), ((-3, 0), (-2, 0), (-1, 0)))
  position = played([(3, 2), a, (3, 2), b, (3, 1), c, (2, 0), (0, -4), (1, 0)])
  expect choose(position, :keen, 1) == Column { x: 3, y: 1 }
}

test "at every strength, it breaks a staircase in the course of a game" {
  set_time_limit(120s)
  finished = match_between(:gentle, each(Strength.all), :small, 1)
  var position = Game(Seed { funnel: :small }), breaks = 0
  for move in finished.moves {
    before = position.staircase(:gold).size
    position.play(move.spot.column() else panic("the move was legal"))
    if move.player == :azure and position.staircase(:gold).size < before { breaks += 1 }
  }

  expect breaks > 0
}

test "a keen opponent beats a gentle one more often than not" {
  set_time_limit(120s)
  outcomes = List.filled_by(16, luck => match_between(:gentle, :keen, :small, luck).outcome())
  expect outcomes.count(outcome => outcome is some(:longer(:azure)) | some(:higher(:azure))) > 8
}

fn lead(position: Game) -> Int {
  Int(position.staircase(:azure).size) - position.staircase(:gold).size
}

test "no last cube would give a bigger lead than the one that it picks" {
  position = played_at_random(:small, each(0..6), 47)
  leads = position.legal_columns().filter_map(column => position.after(column)).map(lead)
  column = choose(position, :keen, 0) else panic("there's a move")
  expect position.after(column).map(lead) == leads.max()
}

fn value_without_pruning(position: Game, depth: Int) -> Int {
  if depth == 0 { return advantage(position, position.turn()) }
  nexts = position.legal_columns().filter_map(column => position.after(column))
  nexts.map(next => -value_without_pruning(next, depth - 1)).max() else panic("there's a move")
}

test "pruning doesn't change what a position is worth" {
  set_time_limit(120s)
  position = played_at_random(:small, 3, each(9, 20))
  pruned = search(position, 2, 121, -beyond_any_value, beyond_any_value)
  expect pruned == value_without_pruning(position, 2)
}

// The claims on `choose` say nothing of a call that panics, which would leave the page thinking.
test "it finds a move at any point of a game" (
  game_luck: u16,
  cubes: u8,
  luck: Int,
  strength: Strength,
  number: SeedNumber?,
) {
  set_time_limit(120s)
  position = played_at_random(Funnel.all[game_luck % 2], game_luck, cubes % 48, number: number)
  expect choose(position, strength, luck) is not none
}
