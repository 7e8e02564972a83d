// How the page chooses its moves.
import json { Json }
import random
import ./game { Game, Player }
import ./grid { Column }
import ./stairs

// The search looks `depth` moves ahead, along the `breadth` most promising ones at each turn. Up to
// `whim` points are then added to each move at random.
pub table Strength | title: Str | depth: Int | breadth: Int | whim: Int {
  gentle           | "Gentle"   | 1          | 16           | 300
  keen             | "Keen"     | 2          | 20           | 12
  ruthless         | "Ruthless" | 4          | 9            | 3
}

Strength is Json

// What a position is worth, in points.
const per_step = 100
const per_summit_level = 12
const per_way_up = 3
const per_final_step = 10_000
const beyond_any_value = 1_000_000

// Having 0 to 3 caps in hand is worth this much for each move in which they could still be played.
// The last is the dearest, which spreads them over the game.
const per_move_with_caps = [0, 6, 10, 12]

data Candidate { index: Int, position: Game, value: Int }

// The same game, strength and luck always give the same move.
pub fn choose(position: Game, strength: Strength, luck: Int) -> Column? uses nothing {
  claim if result is some(column) { position.refusal(column) is none }
  claim if result is none {
    every column: Column { position.refusal(column) is not none }
  }

  legal = position.legal_columns()
  if legal.is_empty() { return none }
  legal[best_index(position, legal, strength, luck)]
}

fn best_index(position: Game, legal: [Column], strength: Strength, luck: Int) -> Int {
  var rng = random.stream(luck, position.moves.size), best = 0, best_value = -beyond_any_value
  var candidates = try_each(position, legal)

  // Without a shuffle, ties would always favor the same side of the crystal.
  rng.shuffle(edit candidates)
  for candidate in most_promising(candidates, strength.breadth) {
    whim = rng.below(strength.whim)
    reply = search(
      candidate.position,
      strength.depth - 1,
      strength.breadth,
      -beyond_any_value,
      whim - best_value,
    )
    if whim - reply > best_value { (best, best_value) = (candidate.index, whim - reply) }
  }

  best
}

// What the position is worth to the player whose turn it is, by negamax with alpha-beta pruning.
fn search(position: Game, depth: Int, breadth: Int, alpha: Int, beta: Int) -> Int {
  candidates = if depth == 0 { [] } else { try_each(position, position.legal_columns()) }
  if candidates.is_empty() { return advantage(position, position.turn()) }

  var best = alpha
  for candidate in most_promising(candidates, if depth == 1 { 1 } else { breadth }) {
    best = max(best, -search(candidate.position, depth - 1, breadth, -beta, -best))
    if best >= beta { break }
  }

  best
}

fn try_each(position: Game, legal: [Column]) -> List<Candidate> {
  List.filled_by(legal.size, index => {
    next = position.after(legal[index]) else panic("the move is legal")
    Candidate { index, value: advantage(next, position.turn()), position: next }
  })
}

fn most_promising(take candidates: List<Candidate>, count: Int) -> List<Candidate> {
  candidates.sort_by(candidate => -candidate.value)
  candidates.truncate(count)
  candidates
}

fn advantage(position: Game, player: Player) -> Int {
  prospects(position, player) - prospects(position, player.rival())
}

// Besides the longest staircase, this counts the top of every other, since a player who has several
// ways up can survive a cap. A cap is worth keeping for as long as there's time to use it.
fn prospects(position: Game, player: Player) -> Int {
  treads = position.crystal.uncovered(player.sheen)
  var tops = copy treads, length = 0, summit = 0, ways_up = 0
  while tops.max_by(top => top.level) is some(highest) {
    summit = highest.level
    length += 1
    ways_up += length * tops.size
    tops = stairs.one_step_up(tops, treads)
  }

  if position.moves_left() == 0 {
    return per_final_step * length + 20 * per_summit_level * summit
  }

  time_to_cap = max(position.moves_left() - 2 * game.cooling_cubes, 0)
  per_step * length
    + per_summit_level * summit
    + per_way_up * ways_up
    + per_move_with_caps[position.caps_left(player)] * time_to_cap
}
