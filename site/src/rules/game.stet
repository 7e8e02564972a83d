// Turns, caps and who wins.
import ./crystal { Crystal, Obstacle, Sheen }
import ./grid { Column, Spot }
import ./seeds { Seed }
import ./stairs

pub const cubes_each = 24

// If caps were free, each player would just cover the other's last cube, and nobody would climb.
pub const caps_each = 3

// Nobody may cap with their last few cubes, so there's always time to answer a cap.
pub const cooling_cubes = 3

pub table Player | sheen: Sheen | title: Str {
  gold           | :gold        | "Gold"
  azure          | :azure       | "Azure"
}

pub fn Player.rival(self) -> Player {
  claim result != self

  if self == :gold { :azure } else { :gold }
}

// A cap is a cube that covers one of the rival's.
pub data Move { player: Player, spot: Spot, is_cap: Bool }

pub type Refusal = blocked(Obstacle) | no_cubes_left | no_caps_left | cooling

pub type Outcome = longer(Player) | higher(Player) | draw

pub type Game { pub readonly crystal: Crystal, pub readonly moves: List<Move> = [] }
  claim @moves.size <= 2 * cubes_each
  claim every i in 0..@moves.size { (@moves[i].player == :gold) == (i % 2 == 0) }
  claim every player: Player {
    @moves.count(move => move.is_cap and move.player == player) <= caps_each
  }
  claim every i in 0..@moves.size { not @moves[i].is_cap or i < 2 * (cubes_each - cooling_cubes) }
  // Every cube that has been played is still there, in its player's sheen, and they have no others.
  claim every move in @moves { @crystal.sheen_at(move.spot) == move.player.sheen }
  claim every spot: Spot {
    if @crystal.sheen_at(spot) is some(:gold) | some(:azure) {
      any move in @moves { move.spot == spot }
    }
  }
  claim every player: Player {
    @crystal.count_of(player.sheen) == @moves.count(move => move.player == player)
  }
  claim @crystal.count_of(:gold) == (@moves.size + 1) / 2
  claim @crystal.count_of(:azure) == @moves.size / 2
  claim @crystal.extra_silver() <= seeds.spur_count
  // No move is ever on a flaw.
  claim every move in @moves {
    every flaw in @crystal.flaws { move.spot.column() != flaw }
  }

pub fn Game.new(seed: Seed) -> Game {
  claim result.crystal == seed.crystal() and result.moves.is_empty()

  Game { crystal: seed.crystal() }
}

// Plays these columns in order, as far as the first that isn't legal.
pub fn replay(seed: Seed, columns: [Column]) -> Game {
  claim result.moves.size <= columns.size
  claim every i, move in result.moves { move.spot.column() == columns[i] }
  claim if columns.get(result.moves.size) is some(next) { result.refusal(next) is not none }
  claim result.crystal.flaws == seed.crystal().flaws
  claim every spot: Spot {
    (result.crystal.sheen_at(spot) == :silver) == seed.crystal().has(spot)
  }

  var game = Game(seed)
  for done, column in columns {
    // The game has all the moves so far, and its seed is untouched.
    invariant game.moves.size == done and game.crystal.flaws == seed.crystal().flaws
    invariant every spot: Spot {
      (game.crystal.sheen_at(spot) == :silver) == seed.crystal().has(spot)
    }

    game.play(column) catch _ { break }
  }

  game
}

pub fn Game.turn(self) -> Player {
  if @moves.size % 2 == 0 { :gold } else { :azure }
}

pub fn Game.cubes_left(self, player: Player) -> Int {
  claim result == cubes_each - @crystal.count_of(player.sheen)

  cubes_each - @moves.count(move => move.player == player)
}

pub fn Game.caps_left(self, player: Player) -> Int {
  caps_each - @moves.count(move => move.is_cap and move.player == player)
}

pub fn Game.moves_left(self) -> Int { 2 * cubes_each - @moves.size }

pub fn Game.is_cooling(self) -> Bool { @moves_left() <= 2 * cooling_cubes }

pub fn Game.is_cap(self, column: Column) -> Bool {
  claim result
    == (@crystal.sheen_at(@crystal.next_spot(column).beside(:bottom)) == @turn().rival().sheen)

  @crystal.top(column)?.sheen == @turn().rival().sheen
}

// Why the player whose turn it is can't add to this column, or none if they can.
pub fn Game.refusal(self, column: Column) -> Refusal? {
  spec caps_played = @moves.count(move => move.is_cap and move.player == @turn())
  spec may_cap = caps_played < caps_each and @moves.size < 2 * (cubes_each - cooling_cubes)
  spec fits = @moves.size < 2 * cubes_each and @crystal.meets_rim_rule(@crystal.next_spot(column))
  claim (result is none)
    == (fits and not @crystal.flaws.has(column) and (may_cap or not @is_cap(column)))

  if @moves_left() == 0 { return :no_cubes_left }
  if @crystal.obstacle(column) is some(obstacle) { return :blocked(obstacle) }
  if not @is_cap(column) { return none }
  if @is_cooling() { return :cooling }
  if @caps_left(@turn()) == 0 { :no_caps_left } else { none }
}

pub fn Game.legal_columns(self) -> List<Column> {
  claim every column: Column { result.has(column) == (@refusal(column) is none) }

  // Nobody is ever stuck, even with no caps left.
  claim result.is_empty() == (@moves.size == 2 * cubes_each)

  prove if @moves_left() > 0 {
    any column: Column { @crystal.is_open(column, @turn().rival().sheen) }
  } by {
    crystal.has_room(@crystal, @turn().sheen, @turn().rival().sheen)
  }

  grid.all_columns().filter(column => @refusal(column) is none)
}

pub fn Game.play(edit self, column: Column) fails Refusal {
  spec before = old self
  spec spot = before.crystal.next_spot(column)

  claim succeeds == (before.refusal(column) is none)
  claim if fails { identical(self, before) }
  claim if succeeds { before.crystal.meets_rim_rule(spot) }
  claim @crystal.flaws == before.crystal.flaws
  claim if succeeds { @crystal.sheen_at(spot) == before.turn().sheen }
  claim if succeeds {
    @moves == before.moves + [Move { player: before.turn(), spot, is_cap: before.is_cap(column) }]
  }

  claim every other: Spot {
    other == spot or @crystal.sheen_at(other) == before.crystal.sheen_at(other)
  }

  if @refusal(column) is some(refusal) { fail refusal }
  move = Move { player: @turn(), spot: @crystal.next_spot(column), is_cap: @is_cap(column) }
  @crystal.grow(column, move.player.sheen) catch obstacle { fail Refusal.blocked(obstacle) }
  @moves.push(move)
}

// The game as it would be after this move, or none if that isn't legal.
pub fn Game.after(self, column: Column) -> Game? {
  var next = copy self
  next.play(column) catch _ { return none }
  next
}

pub fn Game.staircase(self, player: Player) -> List<Spot> {
  claim stairs.is_staircase(result, @crystal, player.sheen)
  claim every other: List<Spot> {
    if stairs.is_staircase(other, @crystal, player.sheen) { stairs.matches_or_beats(result, other) }
  }

  stairs.longest(@crystal, player.sheen)
}

// Whether a staircase may be highlighted. It has to be a longest one and, once the game is over,
// one that ends highest.
pub spec fn Game.may_highlight(self, steps: [Spot], player: Player) -> Bool {
  stairs.is_longest(steps, @crystal, player.sheen)
    and if @moves.size == 2 * cubes_each {
      every other: List<Spot> {
        if stairs.is_staircase(other, @crystal, player.sheen) {
          stairs.matches_or_beats(steps, other)
        }
      }
    }
}

// The staircase to highlight with beads. Of those that may be highlighted, it's one through the
// newest cube that's on any of them.
pub fn Game.beaded_staircase(self, player: Player) -> List<Spot> uses nothing {
  claim @may_highlight(result, player)
  claim @follows_newest(result, player)

  // The beads never tell a player a different score from the one that they have.
  claim result.size == @staircase(player).size
  claim result.is_empty() == every spot: Spot { not @crystal.is_uncovered(spot, player.sheen) }

  // Nor do they end at a different level from the one that the result goes by.
  claim if @outcome() is not none { summit(result) == summit(@staircase(player)) }

  best = @staircase(player)
  for move in reverse @moves {
    steps = stairs.longest_through(@crystal, player.sheen, move.spot)
    if @is_as_good(steps, best) { return steps }
  }

  // This is only reached before the first move. After that, the loop comes to a step of `best` or,
  // if that's empty, takes the empty staircase that it finds first.
  []
}

// During play, any staircase of the best one's length will do for the beads. On a finished crystal
// it has to end as high too, since the result goes by that.
fn Game.is_as_good(self, steps: [Spot], best: [Spot]) -> Bool {
  is_as_long = steps.size == best.size
  if @moves_left() > 0 { is_as_long } else { is_as_long and summit(steps) == summit(best) }
}

// Whether each cube on a staircase that may be highlighted is one of these steps, or is older than
// one of them. Nor may such a staircase through the newest of the steps end higher than they do.
pub spec fn Game.follows_newest(self, steps: [Spot], player: Player) -> Bool {
  every i in 0..@moves.size {
    every other: List<Spot> {
      if @may_highlight(other, player) and other.has(@moves[i].spot) {
        (steps.has(@moves[i].spot) and stairs.matches_or_beats(steps, other))
          or any later in i + 1..@moves.size { steps.has(@moves[later].spot) }
      }
    }
  }
}

// This is none for as long as there's a move to make.
pub fn Game.outcome(self) -> Outcome? {
  claim (result is none) == any column: Column { @refusal(column) is none }
  claim (result is none) == (@moves.size < 2 * cubes_each)

  // Each player wins by the cubes of their own sheen. It's a draw only if none of these holds.
  claim if result is some(outcome) {
    (outcome == :longer(:gold)) == stairs.has_longer(@crystal, :gold, :azure)
      and (outcome == :longer(:azure)) == stairs.has_longer(@crystal, :azure, :gold)
      and (outcome == :higher(:gold)) == stairs.wins_tie(@crystal, :gold, :azure)
      and (outcome == :higher(:azure)) == stairs.wins_tie(@crystal, :azure, :gold)
  }

  if @legal_columns().is_empty() { judge(@staircase(:gold), @staircase(:azure)) } else { none }
}

fn judge(gold: [Spot], azure: [Spot]) -> Outcome {
  claim (result == :longer(:gold)) == (gold.size > azure.size)
  claim (result == :longer(:azure)) == (azure.size > gold.size)
  claim if gold.size == azure.size and gold.last() is some(a) and azure.last() is some(b) {
    (result == :higher(:gold)) == (a.level > b.level)
      and (result == :higher(:azure)) == (b.level > a.level)
  }

  if gold.size != azure.size {
    return :longer(if gold.size > azure.size { :gold } else { :azure })
  }

  if summit(gold) == summit(azure) { return :draw }
  :higher(if summit(gold) > summit(azure) { :gold } else { :azure })
}

pub fn summit(staircase: [Spot]) -> Int { staircase.last()?.level else 0 }
