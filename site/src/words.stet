// What the page says about a game.
import ./rules/game { Game, Outcome, Player, Refusal }
import ./rules/grid { Column, Spot }
import ./rules/record { Seating }
import ./rules/seeds { Seed }

pub fn name(player: Player, seating: Seating) -> Str {
  page = seating.page else return player.title
  if player == page { "The page" } else { "You" }
}

pub fn seed_name(seed: Seed) -> Text {
  if seed.number is some(number) { "Seed {number}" } else { "Plain seed" }
}

pub fn headline(position: Game, seating: Seating) -> Text {
  you = seating.page?.rival()
  mover = position.turn()
  match position.outcome() {
    none if mover == you => "Your move"
    none if mover == seating.page => "The page is thinking…"
    none => "{mover.title} to move"
    some(:draw) => "A perfect tie"
    some(:longer(winner)) | some(:higher(winner)) => {
      if winner == you { "You win!" } else { "{name(winner, seating)} wins" }
    }
  }
}

pub fn detail(position: Game, seating: Seating) -> Text {
  if position.outcome() is some(outcome) { return final_score(position, outcome) }
  last = position.moves.last()
    else return "Build a staircase of your own cubes, each one level above the last. Steps may be diagonal."

  deed = if last.is_cap { "played a cap" } else { "grew a cube" }
  "{name(last.player, seating)} {deed} at level {last.spot.level}.{cooling_notice(position)}"
}

fn cooling_notice(position: Game) -> Str {
  player = position.turn()
  is_last_chance = position.cubes_left(player) == game.cooling_cubes + 1
  if position.is_cooling() { return " The crystal is cooling, so nobody can cap now." }
  if is_last_chance and position.caps_left(player) > 0 {
    " This turn is the last chance to cap."
  } else {
    ""
  }
}

fn final_score(position: Game, outcome: Outcome) -> Text {
  (gold, azure) = (position.staircase(:gold), position.staircase(:azure))
  longer = max(gold.size, azure.size).with_noun("step", "steps")
  high = max(game.summit(gold), game.summit(azure))
  low = min(game.summit(gold), game.summit(azure))
  match outcome {
    :longer(_) => "A staircase of {longer} beats one of {min(gold.size, azure.size)}."
    :higher(_) => "Both staircases have {longer}, but ending at level {high} beats level {low}."
    :draw => "Both staircases have {longer}, and both end at level {high}."
  }
}

// What a move would do, or why it can't be made.
pub fn preview(position: Game, column: Column) -> Text {
  var next = copy position
  next.play(column) catch refusal { return explain(refusal, column) }
  (mover, rival) = (position.turn(), position.turn().rival())
  kind = if position.is_cap(column) { "A cap" } else { "A cube" }
  yours = change("Your", position.staircase(mover), next.staircase(mover))
  theirs = change("Their", position.staircase(rival), next.staircase(rival))
  neither = if yours.is_empty() and theirs.is_empty() { " Neither score changes yet." } else { "" }
  "{kind} at level {position.crystal.next_spot(column).level}.{yours}{theirs}{neither}"
}

fn change(whose: Str, before: [Spot], after: [Spot]) -> Text {
  // It's silent just if the staircase keeps both its length and its top level.
  claim result.is_empty()
    == (after.size == before.size and after.last()?.level == before.last()?.level)

  if after.size != before.size {
    verb = if after.size > before.size { "grows" } else { "drops" }
    return " {whose} staircase {verb} from {before.size} to {after.size}."
  }

  (was, will_be) = (game.summit(before), game.summit(after))
  if will_be == was { "" } else { " {whose} staircase ends at level {will_be}, not {was}." }
}

fn explain(refusal: Refusal, column: Column) -> Text {
  match refusal {
    :blocked(:flaw) => "Nothing grows on a flaw."
    :blocked(:terrace_full) if column.terrace() == 0 => "The center never grows."
    :blocked(:terrace_full) => "This terrace can’t rise any higher here. Try nearer the rim."
    :blocked(:not_on_edge) => "There’s no exposed edge here for a cube to grow on."
    :blocked(:detached) => "A cube here wouldn’t share a face with the crystal."
    :no_caps_left => "That would be a cap, and you have none left."
    :cooling => "The crystal is cooling, so it’s too late for a cap."
    :no_cubes_left => "The crystal is finished."
  }
}
