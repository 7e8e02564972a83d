// The game that's being played.
import worker
import ./rules/game { Game }
import ./rules/grid { Column }
import ./rules/opponent { Strength }
import ./rules/record { Record, Setup }

// The page waits this long, so that a person sees their own cube land first.
const pause = 700ms

var saved = Record {}

pub live setup = @saved.setup
pub live current = @saved.position()
pub live outcome = @current.outcome()
pub live awaits_page = @outcome is none and @setup.seating.page == @current.turn()
pub live awaits_person = @outcome is none and not @awaits_page

pub fn start(choices: Setup) {
  @saved = Record { setup: Setup { ..choices, luck: Random.below(1_000_000) } }
}

// Returns false if the move isn't legal, or isn't a person's to make.
pub fn play(column: Column) -> Bool {
  if not @awaits_person or @current.refusal(column) is not none { return false }
  @saved.columns.push(column)
  true
}

task reply {
  run while @awaits_page
  restart on @saved

  await sleep(pause)
  if await think(@current, @setup.strength, @setup.luck) is some(column) {
    @saved.columns.push(column)
  }
}

// A worker keeps the crystal turning smoothly. If none will start, the page does the work itself.
fn think(take position: Game, strength: Strength, luck: Int) -> Column? {
  answer = await worker.run(() => opponent.choose(position, strength, luck))
  answer else opponent.choose(position, strength, luck)
}
