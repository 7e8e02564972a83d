// The game that's being played, which the browser keeps between visits.
import storage
import worker
import ./chimes
import ./rules/game { Game }
import ./rules/grid { Column }
import ./rules/opponent { Strength }
import ./rules/record { Record, Setup }

// The page waits this long, so that a person sees their own cube land first.
const pause = 700ms

live slot = storage.slot("game", Record {}, from_text: record.parse)
live saved = @slot.value

pub live setup = @saved.setup
pub live current = @saved.position()
pub live outcome = @current.outcome()
pub live awaits_page = @outcome is none and @setup.seating.page == @current.turn()
pub live awaits_person = @outcome is none and not @awaits_page
pub live can_undo = @saved.undone() is not none

// If another tab has changed the game, `next` was made from one that's gone. It's then dropped, and
// this tab catches up.
fn save(next: Record) {
  seen = copy @saved
  @slot.change(newest => if newest == seen { newest = next })
}

pub fn start(choices: Setup) {
  chimes.wake()
  save(Record { setup: Setup { ..choices, luck: Random.below(1_000_000) } })
}

// Returns false if the move isn't legal, or isn't a person's to make.
pub fn play(column: Column) -> Bool {
  claim result == old (@awaits_person and @current.refusal(column) is none)

  if not @awaits_person or @current.refusal(column) is not none { return false }
  chimes.wake()
  add_move(column)
  true
}

fn add_move(column: Column) {
  chimes.ring(@current.crystal.next_spot(column).level)
  save(Record { ..@saved, columns: @saved.columns + [column] })
}

pub fn undo() {
  if @saved.undone() is some(earlier) { save(earlier) }
}

// This is none if the game has moved on by the time that there's an answer.
pub fn hint() -> Column? {
  claim before think(_, strength, _) { strength == :ruthless }

  if not @awaits_person { return none }
  asked = copy @saved
  best = await think(@current, :ruthless, @setup.luck)
  if @saved == asked { best } else { none }
}

task reply {
  run while @awaits_page
  restart on @saved

  await sleep(pause)
  if await think(@current, @setup.strength, @setup.luck) is some(column) { add_move(column) }
}

// A worker keeps the crystal turning smoothly. If none will start, the page does the work itself.
fn think(take position: Game, strength: Strength, luck: Int) -> Column? {
  answer = await worker.run(() => opponent.choose(position, strength, luck))
  answer else opponent.choose(position, strength, luck)
}
