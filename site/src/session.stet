// The game that's being played.
import ./rules/crystal { Seed }
import ./rules/game { Game }
import ./rules/grid { Column }

pub var seed = Seed.large
pub var current = Game(:large)

pub live outcome = @current.outcome()
pub live awaits_person = @outcome is none

// Returns false if the move isn't legal.
pub fn play(column: Column) -> Bool {
  @current = @current.after(column) else return false
  true
}
