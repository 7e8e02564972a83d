// The crystals that a game can start from. Links and saved games hold only a seed's number, so the
// recipe here must never change.
import unicode
import ./crystal { Crystal, Funnel }
import ./grid { Column, Spot }

pub const last_number = 9999
pub const spur_count = 8
const flaw_terraces = [1, 2, 2, 3, 3, 3]

pub type SeedNumber = Int where 1 <= it <= last_number

// With no number, it's the plain seed, which is just the funnel.
pub data Seed { funnel: Funnel, number: SeedNumber? = none }

// Reads a number as a person might type it, with spaces around it or zeros before it.
pub fn parse_number(text: Str) -> SeedNumber? {
  SeedNumber.of(try unicode.trim(text).bytes.parse_digits(10))
}

// The same size and number always give the same crystal.
pub fn Seed.crystal(self) -> Crystal uses nothing {
  claim if @number is none { result == Crystal(@funnel) }
  claim if @number is not none { are_six_flaws(result.flaws) }

  // The whole funnel is there. The only other cubes are the spurs, which are silver too.
  claim every spot: Spot {
    if @funnel.fills(spot) { result.sheen_at(spot) == :silver }
  }

  claim every spot: Spot {
    if result.has(spot) { result.sheen_at(spot) == :silver }
  }

  claim result.count_of(:gold) == 0 and result.count_of(:azure) == 0
  claim result.count_of(:silver)
    == Crystal(@funnel).count_of(:silver) + if @number is none { 0 } else { spur_count }
  claim result.extra_silver() <= spur_count

  var dice = Dice { r: @number else return Crystal(@funnel) }
  var crystal = Crystal(@funnel, flaws: draw_flaws(edit dice))
  spec bare = crystal
  for grown in 0..spur_count {
    // Each round has added one silver cube, and left the flaws alone.
    invariant crystal.flaws == bare.flaws and crystal.extra_silver() <= grown
    invariant crystal.count_of(:silver) == bare.count_of(:silver) + grown

    grow_spur(edit crystal, edit dice)
  }

  crystal
}

spec fn are_six_flaws(flaws: [Column]) -> Bool {
  flaws.map(flaw => flaw.terrace()) == [1, 2, 2, 3, 3, 3] and are_distinct(flaws)
}

spec fn are_distinct(columns: [Column]) -> Bool {
  every later in 0..columns.size {
    every earlier in 0..later { columns[earlier] != columns[later] }
  }
}

fn draw_flaws(edit dice: Dice) -> List<Column> {
  claim are_six_flaws(result)

  var flaws = List<Column>()
  for drawn, terrace in flaw_terraces {
    invariant flaws.size == drawn and are_distinct(flaws)
    invariant every i in 0..drawn { flaws[i].terrace() == flaw_terraces[i] }

    flaws.push(dice.draw(column => column.terrace() == terrace and not flaws.has(column)))
  }

  flaws
}

fn grow_spur(edit crystal: Crystal, edit dice: Dice) {
  drawn = dice.draw(column => column.terrace() >= 2 and crystal.obstacle(column) is none)
  crystal.grow(drawn, :silver) catch _ { panic("only a column that can grow is drawn") }
}

type Dice { r: Int }

// Draws one of the columns that qualify, as they're listed by rising y and then rising x.
fn Dice.draw(edit self, qualifies: fn(Column) -> Bool) -> Column {
  columns = grid.all_columns().filter(qualifies)
  @r = @r * 48_271 % 2_147_483_647
  columns[@r % columns.size]
}
