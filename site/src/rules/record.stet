// All that it takes to rebuild a game: how it was set up, and its moves.
import ./crystal { Seed }
import ./game { Game, Player }
import ./grid { Column }
import ./opponent { Strength }

// Which side the page plays, if either.
pub table Seating | page: Player? | title: Str {
  person_first    | :azure        | "I go first"
  page_first      | :gold         | "The page goes first"
  two_people      | none          | "Two people"
}

// The opponent breaks its ties by `luck`, so that one game differs from the next.
pub data Setup {
  seed: Seed = :large,
  seating: Seating = :person_first,
  strength: Strength = :keen,
  luck: Int = 0,
}

pub data Record { setup: Setup = Setup {}, columns: List<Column> = [] }

pub fn Record.position(self) -> Game { game.replay(@setup.seed, @columns) }
