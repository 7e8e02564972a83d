// All that it takes to rebuild a game: how it was set up, and its moves.
import json { Json }
import ./crystal { Funnel }
import ./game { Game, Player }
import ./grid { Column }
import ./opponent { Strength }
import ./seeds { Seed, SeedNumber }

// Which side the page plays, if either.
pub table Seating | page: Player? | title: Str {
  person_first    | :azure        | "I go first"
  page_first      | :gold         | "The page goes first"
  two_people      | none          | "Two people"
}

// The opponent breaks its ties by `luck`, so that one game differs from the next.
pub data Setup {
  funnel: Funnel = :large,
  seed_number: SeedNumber? = none,
  seating: Seating = :person_first,
  strength: Strength = :keen,
  luck: Int = 0,
}

pub data Record { setup: Setup = Setup {}, columns: List<Column> = [] }

Seating is Json
Setup is Json { funnel as "seed" }
Record is Json

pub fn Setup.seed(self) -> Seed { Seed { funnel: @funnel, number: @seed_number } }

// The same seed and settings, except that against the page, the other side goes first.
pub fn Setup.rematch(self) -> Setup {
  claim result == Setup { ..self, seating: result.seating }
  claim result.seating.page == @seating.page?.rival()

  seating: Seating = match @seating {
    :person_first => :page_first
    :page_first => :person_first
    :two_people => :two_people
  }

  Setup { ..self, seating }
}

pub fn Record.position(self) -> Game { game.replay(@setup.seed(), @columns) }

// Saved text may have been changed by hand, so this is none unless all of its moves are legal.
pub fn parse(text: Str) -> Record? {
  claim if result is some(kept) { kept.position().moves.size == kept.columns.size }

  record = try json.try_decode<Record>(text)
  if record.position().moves.size == record.columns.size { record } else { none }
}

// The game as it was before a person's latest move, or none if they haven't made one.
pub fn Record.undone(self) -> Record? {
  spec moves = @position().moves
  claim (result is none) == every move in moves { move.player == @setup.seating.page }
  claim if result is some(earlier) {
    earlier.setup == @setup
      and earlier.columns.is_prefix_of(@columns)
      and earlier.columns.size < moves.size
      and every i in earlier.columns.size..moves.size {
        (moves[i].player != @setup.seating.page) == (i == earlier.columns.size)
      }
  }

  page = @setup.seating.page
  latest = try @position().moves.find_last_where(move => move.player != page)
  Record { setup: @setup, columns: @columns[..latest] }
}
