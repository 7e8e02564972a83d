// Which staircases are highlighted. They get beads, and keep their sheen in rainbow light.
import ../rules/crystal { Sheen }
import ../rules/game { Game, Player }
import ../rules/grid { Spot }

pub data Highlight { sheen: Sheen, steps: List<Spot> }

pub fn of(game: Game) -> List<Highlight> {
  claim result.size == 2 and result[0].sheen == :gold and result[1].sheen == :azure
  claim game.may_highlight(result[0].steps, :gold) and game.may_highlight(result[1].steps, :azure)
  claim game.follows_newest(result[0].steps, :gold) and game.follows_newest(result[1].steps, :azure)

  Player.all.map(player => Highlight { sheen: player.sheen, steps: game.beaded_staircase(player) })
}
