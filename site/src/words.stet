// What the page says about a game.
import ./rules/game { Game, Refusal }
import ./rules/grid { Column }

// What a move would do, or why it can't be made.
pub fn preview(position: Game, column: Column) -> Text {
  if position.refusal(column) is some(refusal) { return explain(refusal, column) }
  "Level {position.crystal.next_spot(column).level}."
}

fn explain(refusal: Refusal, column: Column) -> Text {
  match refusal {
    :blocked(:terrace_full) if column.terrace() == 0 => "The center never grows."
    :blocked(:terrace_full) => "This terrace can’t rise any higher here. Try nearer the rim."
    :blocked(:not_on_edge) => "There’s no exposed edge here for a cube to grow on."
    :blocked(:detached) => "A cube here wouldn’t share a face with the crystal."
    :no_caps_left => "That would be a cap, and you have none left."
    :cooling => "The crystal is cooling, so it’s too late for a cap."
    :no_cubes_left => "The crystal is finished."
  }
}
