import ./rules/positions { played }

// Each player builds four steps, and then stacks spare cubes on their own side of the rim.
fn mirrored(rounds: Int) -> List<(Int, Int)> {
  flight = [(3, 0), (2, 0), (1, 0), (3, 1), (3, 1)]
  stacks = [(3, 3), (3, -3), (2, 3), (2, -3), (1, 3), (1, -3)]
  spares = stacks.flat_map(stack => [stack, stack, stack])
  (flight + spares)[..rounds].flat_map(((x, y)) => [(x, y), (-x, -y)])
}

test "each player is told of their last chance to cap, and not before" {
  move_count = each(38..44)
  said = detail(played(mirrored(23)[..move_count]), :two_people)
  expect said.ends_with("the last chance to cap.") == (move_count == 40 or move_count == 41)
}

test "a win by height is told from the person's side" {
  // Each player covers a step of their own. That leaves Gold levels 4 and 5, and Azure 2 and 3.
  position = played(mirrored(23) + [(2, 0), (-3, 0)])
  expect headline(position, :person_first) == "You win!"
  expect headline(position, :page_first) == "The page wins"
  expect detail(position, :person_first)
    == "Both staircases have 2 steps, but ending at level 5 beats level 3."
}
