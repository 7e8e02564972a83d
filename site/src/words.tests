import ./rules/positions { played }

// Each player builds four steps, and then stacks spare cubes on their own side of the rim.
fn mirrored(rounds: Int) -> List<(Int, Int)> {
  flight = [(3, 0), (2, 0), (1, 0), (3, 1), (3, 1)]
  stacks = [(3, 3), (3, -3), (2, 3), (2, -3), (1, 3), (1, -3)]
  spares = stacks.flat_map(stack => [stack, stack, stack])
  (flight + spares)[..rounds].flat_map(((x, y)) => [(x, y), (-x, -y)])
}

test "each player is told of their last chance to cap, and not before" {
  move_count = each(38..44)
  said = detail(played(mirrored(23)[..move_count]), :two_people)
  expect said.ends_with("the last chance to cap.") == (move_count == 40 or move_count == 41)
}

test "a win by height is told from the person's side" {
  // Each player covers a step of their own. That leaves Gold levels 4 and 5, and Azure 2 and 3.
  position = played(mirrored(23) + [(2, 0), (-3, 0)])
  expect headline(position, :person_first) == "You win!"
  expect headline(position, :page_first) == "The page wins"
  expect detail(position, :person_first)
    == "Both staircases have 2 steps, but ending at level 5 beats level 3."
}

test "a preview tells of each staircase's new length or, if that stays, its new top level" {
  (moves, (x, y), expected) = each<(List<(Int, Int)>, (Int, Int), Text)>(
    ([], (1, 0), "A cube at level 2. Your staircase grows from 0 to 1."),
    ([(3, 0), (-3, 0)], (0, 1), "A cube at level 2. Neither score changes yet."),
    ([(3, 0), (-3, 0)], (0, 3), "A cube at level 4. Neither score changes yet."),
    ([(3, 0), (-3, 0)], (3, 0), "A cube at level 5. Your staircase ends at level 5, not 4."),
    (
      [(3, 0), (-3, 0)],
      (-3, 0),
      "A cap at level 5. Your staircase ends at level 5, not 4. Their staircase drops from 1 to 0.",
    ),
    (
      [(3, 0), (-3, 0), (3, 0), (0, 1)],
      (-3, 0),
      "A cap at level 5. Their staircase ends at level 2, not 4.",
    ),
    ([(3, 0), (-3, 0), (3, 0), (0, 2)], (0, 2), "A cap at level 4. Neither score changes yet."),
  )
  expect preview(played(moves), Column { x, y }) == expected
}
