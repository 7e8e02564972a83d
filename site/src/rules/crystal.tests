import ./grid { Column, Spot }

fn grown(funnel: Funnel, columns: [(grid.Offset, grid.Offset)]) -> Crystal {
  var crystal = Crystal(funnel)
  for (x, y) in columns { crystal.grow(Column { x, y }, :gold) }

  crystal
}

test "a seed is a funnel that rises one level with each terrace" {
  crystal = Crystal(:small)
  expect crystal.cubes().size == 1 + 2 * (8 + 16 + 24)
  for x in 0..=3 {
    expect crystal.top(Column { x, y: 0 })?.spot == Spot { x, y: 0, level: x }
  }

  expect crystal.top(Column { x: 4, y: 0 }) is none
}

test "a cube grows on the lip of a terrace, on a corner of the rim, and out from the rim" {
  crystal = Crystal(:small)
  expect crystal.obstacle(Column { x: 2, y: 1 }) is none
  expect crystal.obstacle(Column { x: 3, y: 3 }) is none
  expect crystal.obstacle(Column { x: 4, y: 3 }) is none
  expect crystal.next_spot(Column { x: 4, y: 3 }).level == 3
}

test "touching along an edge isn't sharing a face" {
  expect Crystal(:small).obstacle(Column { x: 4, y: 4 }) == :detached
  expect grown(:small, [(4, 0)]).obstacle(Column { x: 5, y: 0 }) == :detached
  expect grown(:small, [(4, 0), (4, 0)]).obstacle(Column { x: 5, y: 0 }) is none
}

test "nothing grows in a nook, or on a face that has lost its edge" {
  expect Crystal(:small).obstacle(Column { x: 2, y: 2 }) == :not_on_edge
  expect grown(:small, [(1, 0)]).obstacle(Column { x: 2, y: 0 }) == :not_on_edge
  expect grown(:small, [(3, 0)]).obstacle(Column { x: 4, y: 0 }) == :not_on_edge
}

test "each terrace takes one cube more than the one inside it" {
  x = each(0..=3)
  var crystal = Crystal(:small)
  for _ in 0..x { crystal.grow(Column { x, y: 0 }, :azure) }

  expect crystal.grow(Column { x, y: 0 }, :azure) fails Obstacle.terrace_full
}

test "nothing grows on a flaw, but an overhang may hang from one" {
  flaw = Column { x: 3, y: 0 }
  var crystal = Crystal(:small, flaws: [flaw])
  expect crystal.grow(flaw, each(Sheen.gold, Sheen.azure)) fails Obstacle.flaw
  expect crystal.cubes() == Crystal(:small).cubes()
  expect crystal.obstacle(Column { x: 4, y: 0 }) is none
}
