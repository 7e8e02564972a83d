import random
import ./crystal { Crystal, Sheen }
import ./grid { Column, Offset, Spot }

fn grown(cubes: [(Offset, Offset, Sheen)]) -> Crystal {
  var crystal = Crystal(:small)
  for (x, y, sheen) in cubes { crystal.grow(Column { x, y }, sheen) }

  crystal
}

fn gold_levels(cubes: [(Offset, Offset, Sheen)]) -> List<Int> {
  longest(grown(cubes), :gold).map(step => step.level)
}

test "no cubes score nothing, and one cube is a staircase of one" {
  expect gold_levels([(1, 0, :azure)]) == []
  expect gold_levels([(1, 0, :gold)]) == [2]
}

test "steps go straight or diagonally, but not along a level or over a gap" {
  expect gold_levels([(3, 1, :gold), (2, 0, :gold), (1, 0, :gold)]) == [2, 3, 4]
  expect gold_levels([(3, 0, :gold), (3, 1, :gold)]) == [4]
  expect gold_levels([(3, 2, :gold), (2, 0, :gold)]) == [4]
  expect gold_levels([(3, 0, :gold), (3, 0, :gold), (2, 0, :gold)]) == [5]
}

test "a cube of either sheen breaks the staircase that it covers" {
  cover = each(Sheen.gold, Sheen.azure)
  expect gold_levels([(3, 0, :gold), (2, 0, :gold), (1, 0, :gold), (2, 0, cover)]) == [4]
}

// The slow way, which tries every path. It returns the best one's length and its summit's level.
fn best_by_walking(from: Spot, treads: [Spot]) -> (Int, Int) {
  var best = (1, from.level)
  for to in treads {
    if to.level != from.level + 1 or (to.x - from.x).abs() > 1 or (to.y - from.y).abs() > 1 {
      continue
    }

    (length, summit) = best_by_walking(to, treads)
    if (length + 1, summit) > best { best = (length + 1, summit) }
  }

  best
}

test "the search agrees with trying every path" (luck: u16, tries: u8) {
  var rng = random.new(luck), crystal = Crystal(:large)
  for _ in 0..tries {
    column = grid.all_columns()[rng.below(121)]
    sheen: Sheen = if rng.chance(0.75) { :gold } else { :azure }
    if crystal.obstacle(column) is none { crystal.grow(column, sheen) }
  }

  treads = crystal.cubes()
    .filter(cube => cube.sheen == :gold and not crystal.has(cube.spot.beside(:top)))
    .map(cube => cube.spot)
  found = longest(crystal, :gold)
  expected = treads.map(tread => best_by_walking(tread, treads)).max()
  expect found.last().map(summit => (Int(found.size), summit.level)) == expected
}
