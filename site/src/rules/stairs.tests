import random
import ./crystal { Crystal, Sheen }
import ./grid { Column, Offset, Spot }

fn grown(cubes: [(Offset, Offset, Sheen)]) -> Crystal {
  var crystal = Crystal(:small)
  for (x, y, sheen) in cubes { crystal.grow(Column { x, y }, sheen) }

  crystal
}

fn gold_levels(cubes: [(Offset, Offset, Sheen)]) -> List<Int> {
  longest(grown(cubes), :gold).map(step => step.level)
}

test "no cubes score nothing, and one cube is a staircase of one" {
  expect gold_levels([(1, 0, :azure)]) == []
  expect gold_levels([(1, 0, :gold)]) == [2]
}

test "steps go straight or diagonally, but not along a level or over a gap" {
  expect gold_levels([(3, 1, :gold), (2, 0, :gold), (1, 0, :gold)]) == [2, 3, 4]
  expect gold_levels([(3, 0, :gold), (3, 1, :gold)]) == [4]
  expect gold_levels([(3, 2, :gold), (2, 0, :gold)]) == [4]
  expect gold_levels([(3, 0, :gold), (3, 0, :gold), (2, 0, :gold)]) == [5]
}

test "a cube of either sheen breaks the staircase that it covers" {
  cover = each(Sheen.gold, Sheen.azure)
  expect gold_levels([(3, 0, :gold), (2, 0, :gold), (1, 0, :gold), (2, 0, cover)]) == [4]
}

// The slow way, which tries every path. It returns the best one's length and its summit's level.
fn best_by_walking(from: Spot, treads: [Spot]) -> (Int, Int) {
  var best = (1, from.level)
  for to in treads {
    if to.level != from.level + 1 or (to.x - from.x).abs() > 1 or (to.y - from.y).abs() > 1 {
      continue
    }

    (length, summit) = best_by_walking(to, treads)
    if (length + 1, summit) > best { best = (length + 1, summit) }
  }

  best
}

fn grown_at_random(luck: u16, tries: u8) -> Crystal {
  var rng = random.new(luck), crystal = Crystal(:large)
  for _ in 0..tries {
    column = grid.all_columns()[rng.below(121)]
    sheen: Sheen = if rng.chance(0.75) { :gold } else { :azure }
    if crystal.obstacle(column) is none { crystal.grow(column, sheen) }
  }

  crystal
}

fn treads_of(crystal: Crystal, sheen: Sheen) -> List<Spot> {
  crystal.cubes()
    .filter(cube => cube.sheen == sheen and not crystal.has(cube.spot.beside(:top)))
    .map(cube => cube.spot)
}

test "the search agrees with trying every path" (luck: u16, tries: u8) {
  crystal = grown_at_random(luck, tries)
  treads = treads_of(crystal, :gold)
  found = longest(crystal, :gold)
  expected = treads.map(tread => best_by_walking(tread, treads)).max()
  expect found.last().map(summit => (Int(found.size), summit.level)) == expected
}

test "a staircase through a cube goes as far down and up as it can, past any dead end" {
  crystal = grown([
    (3, -1, :gold), (2, -1, :gold), (3, 2, :gold), (3, 2, :gold), (3, 1, :gold), (2, 1, :gold),
    (2, 0, :gold), (2, 0, :azure), (1, 0, :gold),
  ])
  through = longest_through(crystal, :gold, Spot { x: 1, y: 0, level: 2 })
  expect through.map(step => (step.x, step.y)) == [(1, 0), (2, 1), (3, 1), (3, 2)]
  expect longest_through(crystal, :gold, Spot { x: 2, y: -1, level: 3 }).map(step => step.level)
    == [2, 3, 4]
  expect longest_through(crystal, :gold, Spot { x: 2, y: 0, level: 3 }) == []
  expect longest_through(crystal, :gold, Spot { x: 2, y: 0, level: 4 }) == []
}

// Every path up from this tread, whether or not it could go further.
fn paths_from(foot: Spot, treads: [Spot]) -> List<List<Spot>> {
  var paths: List<List<Spot>> = [[foot]]
  for to in treads {
    if to.level == foot.level + 1 and (to.x - foot.x).abs() <= 1 and (to.y - foot.y).abs() <= 1 {
      for rest in paths_from(to, treads) { paths.push([foot] + rest) }
    }
  }

  paths
}

// The slow way to list a sheen's staircases.
pub fn all_staircases(crystal: Crystal, sheen: Sheen) -> List<List<Spot>> {
  treads = treads_of(crystal, sheen)
  treads.flat_map(foot => paths_from(foot, treads))
}

test "the search through a cube agrees with trying every path" (luck: u16, tries: u8) {
  crystal = grown_at_random(luck, tries)
  paths = all_staircases(crystal, :gold)
  for cube in treads_of(crystal, :gold) {
    found = longest_through(crystal, :gold, cube)
    through = paths.filter(path => path.has(cube))
    expect through.has(found)
    expect (found.size, found[found.size - 1].level)
      == through.map(path => (path.size, path[path.size - 1].level)).max()
  }
}
