// The crystal, and where it may grow.
import json { Json }
import ./grid { Column, Side, Spot }

part room

// The seed is silver, and each player has one of the other two.
pub type Sheen = silver | gold | azure

pub data Cube { spot: Spot, sheen: Sheen }

// Why a column can't take another cube.
pub type Obstacle = flaw | detached | not_on_edge | terrace_full

// The silver shape that every seed is made from.
pub table Funnel | terraces: Int {
  small          | 3
  large          | 4
}

Funnel is Json

// Each column is a stack of cubes, listed upward from the floor of its terrace.
pub type Crystal { stacks: List<List<Sheen>>, pub readonly flaws: List<Column> }
  claim @stacks.size == grid.width * grid.width
  // The middle column is just the seed's one cube, so the hollow is never filled or roofed over.
  claim @stacks[@stacks.size / 2].size == 1
  // Every funnel reaches the third terrace.
  claim every column: Column {
    if column.terrace() == 3 { @stacks[column.index()].size >= 2 }
  }
  // Nothing ever grows on a flaw, which stays as the funnel's two silver cubes.
  claim every flaw in @flaws {
    1 <= flaw.terrace() <= 3 and @stacks[flaw.index()] == [:silver, :silver]
  }

// Each terrace starts a level above the one inside it, so the crystal flares like a funnel.
fn floor(column: Column) -> Int { max(column.terrace() - 1, 0) }

// The rim outgrows the center: terrace n can rise n levels above the seed's slope.
fn ceiling(column: Column) -> Int { 2 * column.terrace() }

// Terrace n of a funnel has cubes at levels n - 1 and n, and nothing is below level 0.
pub spec fn Funnel.fills(self, spot: Spot) -> Bool {
  terrace = max(spot.x.abs(), spot.y.abs())
  terrace <= @terraces and spot.level >= 0 and terrace - 1 <= spot.level <= terrace
}

pub fn Crystal.new(funnel: Funnel, flaws: [Column] = []) -> Crystal {
  proved require every flaw in flaws { 1 <= flaw.terrace() <= 3 }
  claim result.flaws == flaws
  claim every spot: Spot {
    if funnel.fills(spot) { result.sheen_at(spot) == :silver } else { not result.has(spot) }
  }

  claim result.count_of(:gold) == 0 and result.count_of(:azure) == 0
  claim result.extra_silver() == 0

  Crystal {
    stacks: grid.all_columns().map(column => funnel_stack(column.terrace(), funnel)),
    flaws,
  }
}

// The funnel's walls are two cubes thick, so that each terrace shares faces with the next.
fn funnel_stack(terrace: Int, funnel: Funnel) -> List<Sheen> {
  if terrace == 0 {
    [:silver]
  } else if terrace <= funnel.terraces {
    [:silver, :silver]
  } else {
    []
  }
}

pub fn Crystal.sheen_at(self, spot: Spot) -> Sheen? {
  claim never panics

  column = try spot.column()
  if spot.level < floor(column) { return none }
  @stacks[column.index()].get(spot.level - floor(column))
}

pub fn Crystal.has(self, spot: Spot) -> Bool { @sheen_at(spot) is not none }

// Whether this spot is in a flaw's column.
pub fn Crystal.is_flawed(self, spot: Spot) -> Bool {
  claim result == any flaw in @flaws { flaw.x == spot.x and flaw.y == spot.y }

  spot.column() is some(column) and @flaws.has(column)
}

pub spec fn Crystal.count_of(self, sheen: Sheen) -> Int {
  @stacks.sum(stack => stack.count_of(sheen))
}

// A funnel is two cubes thick. This counts the silver cubes beyond that, which only spurs can be.
pub spec fn Crystal.extra_silver(self) -> Int { @stacks.sum(stack => extra_silver_in(stack)) }

spec fn extra_silver_in(stack: [Sheen]) -> Int { max(stack.count_of(:silver) - 2, 0) }

// Where this column's next cube would go.
pub fn Crystal.next_spot(self, column: Column) -> Spot {
  claim result == match @top(column) {
    some(cube) => cube.spot.beside(:top)
    none => column.at(column.terrace() - 1)
  }

  column.at(floor(column) + @stacks[column.index()].size)
}

pub spec fn Crystal.is_uncovered(self, spot: Spot, sheen: Sheen) -> Bool {
  @sheen_at(spot) == sheen and every above: Spot {
    if above.x == spot.x and above.y == spot.y and above.level > spot.level { not @has(above) }
  }
}

// The column's uncovered cube, or none if the column is empty.
pub fn Crystal.top(self, column: Column) -> Cube? {
  claim if result is none {
    every level: Int { not @has(column.at(level)) }
  }

  claim if result is some(cube) {
    cube.spot.column() == column and @is_uncovered(cube.spot, cube.sheen)
  }

  stack = @stacks[column.index()]
  Cube { sheen: try stack.last(), spot: column.at(floor(column) + stack.size - 1) }
}

pub fn Crystal.uncovered(self, sheen: Sheen) -> List<Spot> {
  claim every spot: Spot { result.has(spot) == @is_uncovered(spot, sheen) }

  columns = grid.all_columns()
  var spots = List<Spot>()
  for done, column in columns {
    // Only uncovered cubes have been found, and none has been missed in the columns so far.
    invariant every spot in spots { @is_uncovered(spot, sheen) }
    invariant every spot: Spot {
      if @is_uncovered(spot, sheen) and spot.column() is some(its) and columns[..done].has(its) {
        spots.has(spot)
      }
    }

    if @top(column) is some(cube) and cube.sheen == sheen { spots.push(cube.spot) }
  }

  spots
}

pub spec fn Crystal.holds(self, cube: Cube) -> Bool { @sheen_at(cube.spot) == cube.sheen }

spec fn Crystal.is_listed_over(self, cubes: [Cube], columns: [Column]) -> Bool {
  every cube: Cube {
    if @holds(cube) and cube.spot.column() is some(its) and columns.has(its) { cubes.has(cube) }
  }
}

pub fn Crystal.cubes(self) -> List<Cube> {
  claim every cube: Cube { result.has(cube) == @holds(cube) }

  columns = grid.all_columns()
  var cubes = List<Cube>()
  for done, column in columns {
    // Only the crystal's cubes are listed, and none has been missed in the columns so far.
    invariant every cube in cubes { @holds(cube) }
    invariant @is_listed_over(cubes, columns[..done])

    for height, sheen in @stacks[column.index()] {
      // Nor has any been missed lower down in this column.
      invariant every cube in cubes { @holds(cube) }
      invariant @is_listed_over(cubes, columns[..done])
      invariant every cube: Cube {
        if @holds(cube)
            and cube.spot.column() == column
            and cube.spot.level < floor(column) + height {
          cubes.has(cube)
        }
      }

      cubes.push(Cube { spot: column.at(floor(column) + height), sheen })
    }
  }

  cubes
}

// The rim rule: a new cube grows from a face that has an exposed edge. That's the face that it
// stands on or, if it overhangs, one that it clings to. This is none if the column may grow.
pub fn Crystal.obstacle(self, column: Column) -> Obstacle? {
  if @flaws.has(column) { return :flaw }
  spot = @next_spot(column)
  if spot.level > ceiling(column) { return :terrace_full }
  if @has(spot.beside(:bottom)) {
    return if @has_edge_toward(spot, :bottom) { none } else { :not_on_edge }
  }

  if Side.all.any(side => @has_edge_toward(spot, side)) { return none }
  if Side.all.any(side => @has(spot.beside(side))) { :not_on_edge } else { :detached }
}

// An edge is exposed where two bare faces of one cube meet. Here one of them faces the empty spot.
fn Crystal.has_edge_toward(self, spot: Spot, side: Side) -> Bool {
  host = spot.beside(side)
  @has(host) and Side.all.any(other => other.meets(side) and not @has(host.beside(other)))
}

spec fn share_a_face(a: Spot, b: Spot) -> Bool {
  (a.x - b.x).abs() + (a.y - b.y).abs() + (a.level - b.level).abs() == 1
}

spec fn share_only_an_edge(a: Spot, b: Spot) -> Bool {
  (across, along, up) = ((a.x - b.x).abs(), (a.y - b.y).abs(), (a.level - b.level).abs())
  across + along + up == 2 and max(across, max(along, up)) == 1
}

// The rim rule again, in terms of nothing but coordinates. `air` is diagonally across one of the
// host's edges from the spot, so that edge is exposed.
pub spec fn Crystal.meets_rim_rule(self, spot: Spot) -> Bool {
  spot.level <= 2 * max(spot.x.abs(), spot.y.abs()) and any host: Spot {
    @has(host)
      and share_a_face(host, spot)
      and (host.level < spot.level or not @has(spot.beside(:bottom)))
      and any air: Spot {
        not @has(air) and share_a_face(air, host) and share_only_an_edge(air, spot)
      }
  }
}

// This is the only way that a crystal changes.
pub fn Crystal.grow(edit self, column: Column, sheen: Sheen) fails Obstacle {
  spec before = old self
  spec spot = before.next_spot(column)

  claim succeeds == (before.meets_rim_rule(spot) and not before.flaws.has(column))
  claim @flaws == before.flaws

  // No cube floats, and none replaces another.
  claim if succeeds {
    any host: Spot { before.has(host) and share_a_face(host, spot) }
  }

  claim if succeeds { not before.has(spot) and @sheen_at(spot) == sheen }
  claim every other: Spot { other == spot or @sheen_at(other) == before.sheen_at(other) }
  claim if succeeds {
    every kind: Sheen {
      @count_of(kind) == before.count_of(kind) + Int(kind == sheen)
    }
  }

  claim @extra_silver() <= before.extra_silver() + Int(sheen == :silver)
  claim if fails { identical(self, before) }

  if @obstacle(column) is some(obstacle) { fail obstacle }
  @stacks[column.index()].push(sheen)
}
