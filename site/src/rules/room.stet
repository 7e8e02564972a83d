// The proof that a player can always grow a cube somewhere, without needing a cap.
//
// If the fourth terrace has a gap, or the fifth is half built, a new column can start there.
// Otherwise the rim is a whole ring of at least 32 columns, and each has an exposed edge. To close
// one takes a cube of the rival's, or four that are the mover's or spurs. The rival's 24 close 24,
// and the mover's 23 and the eight spurs are one cube short of closing eight more. No flaw is this
// far out, and a new column can hang from one, so the flaws make no difference.
part of crystal

pub spec fn Crystal.is_open(self, column: Column, rival: Sheen) -> Bool {
  @obstacle(column) is none and @top(column)?.sheen != rival
}

pub proof fn has_room(crystal: Crystal, mover: Sheen, rival: Sheen) {
  require mover != :silver and rival != :silver and mover != rival
  require 4 * crystal.count_of(rival) + crystal.count_of(mover) + crystal.extra_silver() < 4 * 32
  claim any column: Column { crystal.is_open(column, rival) }

  if is_closed(crystal, rival) {
    fourth_terrace_is_begun(crystal, rival)
    ring_is_whole_or_empty(crystal, rival, 4)

    // So the rim is the fifth terrace if that's whole, and otherwise the fourth.
    ring_is_whole_or_empty(crystal, rival, 5)
    closing_is_dear(crystal, mover, rival, if is_begun(crystal, 5, 5) { 5 } else { 4 })
  }
}

spec fn is_closed(crystal: Crystal, rival: Sheen) -> Bool {
  every column: Column { not crystal.is_open(column, rival) }
}

spec fn is_begun(crystal: Crystal, x: grid.Offset, y: grid.Offset) -> Bool {
  crystal.stacks[Column { x, y }.index()].size > 0
}

// The corner of the third terrace has an exposed edge until a column starts beside it.
proof fn fourth_terrace_is_begun(crystal: Crystal, rival: Sheen) {
  claim crystal.is_open(Column { x: 4, y: 3 }, rival)
    or is_begun(crystal, 4, 3)
    or is_begun(crystal, 3, 4)

  third_terrace_is_there(crystal, Column { x: 3, y: 3 })
}

proof fn third_terrace_is_there(crystal: Crystal, column: Column) {
  claim if column.terrace() == 3 { crystal.has(column.at(3)) }
}

// A column's lowest cube has air beneath it, so an empty column next to it could always start.
proof fn neighbor_is_begun(crystal: Crystal, rival: Sheen, a: Column, b: Column) {
  require is_closed(crystal, rival)
  require a.terrace() == b.terrace() >= 4 and (a.x - b.x).abs() + (a.y - b.y).abs() == 1
  claim if is_begun(crystal, a.x, a.y) { is_begun(crystal, b.x, b.y) }

  prove not crystal.is_open(b, rival)
}

proof fn ring_is_whole_or_empty(crystal: Crystal, rival: Sheen, terrace: grid.Offset) {
  require is_closed(crystal, rival) and terrace >= 4
  claim every column: Column {
    if column.terrace() == terrace {
      is_begun(crystal, column.x, column.y) == is_begun(crystal, terrace, terrace)
    }
  } by {
    walk_to_corner(crystal, rival, column)
  }
}

proof fn walk_to_corner(crystal: Crystal, rival: Sheen, from: Column) {
  spec terrace = from.terrace()

  require is_closed(crystal, rival) and terrace >= 4
  decreases 2 * grid.radius - from.x - from.y

  claim is_begun(crystal, from.x, from.y) == is_begun(crystal, terrace, terrace)

  if from.x < terrace or from.y < terrace {
    next = if from.x < terrace and from.y.abs() == terrace {
      Column { x: from.x + 1, y: from.y }
    } else {
      Column { x: from.x, y: from.y + 1 }
    }

    neighbor_is_begun(crystal, rival, from, next)
    neighbor_is_begun(crystal, rival, next, from)
    walk_to_corner(crystal, rival, next)
  }
}

// Whether this terrace is whole, and has nothing outside it.
spec fn is_rim(crystal: Crystal, terrace: Int) -> Bool {
  4 <= terrace <= 5 and every column: Column {
    if column.terrace() >= terrace {
      is_begun(crystal, column.x, column.y) == (column.terrace() == terrace)
    }
  }
}

spec fn cost(stack: [Sheen], mover: Sheen, rival: Sheen) -> Int {
  4 * stack.count_of(rival) + stack.count_of(mover) + extra_silver_in(stack)
}

proof fn sheens_add_up(stack: [Sheen]) {
  claim stack.size == stack.count_of(:silver) + stack.count_of(:gold) + stack.count_of(:azure)
}

spec fn outward(column: Column) -> Side {
  if column.x.abs() >= column.y.abs() {
    return if column.x > 0 { :east } else { :west }
  }

  if column.y > 0 { :south } else { :north }
}

// A column of the rim has air beyond it, so it's closed only if it's full or the rival is on top.
proof fn closing_a_column(crystal: Crystal, mover: Sheen, rival: Sheen, column: Column) {
  require mover != :silver and rival != :silver and mover != rival
  require is_rim(crystal, column.terrace()) and not crystal.is_open(column, rival)
  claim cost(crystal.stacks[column.index()], mover, rival) >= 4

  stack = crystal.stacks[column.index()]
  spot = crystal.next_spot(column)
  prove is_begun(crystal, column.x, column.y)
  beyond = spot.beside(:bottom).beside(outward(column))
  if beyond.column() is some(next) { prove not is_begun(crystal, next.x, next.y) }
  prove not crystal.has(beyond)
  prove crystal.has(spot.beside(:bottom))
  prove crystal.has_edge_toward(spot, :bottom)
  prove stack.size >= 6 or stack.last() == rival
  sheens_add_up(stack)
}

spec fn column_at(index: Int) -> Column {
  require 0 <= index < grid.width * grid.width

  Column { x: index % grid.width - grid.radius, y: index / grid.width - grid.radius }
}

// The build counts each terrace's columns, since a proof can't run so long a loop.
const terraces: List<Int> = grid.all_columns().map(column => column.terrace())
const fourth_size: Int = terraces.count(terrace => terrace == 4)
const fifth_size: Int = terraces.count(terrace => terrace == 5)

proof fn closing_is_dear(crystal: Crystal, mover: Sheen, rival: Sheen, rim: Int) {
  require mover != :silver and rival != :silver and mover != rival
  require is_rim(crystal, rim) and is_closed(crystal, rival)
  claim 4 * crystal.count_of(rival) + crystal.count_of(mover) + crystal.extra_silver() >= 4 * 32

  closing_the_first(crystal, mover, rival, rim, crystal.stacks.size)
  prove fourth_size == 32 and fifth_size == 40
  prove terraces.count(terrace => terrace == rim) >= 32
}

// Adds up what the rim cost, over the first `count` columns.
proof fn closing_the_first(crystal: Crystal, mover: Sheen, rival: Sheen, rim: Int, count: Int) {
  require mover != :silver and rival != :silver and mover != rival
  require is_rim(crystal, rim) and is_closed(crystal, rival) and 0 <= count <= crystal.stacks.size
  claim 4 * crystal.stacks[..count].sum(stack => stack.count_of(rival))
      + crystal.stacks[..count].sum(stack => stack.count_of(mover))
      + crystal.stacks[..count].sum(stack => extra_silver_in(stack))
    >= 4 * terraces[..count].count(terrace => terrace == rim)

  if count > 0 {
    closing_the_first(crystal, mover, rival, rim, count - 1)
    column = column_at(count - 1)
    prove terraces[count - 1] == column.terrace()
    if column.terrace() == rim { closing_a_column(crystal, mover, rival, column) }
  }
}
