// The lattice that the crystal grows in.
import json { Json }

// How many terraces there's room for around the center.
pub const radius = 5
pub const width = 2 * radius + 1

pub type Offset = Int where -radius <= it <= radius

// A place on the crystal as it's seen from above. The center is at (0, 0).
pub data Column { x: Offset, y: Offset }

Column is Json

// A place that one cube can fill.
pub data Spot { x: Int, y: Int, level: Int }

pub table Side | dx: Int | dy: Int | rise: Int {
  top          | 0       | 0       | 1
  bottom       | 0       | 0       | -1
  east         | 1       | 0       | 0
  west         | -1      | 0       | 0
  south        | 0       | 1       | 0
  north        | 0       | -1      | 0
}

// Whether these two faces of a cube have an edge in common.
pub fn Side.meets(self, other: Side) -> Bool {
  @dx * other.dx + @dy * other.dy + @rise * other.rise == 0
}

pub fn all_columns() -> List<Column> {
  claim every column: Column { result.has(column) }

  columns =
    List.filled_by(width * width, i => Column { x: i % width - radius, y: i / width - radius })
  prove every column: Column { columns[column.index()] == column }
  columns
}

pub fn Column.index(self) -> Int { (@y + radius) * width + @x + radius }

// The terraces are square rings, numbered outward from the center, which is 0.
pub fn Column.terrace(self) -> Int { max(@x.abs(), @y.abs()) }

pub fn Column.at(self, level: Int) -> Spot { Spot { x: @x, y: @y, level } }

// This is none for a spot that's outside the lattice.
pub fn Spot.column(self) -> Column? { Column { x: try Offset.of(@x), y: try Offset.of(@y) } }

pub fn Spot.beside(self, side: Side) -> Spot {
  Spot { x: @x + side.dx, y: @y + side.dy, level: @level + side.rise }
}
