// The crystal's surface, as faces to draw.
import ../rules/crystal { Crystal, Cube, Seed, Sheen }
import ../rules/grid { Side, Spot }
import ./camera { Bounds, Lens, Point, Vector }

// How the surface goes on past an edge: it drops away, stays flat or meets a wall.
pub type Fold = exposed | flat | walled

// Fold i is along the edge from corner i to the next corner.
pub data Face { spot: Spot, side: Side, sheen: Sheen, folds: List<Fold> }

// The four sides around a face, in order. An upright face's begin with its top.
table borders(side: Side) -> [Side; 4] {
  :top or :bottom  => [:north, :east, :south, :west]
  :east or :west   => [:top, :south, :bottom, :north]
  :north or :south => [:top, :east, :bottom, :west]
}

pub fn corners(spot: Spot, side: Side) -> List<Vector> {
  middle = camera.center(spot).toward(side, 0.5)
  around = borders(side)
  List.filled_by(4, i => middle.toward(around[(i + 3) % 4], 0.5).toward(around[i], 0.5))
}

pub fn outline(lens: Lens, spot: Spot, side: Side) -> List<Point> {
  corners(spot, side).map(corner => lens.project(corner))
}

// Every face that no other cube covers.
pub fn surface(crystal: Crystal) -> List<Face> {
  crystal.cubes().flat_map(cube => {
    bare = Side.all.filter(side => not crystal.has(cube.spot.beside(side)))
    bare.map(side => face_of(crystal, cube, side))
  })
}

fn face_of(crystal: Crystal, cube: Cube, side: Side) -> Face {
  folds = borders(side).map(border => fold_at(crystal, cube.spot.beside(border), side))
  Face { spot: cube.spot, side, sheen: cube.sheen, folds }
}

fn fold_at(crystal: Crystal, neighbor: Spot, side: Side) -> Fold {
  if not crystal.has(neighbor) { return :exposed }
  if crystal.has(neighbor.beside(side)) { :walled } else { :flat }
}

// This leaves the seed some room to grow, so that the view seldom has to pull back.
pub fn bounds(crystal: Crystal, seed: Seed) -> Bounds {
  level = F64(seed.terraces) + 0.5
  var radius = 1.5 * F64(seed.terraces + 1)
  for cube in crystal.cubes() {
    at = camera.center(cube.spot)
    radius = max(radius, at.x.hypot(at.y).hypot(at.z - level) + 0.9)
  }

  Bounds { level, radius }
}
