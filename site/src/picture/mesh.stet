// The crystal's surface, as faces to draw.
import ../rules/crystal { Crystal, Cube, Sheen }
import ../rules/grid { Side, Spot }
import ./camera { Lens, Point, Vector }

// How the surface goes on past an edge: it drops away, stays flat or meets a wall.
pub type Fold = exposed | flat | walled

// Fold i is along the edge from corner i to the next corner.
pub data Face { spot: Spot, side: Side, sheen: Sheen, is_flawed: Bool, folds: List<Fold> }

// The wall shows between one ledge and the next.
const ledge_width = 0.6

// The four sides around a face, in order. An upright face's begin with its top.
table borders(side: Side) -> [Side; 4] {
  :top or :bottom  => [:north, :east, :south, :west]
  :east or :west   => [:top, :south, :bottom, :north]
  :north or :south => [:top, :east, :bottom, :west]
}

pub fn corners(spot: Spot, side: Side) -> List<Vector> {
  middle = camera.center(spot).toward(side, 0.5)
  around = borders(side)
  List.filled_by(4, i => middle.toward(around[(i + 3) % 4], 0.5).toward(around[i], 0.5))
}

pub fn outline(lens: Lens, spot: Spot, side: Side) -> List<Point> {
  corners(spot, side).map(corner => lens.project(corner))
}

// A face's outline, at this share of its size and with the same middle.
pub fn shrunk(points: [Point], size: F64) -> List<Point> {
  middle = points[0].mix(points[2], 0.5)
  points.map(point => middle.mix(point, size))
}

// One face of a ledge, which is level with the top of its spot and is thickest against its wall.
pub fn ledge_outline(lens: Lens, spot: Spot, wall: Side, side: Side) -> List<Point> {
  top = camera.center(spot).toward(:top, 0.5)
  corners(Spot { x: 0, y: 0, level: 0 }, side).map(corner => {
    is_at_wall = corner.dot(camera.normal(wall)) > 0.0
    depth = if corner.z > 0.0 { 0.0 } else if is_at_wall { 0.5 } else { 0.16 }
    at = Vector {
      x: top.x + ledge_width * corner.x,
      y: top.y + ledge_width * corner.y,
      z: top.z - depth,
    }

    lens.project(if is_at_wall { at.toward(wall, (1.0 - ledge_width) / 2.0) } else { at })
  })
}

// The outlines of a lone cube's faces that are toward the eye. Together they're all that it covers.
pub fn silhouette(lens: Lens, spot: Spot) -> List<List<Point>> {
  Side.all.filter(side => lens.sees(side)).map(side => outline(lens, spot, side))
}

// Whether there's a cube of this sheen here, and no other cube against this side of it.
pub spec fn is_bare(crystal: Crystal, spot: Spot, side: Side, sheen: Sheen) -> Bool {
  crystal.sheen_at(spot) == sheen and not crystal.has(spot.beside(side))
}

pub spec fn has_bare_faces(faces: [Face], crystal: Crystal, spot: Spot) -> Bool {
  every side: Side {
    crystal.has(spot.beside(side)) or any face in faces { face.spot == spot and face.side == side }
  }
}

// Every face that no other cube covers.
pub fn surface(crystal: Crystal) -> List<Face> {
  claim every face in result { is_bare(crystal, face.spot, face.side, face.sheen) }
  claim every face in result { face.is_flawed == crystal.is_flawed(face.spot) }
  claim every cube: Cube {
    if crystal.holds(cube) { has_bare_faces(result, crystal, cube.spot) }
  }

  cubes = crystal.cubes()
  var faces = List<Face>()
  for done, cube in cubes {
    // Only bare faces are listed, and none has been missed on the cubes so far.
    invariant every face in faces { is_bare(crystal, face.spot, face.side, face.sheen) }
    invariant every face in faces { face.is_flawed == crystal.is_flawed(face.spot) }
    invariant every earlier in cubes[..done] { has_bare_faces(faces, crystal, earlier.spot) }

    faces.append(bare_faces(crystal, cube))
  }

  faces
}

fn bare_faces(crystal: Crystal, cube: Cube) -> List<Face> {
  claim has_bare_faces(result, crystal, cube.spot)

  bare = Side.all.filter(side => not crystal.has(cube.spot.beside(side)))
  bare.map(side => face_of(crystal, cube, side))
}

fn face_of(crystal: Crystal, cube: Cube, side: Side) -> Face {
  folds = borders(side).map(border => fold_at(crystal, cube.spot.beside(border), side))
  Face { spot: cube.spot, side, sheen: cube.sheen, is_flawed: crystal.is_flawed(cube.spot), folds }
}

fn fold_at(crystal: Crystal, neighbor: Spot, side: Side) -> Fold {
  if not crystal.has(neighbor) { return :exposed }
  if crystal.has(neighbor.beside(side)) { :walled } else { :flat }
}
