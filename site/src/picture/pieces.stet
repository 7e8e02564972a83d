// What's drawn in order of depth, and which part of it is under the pointer.
import ../rules/crystal { Crystal, Cube }
import ../rules/game { Game }
import ../rules/grid { Column, Side, Spot }
import ./camera { Lens, Point }
import ./mesh { Face }

// An overhang's mark is on a ledge, which juts out from the cube on its `wall` side.
pub type OpeningKind = plain | cap | overhang(wall: Side)

// The mark for a legal move, which is drawn on top of `deck`. That's the cube that the new one
// would stand on, or for an overhang, the empty spot itself.
pub data Opening { deck: Spot, kind: OpeningKind }

pub type Piece = face(Face) | opening(Opening)

// Whether the pieces have each of the crystal's bare faces, in its cube's sheen, and no other face.
pub spec fn show_crystal(pieces: [Piece], crystal: Crystal) -> Bool {
  (every piece in pieces {
    if piece is :face(face) { mesh.is_bare(crystal, face.spot, face.side, face.sheen) }
  })
    and every cube: Cube {
      every side: Side {
        if mesh.is_bare(crystal, cube.spot, side, cube.sheen) {
          any piece in pieces {
            piece is :face(face) and face.spot == cube.spot and face.side == side
          }
        }
      }
    }
}

// Whether this is the mark for a legal move, of the right kind and at the right level.
spec fn marks_a_move(opening: Opening, game: Game) -> Bool {
  column = opening.deck.column() else return false
  (crystal, deck) = (game.crystal, opening.deck)
  game.refusal(column) is none and match opening.kind {
    :plain => crystal.is_uncovered(deck, :silver) or crystal.is_uncovered(deck, game.turn().sheen)
    :cap => crystal.is_uncovered(deck, game.turn().rival().sheen)
    :overhang(wall) => crystal.top(column) is none
      and deck == crystal.next_spot(column)
      and wall_beside(crystal, deck) == wall
  }
}

pub fn of(game: Game, shows_openings: Bool) -> List<Piece> {
  claim show_crystal(result, game.crystal)
  claim every opening: Opening {
    result.has(:opening(opening)) == (shows_openings and marks_a_move(opening, game))
  }

  claim every column: Column {
    if shows_openings and game.refusal(column) is none {
      any piece in result {
        piece is :opening(opening) and opening.deck.column() == column
      }
    }
  }

  // The faces that are marked as flawed are just those of the flaws.
  claim every piece in result {
    if piece is :face(face) { face.is_flawed == game.crystal.is_flawed(face.spot) }
  }

  // Only a column's top cube has a top face, so that's the level that it shows from above.
  claim every piece in result {
    if piece is :face(face) and face.side == :top {
      game.crystal.is_uncovered(face.spot, face.sheen)
    }
  }

  faces = mesh.surface(game.crystal).map(face => Piece.face(face))
  if not shows_openings { return faces }
  faces + game.legal_columns().map(column => Piece.opening(opening_at(game, column)))
}

fn opening_at(game: Game, column: Column) -> Opening {
  proved require game.refusal(column) is none
  claim result.deck.column() == column
  claim marks_a_move(result, game)
  claim every other: Opening {
    if marks_a_move(other, game) and other.deck.column() == column { other == result }
  }

  match game.crystal.top(column) {
    some(cube) => Opening { deck: cube.spot, kind: if game.is_cap(column) { :cap } else { :plain } }
    none => {
      deck = game.crystal.next_spot(column)
      wall = wall_beside(game.crystal, deck)

      // Every new cube shares a face with the crystal, so there's always a wall.
      prove wall is not none
      Opening { deck, kind: :overhang(wall else never) }
    }
  }
}

// The side on which a cube touches this spot. Of several, it's the one that's most toward the
// center.
fn wall_beside(crystal: Crystal, spot: Spot) -> Side? {
  claim if result is some(side) { crystal.has(spot.beside(side)) }
  claim if result is none {
    every side: Side { not crystal.has(spot.beside(side)) }
  }

  walls = Side.all.filter(side => crystal.has(spot.beside(side)))
  walls.min_by(side => side.dx * spot.x + side.dy * spot.y)
}

pub fn Piece.spot(self) -> Spot {
  match self {
    :face(face) => face.spot
    :opening(opening) => opening.deck
  }
}

fn Piece.side(self) -> Side {
  if self is :face(face) { face.side } else { :top }
}

// The pieces that face the eye, farthest first. Since all cubes are the same size and lie on one
// lattice, the order of their centers is enough to settle which hides which. The sort is stable, so
// a mark still comes after the face that it's on.
pub fn back_to_front(pieces: [Piece], lens: Lens) -> List<Piece> {
  claim every piece: Piece {
    result.has(piece) == (pieces.has(piece) and lens.sees(piece.side()))
  }

  facing = pieces.filter(piece => lens.sees(piece.side()))
  facing.sorted_by(piece => camera.center(piece.spot()).dot(lens.toward_eye))
}

// The cube that shows at this point. The pieces have to be in order, from back to front.
pub fn cube_at(pieces: [Piece], lens: Lens, point: Point) -> Spot? {
  nearest: read Piece? = pieces.last_where(piece => piece.hides(lens, point))
  nearest?.spot()
}

// The spot that's meant by pointing here. An overhang's frame is empty, so several marks may be in
// sight at one point, and then it's the one whose dot is closest. With none, it's the cube.
pub fn spot_at(pieces: [Piece], lens: Lens, point: Point) -> Spot? {
  in_sight = pieces[(pieces.find_last_where(piece => piece.hides(lens, point)) else 0)..]
  decks = in_sight
    .filter(piece => piece is :opening(_) and piece.covers(lens, point))
    .map(piece => piece.spot())
  decks.min_by(deck => lens.top_of(deck).distance_to(point)) else cube_at(pieces, lens, point)
}

// The glassy cube is painted over the whole crystal, so every part of it is in sight.
pub fn is_on_glassy_cube(cube: Spot, lens: Lens, point: Point) -> Bool {
  mesh.silhouette(lens, cube).any(outline => encloses(outline, point))
}

fn Piece.hides(self, lens: Lens, point: Point) -> Bool { self is :face(_) and @covers(lens, point) }

fn Piece.covers(self, lens: Lens, point: Point) -> Bool {
  encloses(mesh.outline(lens, @spot(), @side()), point)
}

// A point is inside a convex shape if it's on the same side of every edge.
fn encloses(outline: [Point], point: Point) -> Bool {
  turns = List.filled_by(outline.size, i => {
    (from, to) = (outline[i], outline[(i + 1) % outline.size])
    (to.x - from.x) * (point.y - from.y) - (to.y - from.y) * (point.x - from.x)
  })

  turns.all(turn => turn >= 0.0) or turns.all(turn => turn <= 0.0)
}
