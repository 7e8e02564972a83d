// One whole picture of the crystal.
import browser
import ../rules/crystal { Cube }
import ../rules/game { Game }
import ../rules/grid { Column, Spot }
import ./beads
import ./camera { Lens }
import ./facets
import ./light { Lighting }
import ./marks
import ./pieces { Piece }

pub type Cursor = hidden | glassy_cube(Cube) | refused(deck: Spot)

pub fn cursor_at(game: Game, column: Column) -> Cursor {
  // There's a glassy cube just if the move is legal, and it's the cube that the move would add.
  claim match result {
    :glassy_cube(cube) => game.after(column) is some(next)
      and next.crystal.holds(cube)
      and not game.crystal.has(cube.spot)
    :refused(deck) => game.refusal(column) is not none and deck.column() == column
    :hidden => false
  }

  spot = game.crystal.next_spot(column)
  if game.refusal(column) is none { return :glassy_cube(Cube { spot, sheen: game.turn().sheen }) }
  :refused(game.crystal.top(column)?.spot else spot)
}

// All that a picture depends on, so that an equal scene needn't be painted again.
pub data Scene {
  width: F64,
  height: F64,
  pixel_ratio: F64,
  lens: Lens,
  lighting: Lighting,
  pieces: List<Piece>,
  cursor: Cursor,
  chosen_cube: Spot?,
  shows_levels: Bool,
}

pub fn Scene.paint(self, pen: CanvasRenderingContext2D) {
  // Every piece is painted, in order. So is every highlight, whatever the view.
  claim Scene.paint_piece.calls.size == @pieces.size
  claim before Scene.paint_piece(_, _, piece) { @pieces.get(Scene.paint_piece.calls.size) == piece }
  claim beads.paint.calls.size == @lighting.highlights.size
  claim before beads.paint(_, staircase, drawn, lens, _) {
    @lighting.highlights.get(beads.paint.calls.size) == staircase
      and drawn == @pieces
      and identical(lens, @lens)
  }

  // From above, and only then, every top face and overhang is labeled with its level.
  claim Scene.label_piece.calls.size == if @shows_levels { @pieces.size } else { 0 }
  claim before Scene.label_piece(_, _, piece) { @pieces.get(Scene.label_piece.calls.size) == piece }

  @clear(pen)
  for piece in @pieces { @paint_piece(pen, piece) }
  for staircase in @lighting.highlights {
    beads.paint(pen, staircase, @pieces, @lens, @chosen_cube)
  }

  match @cursor {
    :hidden => {}
    :glassy_cube(cube) => marks.paint_glassy_cube(pen, cube.spot, light.tint(cube.sheen), @lens)
    :refused(deck) => marks.paint_cross(pen, deck, @lens)
  }

  // The levels come last, so that nothing can hide one.
  if @shows_levels {
    for piece in @pieces { @label_piece(pen, piece) }
  }
}

fn Scene.paint_piece(self, pen: CanvasRenderingContext2D, piece: Piece) {
  claim if piece is :face(face) { facets.paint(face: face) called }
  claim if piece is :opening(opening) { marks.paint_opening(opening: opening) called }

  match piece {
    :face(face) => facets.paint(pen, face, @lens, @lighting)
    :opening(opening) => marks.paint_opening(pen, opening, @lens, @chosen_cube)
  }
}

fn Scene.label_piece(self, pen: CanvasRenderingContext2D, piece: Piece) {
  claim if piece is :face(face) and face.side == :top { marks.paint_level(face: face) called }
  claim before marks.paint_level(_, face, _, _) { piece == :face(face) and face.side == :top }
  claim if piece is :opening(opening) and opening.kind is :overhang(_) {
    marks.paint_overhang_level(deck: opening.deck) called
  }

  claim before marks.paint_overhang_level(_, deck, _) {
    piece is :opening(opening) and opening.deck == deck and opening.kind is :overhang(_)
  }

  match piece {
    :face(face) if face.side == :top => marks.paint_level(pen, face, @lens, @lighting)
    :opening(opening) if opening.kind is :overhang(_) =>
      marks.paint_overhang_level(pen, opening.deck, @lens)
    else => {}
  }
}

fn Scene.clear(self, pen: CanvasRenderingContext2D) {
  canvas = pen.canvas
  across = (@width * @pixel_ratio).round().to_int_clamped(1, 16384)
  down = (@height * @pixel_ratio).round().to_int_clamped(1, 16384)
  if canvas.width != across { canvas.width = across }
  if canvas.height != down { canvas.height = down }
  pen.set_transform(@pixel_ratio, 0, 0, @pixel_ratio, 0, 0)
  pen.clear_rect(0, 0, @width, @height)
  pen.line_join = :round
  pen.line_cap = :round
}
