// One whole picture of the crystal.
import browser
import ../rules/crystal { Cube }
import ../rules/grid { Spot }
import ./camera { Lens }
import ./facets
import ./highlight { Highlight }
import ./light { Lighting }
import ./marks
import ./pieces { Piece }

pub type Cursor = hidden | ghost(Cube) | refused(deck: Spot)

// All that a picture depends on, so that an equal scene needn't be painted again.
pub data Scene {
  width: F64,
  height: F64,
  pixel_ratio: F64,
  lens: Lens,
  lighting: Lighting,
  pieces: List<Piece>,
  highlights: List<Highlight>,
  cursor: Cursor,
  shows_levels: Bool,
}

pub fn Scene.paint(self, pen: CanvasRenderingContext2D) {
  @clear(pen)
  for piece in @pieces { @paint_piece(pen, piece) }
  if @lens.sees(:top) {
    for staircase in @highlights { staircase.paint(pen, @pieces, @lens) }
  }

  match @cursor {
    :hidden => {}
    :ghost(cube) => marks.paint_ghost(pen, cube.spot, light.tint(cube.sheen), @lens)
    :refused(deck) => marks.paint_cross(pen, deck, @lens)
  }
}

fn Scene.paint_piece(self, pen: CanvasRenderingContext2D, piece: Piece) {
  match piece {
    :face(face) => {
      facets.paint(pen, face, @lens, @lighting)
      if @shows_levels and face.side == :top { marks.paint_level(pen, face, @lens) }
    }
    :opening(opening) => marks.paint_opening(pen, opening, @lens)
  }
}

fn Scene.clear(self, pen: CanvasRenderingContext2D) {
  canvas = pen.canvas
  across = (@width * @pixel_ratio).round().to_int_clamped(1, 16384)
  down = (@height * @pixel_ratio).round().to_int_clamped(1, 16384)
  if canvas.width != across { canvas.width = across }
  if canvas.height != down { canvas.height = down }
  pen.set_transform(@pixel_ratio, 0, 0, @pixel_ratio, 0, 0)
  pen.clear_rect(0, 0, @width, @height)
  pen.line_join = :round
  pen.line_cap = :round
}
