// One whole picture of the crystal.
import browser
import ./camera { Bounds, Camera }
import ./facets
import ./mesh { Face }

// All that a picture depends on, so that an equal scene needn't be painted again.
pub data Scene {
  width: F64,
  height: F64,
  pixel_ratio: F64,
  camera: Camera,
  bounds: Bounds,
  faces: List<Face>,
}

pub fn Scene.paint(self, pen: CanvasRenderingContext2D) {
  @clear(pen)
  lens = @camera.lens(@bounds, @width, @height)
  for face in mesh.back_to_front(@faces, lens) { facets.paint(pen, face, lens) }
}

fn Scene.clear(self, pen: CanvasRenderingContext2D) {
  canvas = pen.canvas
  across = (@width * @pixel_ratio).round().to_int_clamped(1, 16384)
  down = (@height * @pixel_ratio).round().to_int_clamped(1, 16384)
  if canvas.width != across { canvas.width = across }
  if canvas.height != down { canvas.height = down }
  pen.set_transform(@pixel_ratio, 0, 0, @pixel_ratio, 0, 0)
  pen.clear_rect(0, 0, @width, @height)
  pen.line_join = :round
  pen.line_cap = :round
}
