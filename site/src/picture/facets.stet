// Paints the faces of cubes.
import browser
import ./camera { Lens, Point }
import ./drawing { stroke, trace_line, trace_shape }
import ./light { Color, Lighting }
import ./mesh { Face, Fold }

// Each crack is a line of points, as shares of the way across a face and down it. They keep out of
// the corner where a level is written.
const cracks: List<List<(F64, F64)>> = [
  [(0.04, 0.2), (0.26, 0.34), (0.38, 0.24), (0.52, 0.48), (0.72, 0.54), (0.76, 0.74), (0.95, 0.86)],
  [(0.52, 0.48), (0.68, 0.3), (0.66, 0.16), (0.8, 0.05)],
  [(0.52, 0.48), (0.46, 0.66), (0.58, 0.78), (0.54, 0.96)],
]

pub fn paint(pen: CanvasRenderingContext2D, face: Face, lens: Lens, lighting: Lighting) {
  claim paint_cracks.calls.size == if face.is_flawed { 1 } else { 0 }

  corners = mesh.corners(face.spot, face.side)
  points = corners.map(corner => lens.project(corner))
  near = light.color_at(face, corners[0], lens, lighting)
  far = light.color_at(face, corners[2], lens, lighting)
  paint_film(pen, face, points, near, far)
  if face.sheen != :silver { paint_growth_lines(pen, points) }
  if face.is_flawed { paint_cracks(pen, points, max(0.045 * lens.scale, 1.5)) }

  trace_folds(pen, face, points, :walled)
  stroke(pen, light.night.css(opacity: 0.45), 1.5)
  trace_folds(pen, face, points, :exposed)
  stroke(pen, near.mix(light.white, 0.55).css(opacity: 0.9), 0.026 * lens.scale)
  if face.spot == lighting.newest and lighting.rainbow == 0.0 {
    stroke(pen, light.white.css(), 0.06 * lens.scale)
  }

  if face.side == :top and face.folds[0] == :exposed and not face.is_flawed {
    glint = lighting.rainbow * light.twinkle(face.spot, lighting.seconds)
    paint_glint(pen, points[0], glint * lens.scale)
  }
}

fn paint_film(pen: CanvasRenderingContext2D, face: Face, points: [Point], near: Color, far: Color) {
  // A wall is shaded squarely down from its top edge, so that a row of cubes reads as one surface.
  to = points[2]
  from = if face.side.rise == 0 { to.nearest_on_line(points[0], points[1]) } else { points[0] }
  film = pen.create_linear_gradient(from.x, from.y, to.x, to.y)
  film.add_color_stop(0, near.css())
  film.add_color_stop(1, far.css())
  pen.fill_style = film
  trace_shape(pen, points)
  pen.fill()
  stroke(pen, near.mix(far, 0.5).mix(light.night, 0.16).css(), 1.0)
}

// A star with four points.
fn paint_glint(pen: CanvasRenderingContext2D, at: Point, size: F64) {
  if size < 1.0 { return }
  pen.begin_path()
  pen.move_to(at.x, at.y - size / 2.0)
  for (dx, dy) in [(0.5, 0.0), (0.0, 0.5), (-0.5, 0.0), (0.0, -0.5)] {
    pen.quadratic_curve_to(at.x, at.y, at.x + dx * size, at.y + dy * size)
  }

  pen.fill_style = light.white.css()
  pen.fill()
}

// A player's cube has a little hopper etched into each face.
fn paint_growth_lines(pen: CanvasRenderingContext2D, points: [Point]) {
  for size in [0.7, 0.4] {
    trace_shape(pen, mesh.shrunk(points, size))
    pen.fill_style = "rgb(90 0 110 / 0.09)"
    pen.fill()
    stroke(pen, light.white.css(opacity: 0.22), 1.0)
  }
}

fn paint_cracks(pen: CanvasRenderingContext2D, points: [Point], width: F64) {
  for crack in cracks {
    trace_line(pen, crack.map(((across, down)) => {
      points[0].mix(points[1], across).mix(points[3].mix(points[2], across), down)
    }))

    stroke(pen, light.rust.css(), width)
  }
}

fn trace_folds(pen: CanvasRenderingContext2D, face: Face, points: [Point], kind: Fold) {
  pen.begin_path()
  for i, fold in face.folds {
    if fold != kind { continue }
    pen.move_to(points[i].x, points[i].y)
    pen.line_to(points[(i + 1) % 4].x, points[(i + 1) % 4].y)
  }
}
