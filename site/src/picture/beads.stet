// Paints a staircase as a thread of numbered beads.
import browser
import math { tau }
import ../rules/grid { Spot }
import ./camera { Lens, Point }
import ./drawing { stroke, trace_line }
import ./highlight { Highlight }
import ./light { Color }
import ./pieces { Opening, Piece }

// A step that's behind other cubes still shows through faintly.
const hidden_opacity = 0.35

pub fn paint(
  pen: CanvasRenderingContext2D,
  staircase: Highlight,
  drawn: [Piece],
  lens: Lens,
  chosen_cube: Spot?,
) {
  // Each step gets one bead, and they count from 1 at the foot.
  claim paint_bead.calls.size == staircase.steps.size
  claim before paint_bead(_, at, _, _, number, is_white) {
    number == paint_bead.calls.size + 1
      and staircase.steps.get(number - 1) is some(step)
      and identical(at, lens.top_of(step))
      and is_white == covers_a_dot(step, drawn, lens, chosen_cube)
  }

  color = light.tint(staircase.sheen).mix(light.white, 0.6)
  points = staircase.steps.map(step => lens.top_of(step))
  opacities = staircase.steps.map(step => {
    if pieces.cube_at(drawn, lens, lens.top_of(step)) == step { 1.0 } else { hidden_opacity }
  })

  for i in 1..points.size {
    pen.global_alpha = min(opacities[i - 1], opacities[i])
    trace_line(pen, points[i - 1..=i])
    stroke(pen, light.night.css(opacity: 0.55), 0.14 * lens.scale)
    stroke(pen, color.css(), 0.07 * lens.scale)
  }

  for i, point in points {
    pen.global_alpha = opacities[i]
    is_white = covers_a_dot(staircase.steps[i], drawn, lens, chosen_cube)
    paint_bead(pen, point, max(0.21 * lens.scale, 7.0), color, i + 1, is_white)
  }

  pen.global_alpha = 1
}

// A bead that covers a dot stands in for it. No dot shows through another column's chosen cube.
fn covers_a_dot(step: Spot, drawn: [Piece], lens: Lens, chosen_cube: Spot?) -> Bool {
  spec has_dot = any opening: Opening { opening.deck == step and drawn.has(:opening(opening)) }
  claim if result { has_dot }
  claim if chosen_cube is none { result == has_dot }

  if chosen_cube is some(cube) and cube.column() != step.column() {
    if pieces.is_on_glassy_cube(cube, lens, lens.top_of(step)) { return false }
  }

  drawn.any(piece => piece is :opening(opening) and opening.deck == step)
}

fn paint_bead(
  pen: CanvasRenderingContext2D,
  at: Point,
  radius: F64,
  color: Color,
  number: Int,
  is_white: Bool,
) {
  claim any drawing.write(_, text, _, _, _) returned _ { text == "{number}" }

  (ink, paper) = if is_white { (light.night, light.white) } else { (color, light.night) }
  pen.begin_path()
  pen.arc(at.x, at.y, radius, 0, tau)
  pen.fill_style = paper.css()
  pen.fill()
  stroke(pen, ink.css(), radius / 6.0)
  drawing.write(pen, "{number}", at, 1.25 * radius, ink.css())
}
