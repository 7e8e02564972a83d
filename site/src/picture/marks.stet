// Paints the marks that help with a move.
import browser
import ../rules/grid { Side, Spot }
import ./camera { Lens, Point }
import ./drawing { stroke, trace_line, trace_shape }
import ./light { Color, Lighting }
import ./mesh { Face }
import ./pieces { Opening }

const warning = "#ff4f8b"

pub fn paint_opening(
  pen: CanvasRenderingContext2D,
  opening: Opening,
  lens: Lens,
  chosen_cube: Spot?,
) {
  pen.save()
  mask_chosen_cube(pen, opening.deck, lens, chosen_cube)
  deck = mesh.outline(lens, opening.deck, :top)
  trace_shape(pen, mesh.shrunk(deck, 0.88))
  match opening.kind {
    :plain => {}
    :cap => stroke(pen, warning, 0.05 * lens.scale)
    :overhang(wall) => {
      stroke(pen, light.white.css(opacity: 0.12 * (1.0 - slant(lens))), 1.0)
      paint_ledge(pen, opening.deck, wall, lens)
    }
  }

  trace_shape(pen, mesh.shrunk(deck, 0.13))
  pen.fill_style = light.white.css(opacity: 0.8)
  pen.fill()
  pen.restore()
}

// This is 0 from straight above, and reaches 1 about 24 degrees from there.
fn slant(lens: Lens) -> F64 { min(2.5 * lens.up.z, 1.0) }

// From a slant, a bare dot would seem to be painted on the wall, so it's set on a wedge of glass
// that juts out from there. From above there's no wall to see, and a thin frame takes its place.
fn paint_ledge(pen: CanvasRenderingContext2D, deck: Spot, wall: Side, lens: Lens) {
  strength = slant(lens)
  if strength < 0.01 { return }
  for side in Side.all {
    if side == wall or not lens.sees(side) { continue }
    trace_shape(pen, mesh.ledge_outline(lens, deck, wall, side))
    shade = if side == :top { 0.0 } else { 0.8 + 0.15 * camera.normal(side).dot(lens.right) }
    pen.fill_style = light.glass.mix(light.night, shade).css(opacity: 0.6 * strength)
    pen.fill()
    stroke(pen, light.white.css(opacity: (0.65 - 0.5 * shade) * strength), 1.0)
  }
}

// A tap on the chosen cube can't reach another column, so no other column's mark is painted there.
fn mask_chosen_cube(pen: CanvasRenderingContext2D, deck: Spot, lens: Lens, chosen_cube: Spot?) {
  cube = chosen_cube else return
  if cube.column() == deck.column() { return }

  // Clipping is slow, and a cube and a mark that are this far apart can't overlap.
  if lens.top_of(deck).distance_to(lens.project(camera.center(cube))) > 1.7 * lens.scale { return }
  pen.begin_path()
  pen.rect(0, 0, pen.canvas.client_width, pen.canvas.client_height)
  for outline in mesh.silhouette(lens, cube) {
    pen.move_to(outline[0].x, outline[0].y)
    for corner in outline[1..] { pen.line_to(corner.x, corner.y) }
  }

  pen.clip(fill_rule: :evenodd)
}

// A glassy cube, to show where the next one would go.
pub fn paint_glassy_cube(pen: CanvasRenderingContext2D, spot: Spot, color: Color, lens: Lens) {
  for side in Side.all {
    if not lens.sees(side) { continue }
    trace_shape(pen, mesh.outline(lens, spot, side))
    pen.fill_style = color.css(opacity: if side == :top { 0.6 } else { 0.35 })
    pen.fill()
    stroke(pen, color.mix(light.white, 0.6).css(), 1.5)
  }
}

pub fn paint_cross(pen: CanvasRenderingContext2D, deck: Spot, lens: Lens) {
  ends = mesh.shrunk(mesh.outline(lens, deck, :top), 0.5)
  for i in 0..2 {
    trace_line(pen, [ends[i], ends[i + 2]])
    stroke(pen, warning, 3.0)
  }
}

// Heights can't be seen from above, so there each column is labeled with its level.
pub fn paint_level(pen: CanvasRenderingContext2D, face: Face, lens: Lens, lighting: Lighting) {
  claim paint_label.calls.size == 1
  claim before paint_label(_, text, _, _, _, _) { text == "{face.spot.level}" }

  // On a small cube it's further into the corner, to clear a bead.
  reach = (8.0 / lens.scale).clamp(0.27, 0.4)
  top = camera.center(face.spot).toward(:top, 0.5)
  at = lens.project(top.toward(:south, reach).toward(:west, reach))
  is_dark = face.is_flawed or (face.spot.level < 3 and face.sheen == :silver)
  ink = if is_dark { light.white } else { light.night }
  paint_label(pen, "{face.spot.level}", at, lens, ink, light.color_at(face, top, lens, lighting))
}

// An overhang has no cube yet, so the level that it would have is in brackets.
pub fn paint_overhang_level(pen: CanvasRenderingContext2D, deck: Spot, lens: Lens) {
  claim paint_label.calls.size == 1
  claim before paint_label(_, text, _, _, _, _) { text == "({deck.level})" }

  // It's too wide for a corner, so it goes under the dot. When a turn has brought the cubes' levels
  // to the top, it goes over the dot, to stay clear of them.
  (dot, gap) = (lens.top_of(deck), max(0.27 * lens.scale, 7.5))
  is_southwest_up = lens.up.y > lens.up.x
  at = Point { x: dot.x, y: if is_southwest_up { dot.y - gap } else { dot.y + gap } }
  paint_label(pen, "({deck.level})", at, lens, light.white.mix(light.night, 0.2), light.night)
}

// A label is on a patch of plain color, which blots out any thread or frame that runs under it.
fn paint_label(
  pen: CanvasRenderingContext2D,
  text: Str,
  at: Point,
  lens: Lens,
  ink: Color,
  paper: Color,
) {
  claim drawing.write.calls.size == 1
  claim before drawing.write(_, written, _, _, _) { written == text }

  size = max(0.24 * lens.scale, 9.0)
  (width, height) = (drawing.width_of(pen, text, size) + 0.2 * size, 1.1 * size)
  pen.begin_path()
  pen.round_rect(at.x - width / 2.0, at.y - height / 2.0, width, height, 0.25 * size)
  pen.fill_style = paper.css()
  pen.fill()
  drawing.write(pen, text, at, size, ink.css())
}
