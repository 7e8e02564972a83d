// Paints the marks that help with a move.
import browser
import ../rules/grid { Side, Spot }
import ./camera { Lens }
import ./facets { shrunk, stroke, trace_line, trace_shape }
import ./light { Color }
import ./mesh
import ./pieces { Opening }

const warning = "#ff4f8b"

pub fn paint_opening(pen: CanvasRenderingContext2D, opening: Opening, lens: Lens) {
  deck = mesh.outline(lens, opening.deck, :top)
  if opening.kind == :overhang {
    trace_shape(pen, shrunk(deck, 0.78))
    stroke(pen, light.white.css(opacity: 0.16), 1.0)
  }

  trace_shape(pen, shrunk(deck, if opening.kind == :cap { 0.22 } else { 0.13 }))
  pen.fill_style = if opening.kind == :cap { warning } else { "rgb(255 255 255 / 0.75)" }
  pen.fill()
}

// A glassy cube, to show where the next one would go.
pub fn paint_ghost(pen: CanvasRenderingContext2D, spot: Spot, color: Color, lens: Lens) {
  for side in Side.all {
    if not lens.sees(side) { continue }
    trace_shape(pen, mesh.outline(lens, spot, side))
    pen.fill_style = color.css(opacity: if side == :top { 0.6 } else { 0.35 })
    pen.fill()
    stroke(pen, color.mix(light.white, 0.6).css(), 1.5)
  }
}

pub fn paint_cross(pen: CanvasRenderingContext2D, deck: Spot, lens: Lens) {
  ends = shrunk(mesh.outline(lens, deck, :top), 0.5)
  for i in 0..2 {
    trace_line(pen, [ends[i], ends[i + 2]])
    stroke(pen, warning, 3.0)
  }
}
