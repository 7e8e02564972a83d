// Where the next cube is being aimed. A mouse aims by hovering and places with a click. A finger
// can't hover, so it aims with one tap and places with another.
import ./picture/camera { Point }
import ./picture/pieces
import ./rules/grid { Column }
import ./session
import ./turntable

type Target = nothing | under_mouse(Point) | chosen(Column)

var target = Target.nothing

live all_pieces = pieces.of(session.current, session.awaits_person)
pub live visible_pieces = pieces.back_to_front(@all_pieces, turntable.lens)

// What's under the mouse can change while it rests, as the crystal grows or turns.
pub live column: Column? = match @target {
  _ if not session.awaits_person => none
  :nothing => none
  :under_mouse(point) => column_at(point)
  :chosen(chosen) => chosen
}

fn column_at(point: Point) -> Column? {
  spot = try pieces.spot_at(@visible_pieces, turntable.lens, point)
  spot.column()
}

pub fn clear() { @target = :nothing }

pub fn hover(point: Point) { @target = :under_mouse(point) }

pub fn click(point: Point) {
  hover(point)
  place()
}

pub fn tap(point: Point) {
  tapped = column_at(point) else return clear()
  if tapped == @column { place() } else { @target = :chosen(tapped) }
}

// A move that's refused stays aimed at, so that the reason goes on showing.
pub fn place() {
  if @column is some(column) and session.play(column) { clear() }
}
