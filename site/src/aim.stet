// Where the next cube is being aimed. The aim follows a hovering mouse, until a tap, an arrow key
// or a hint chooses a column.
import ./picture/camera { Point }
import ./picture/pieces
import ./picture/scene { Cursor }
import ./rules/grid { Column, Side, Spot }
import ./session
import ./turntable

type Target = nothing | under_mouse(Point) | chosen_column(Column)

var target = Target.nothing

live all_pieces = pieces.of(session.current, session.awaits_person)
pub live visible_pieces = pieces.back_to_front(@all_pieces, turntable.lens)

// What's under the mouse can change while it rests, as the crystal grows or turns.
pub live column: Column? = match @target {
  _ if not session.awaits_person => none
  :nothing => none
  :under_mouse(point) => column_at(point)
  :chosen_column(aimed) => aimed
}

pub live cursor = @column.map(aimed => scene.cursor_at(session.current, aimed)) else Cursor.hidden

pub live has_chosen_column = @column is not none and @target is :chosen_column(_)

// The glassy cube, unless it's only following the mouse.
pub live chosen_cube: Spot? = match @cursor {
  :glassy_cube(cube) if @has_chosen_column => cube.spot
  else => none
}

task drop_stale_choice {
  restart on session.current, session.setup

  suggest.stop()
  if @target is :chosen_column(_) { clear() }
}

pub fn column_at(point: Point) -> Column? {
  spot = try pieces.spot_at(@visible_pieces, turntable.lens, point)
  spot.column()
}

pub fn clear() { @target = :nothing }

// A hint stays put while the mouse travels to it.
pub fn hover(point: Point?) {
  if @has_chosen_column { return }
  @target = if point is some(at) { :under_mouse(at) } else { :nothing }
}

// Off the crystal, this drops the aim.
pub fn choose_at(point: Point) {
  @target = if column_at(point) is some(found) { :chosen_column(found) } else { :nothing }
}

// Moves the aim along whichever of the crystal's rows run closest to that way on the screen. With
// no aim yet, it starts from the newest cube.
pub fn nudge(right: Int, down: Int) {
  from = @column else session.current.moves.last()?.spot.column() else Column { x: 0, y: 0 }
  rightward = turntable.lens.right
  row = Side.all.max_by(side => camera.normal(side).dot(rightward)) else panic("a cube has sides")

  // From underneath, the nearer rows are the higher ones on the screen.
  nearer = if turntable.lens.sees(:bottom) { -down } else { down }
  x = from.x + right * row.dx - nearer * row.dy
  y = from.y + right * row.dy + nearer * row.dx
  choose(Column { x: x.clamp(-grid.radius, grid.radius), y: y.clamp(-grid.radius, grid.radius) })
}

pub action suggest() {
  skip if running

  if await session.hint() is some(best) { choose(best) }
}

// The canvas takes the focus, so that Enter then places the cube.
fn choose(column: Column) {
  @target = :chosen_column(column)
  Window.focus("crystal")
}

// A move that's refused stays aimed at, so that the reason goes on showing.
pub fn place() {
  if @column is some(column) and session.play(column) { clear() }
}
