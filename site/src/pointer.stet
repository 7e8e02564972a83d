// What a mouse, a finger or a stylus does to the crystal.
//
// A touch only places a cube that was chosen before the touch began. On the canvas, `press` notes
// that cube and `confirms` insists on it. PlaceButton keeps the same rule for "Place it".
import extra/gestures
import ./aim
import ./picture/camera { Point }
import ./picture/pieces
import ./rules/grid { Spot }
import ./session
import ./turntable

// A device that taps aims with one tap, and places with another. A stylus previews a move as it
// hovers, like a mouse. But not every stylus can, so it still taps like a finger.
table Device | can_hover: Bool | taps: Bool {
  mouse      | true            | false
  stylus     | true            | true
  finger     | false           | true
}

// What's kept of the latest press, from when it lands to the click that may follow it.
data Press {
  // The cube that was chosen when it landed. A hint or an arrow key may have chosen another since.
  chosen_cube: Spot? = none,
  // A drag drops the aim, unless it starts on that cube.
  is_on_chosen_cube: Bool = false,
  // The browser also reports a click after a drag or a tap, and those don't count.
  is_mouse_click: Bool = false,
}

var pointers = gestures.Pointers.new()
var latest = Press {}

fn device_of(event: PointerEvent) -> Device {
  if event.touch { :finger } else if event.pen { :stylus } else { :mouse }
}

fn point_of(event: PointerEvent) -> Point { Point { x: event.x, y: event.y } }

pub fn press(event: PointerEvent) {
  is_main_button = event.button == 0
  if not is_main_button { return }
  @pointers.press(event)
  turntable.begin_drag()
  @latest.chosen_cube = aim.chosen_cube
  @latest.is_on_chosen_cube = is_on_chosen_cube(point_of(event))
}

pub fn move(event: PointerEvent) {
  if @pointers.move(event) is some(motion) {
    if not @latest.is_on_chosen_cube { aim.clear() }
    turntable.follow(motion)
  } else if device_of(event).can_hover {
    aim.hover(point_of(event))
  }
}

pub fn lift(event: PointerEvent) {
  // The click that follows a finger or a stylus is never taken for a mouse's.
  claim if event.touch or event.pen { not @latest.is_mouse_click }

  (stayed_put, device) = (@pointers.lift(event), device_of(event))
  if stayed_put and device.taps { pick(point_of(event), device) }
  @latest.is_mouse_click = stayed_put and not device.taps
}

// Only the first click in a row counts. The others would make the next player's move for them, or
// one that's behind a button that has just gone.
pub fn click(event: PointerEvent) {
  if @latest.is_mouse_click and event.click_count == 1 { pick(point_of(event), :mouse) }
  @latest.is_mouse_click = false
}

pub fn leave() { aim.hover(none) }

pub fn cancel(event: PointerEvent) { @pointers.cancel(event) }

pub fn scroll(event: PointerEvent) { turntable.follow(gestures.wheel(event, always_zooms: true)) }

// A tap, or a mouse's click.
fn pick(point: Point, device: Device) {
  // A click on the chosen cube plays that cube's column, whatever is behind it. So does a tap, if
  // the cube was chosen before the touch began.
  spec may_place = device == :mouse or old (@latest.chosen_cube == aim.chosen_cube)
  claim if may_place and old aim.chosen_cube is some(cube) {
    if pieces.is_on_glassy_cube(cube, old turntable.lens, point) {
      any session.play(played) returned _ { played == cube.column() }
    }
  }

  if confirms(point, device) {
    aim.place()
  } else if device.taps or aim.has_chosen_column {
    // While a column is chosen, hovering shows nothing, so even a click has to aim first.
    aim.choose_at(point)
  } else {
    aim.hover(point)
    aim.place()
  }
}

// Whether this asks for the chosen cube to be placed.
fn confirms(point: Point, device: Device) -> Bool {
  // The aim is at that cube. Unless this is a mouse, it's the one that was noted at the press.
  claim if result {
    aim.chosen_cube is some(cube)
      and aim.column == cube.column()
      and (device == :mouse or @latest.chosen_cube == cube)
  }

  cube = aim.chosen_cube else return false
  if device.taps and @latest.chosen_cube != cube { return false }
  is_on_chosen_cube(point) or aim.column_at(point) == cube.column()
}

fn is_on_chosen_cube(point: Point) -> Bool {
  aim.chosen_cube is some(cube) and pieces.is_on_glassy_cube(cube, turntable.lens, point)
}

// A tap's click goes to whatever is under the finger once it has lifted. So each chosen cube gets a
// new button, which only takes a click that began on it, or one from the keyboard.
pub view PlaceButton() {
  var is_pressed = false

  <button
    class="primary small"
    on.pointerdown={@is_pressed = true}
    on.click={if @is_pressed or event.click_count == 0 { aim.place() }}
  >
    "Place it"
  </button>
}
