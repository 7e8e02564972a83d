// The canvas, and what the pointer does there.
import browser
import page { Rect }
import extra/gestures
import ./buttons { ViewButtons }
import ./turntable
import ./aim
import ./picture/camera { Point }
import ./picture/highlight
import ./picture/pieces
import ./lamp
import ./rules/grid { Spot }
import ./session
import ./words
import ./picture/scene { Scene }

// A hidden tab gets no frames, and shouldn't leap ahead when it's shown again.
const longest_frame_ms = 250.0

var pointers = gestures.Pointers.new()

// The browser also reports a click after a drag or a tap.
var is_mouse_click = false

// A tap can only place the cube that was chosen when it began.
var chosen_at_press: Spot? = none

// A drag drops the aim, unless it starts on the chosen cube.
var drag_keeps_aim = false

live highlights = highlight.of(session.current)

live caption = match aim.column {
  some(column) => words.preview(session.current, column)
  none if session.outcome is not none => "The crystal is finished. Drag to turn it in the light."
  none if session.awaits_page => "Drag to turn the crystal."
  none => "Choose a dot to grow a cube. Drag to turn the crystal."
}

fn current_scene() -> Scene {
  // What's shown comes from the game alone. The view only leaves out the pieces that face away.
  claim result.highlights == highlight.of(session.current)
  claim result.lighting.steps == result.highlights.flat_map(shown => shown.steps)
  claim result.pieces
    == pieces.back_to_front(pieces.of(session.current, session.awaits_person), result.lens)
  claim result.shows_levels == turntable.is_overhead

  Scene {
    width: turntable.width,
    height: turntable.height,
    pixel_ratio: window.device_pixel_ratio,
    lens: turntable.lens,
    lighting: lamp.lighting,
    pieces: aim.visible_pieces,
    highlights: @highlights,
    cursor: aim.cursor,
    chosen_cube: aim.chosen_cube,
    shows_levels: turntable.is_overhead,
  }
}

// Where an element is on the stage, which the canvas fills.
fn place_of(element: HTMLElement) -> Rect {
  (x, y) = (F64(element.offset_left), F64(element.offset_top))
  Rect { x, y, width: F64(element.offset_width), height: F64(element.offset_height) }
}

fn animate(canvas: HTMLCanvasElement) {
  pen = canvas.get_context("2d") else return
  showcase = document.element("div#showcase")
  var painted: Scene? = none
  var last_frame = await Window.next_frame()
  loop {
    turntable.resize(canvas.client_width, canvas.client_height, place_of(showcase))
    current = current_scene()
    if painted != current { current.paint(pen) }
    painted = current

    now = await Window.next_frame()
    seconds = min(now - last_frame, longest_frame_ms) / 1000.0
    turntable.advance(seconds)
    lamp.advance(seconds)
    last_frame = now
  }
}

fn press_pointer(event: PointerEvent) {
  @pointers.press(event)
  turntable.begin_drag()
  @chosen_at_press = aim.chosen_cube
  @drag_keeps_aim = aim.is_on_chosen_cube(Point { x: event.x, y: event.y })
}

fn move_pointer(event: PointerEvent) {
  if @pointers.move(event) is some(motion) {
    if not @drag_keeps_aim { aim.clear() }
    turntable.follow(motion)
  } else if not event.touch {
    aim.hover(Point { x: event.x, y: event.y })
  }
}

fn lift_pointer(event: PointerEvent) {
  // The click that follows a finger or a stylus is never taken for a mouse's.
  claim if event.touch or event.pen { not @is_mouse_click }

  stayed_put = @pointers.lift(event)
  is_touch = event.touch or event.pen
  if stayed_put and is_touch { aim.tap(Point { x: event.x, y: event.y }, @chosen_at_press) }
  @is_mouse_click = stayed_put and not is_touch
}

// Only the first click in a row counts. The others would make the next player's move for them, or
// one that's behind a button that has just gone.
fn click(event: PointerEvent) {
  if @is_mouse_click and event.click_count == 1 { aim.click(Point { x: event.x, y: event.y }) }
  @is_mouse_click = false
}

pub view Stage() {
  <section class="stage" class.rainbow={lamp.is_rainbow}>
    <div id="showcase"></div>
    <div role="presentation" on.click={click(event)}>
      <canvas
        class.aiming={aim.cursor is :ghost(_)}
        id="crystal"
        tabindex="0"
        role="application"
        aria-label="The crystal. Aim with the arrow keys, and press Enter to place a cube."
        on.keydown.enter={if not event.repeat { aim.place() }}
        on.keydown.escape={aim.clear()}
        on.mount={await animate(element)}
        on.pointerdown={if event.button == 0 { press_pointer(event) }}
        on.pointermove={move_pointer(event)}
        on.pointerup={lift_pointer(event)}
        on.pointerleave={aim.hover(none)}
        on.pointercancel={@pointers.cancel(event)}
        on.wheel.prevent={turntable.follow(gestures.wheel(event, always_zooms: true))}
      ></canvas>
    </div>
    <ViewButtons/>
    <div class="caption">
      <p aria-live="polite">{@caption}</p>
      if aim.chosen_cube is some(cube) { <PlaceButton key={cube}/> }
    </div>
  </section>
}

// A tap's click goes to whatever is under the finger once it has lifted. So each chosen cube gets a
// new button, which only takes a click that began on it, or one from the keyboard.
view PlaceButton() {
  var is_pressed = false

  <button
    class="primary small"
    on.pointerdown={@is_pressed = true}
    on.click={if @is_pressed or event.click_count == 0 { aim.place() }}
  >
    "Place it"
  </button>
}
