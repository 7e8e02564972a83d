// The canvas, and what the pointer does there.
import browser
import icons { Icon }
import extra/gestures
import ./turntable
import ./picture/mesh
import ./picture/scene { Scene }
import ./rules/crystal { Crystal }

// A hidden tab gets no frames, and shouldn't leap ahead when it's shown again.
const longest_frame_ms = 250.0

var pointers = gestures.Pointers.new()

live faces = mesh.surface(Crystal(:large))
live bounds = mesh.bounds(Crystal(:large), :large)

fn scene_for(canvas: HTMLCanvasElement) -> Scene {
  Scene {
    width: F64(canvas.client_width),
    height: F64(canvas.client_height),
    pixel_ratio: window.device_pixel_ratio,
    camera: turntable.shown,
    bounds: @bounds,
    faces: @faces,
  }
}

fn animate(canvas: HTMLCanvasElement) {
  pen = canvas.get_context("2d") else return
  var painted: Scene? = none
  var last_frame = await Window.next_frame()
  loop {
    current = scene_for(canvas)
    if painted != current { current.paint(pen) }
    painted = current

    now = await Window.next_frame()
    turntable.advance(min(now - last_frame, longest_frame_ms) / 1000.0)
    last_frame = now
  }
}

fn move_pointer(event: PointerEvent) {
  if @pointers.move(event) is some(motion) { turntable.follow(motion) }
}

pub view Stage() {
  <section class="stage">
    <canvas
      role="img"
      aria-label="The crystal"
      on.mount={await animate(element)}
      on.pointerdown={if event.button == 0 { @pointers.press(event) }}
      on.pointermove={move_pointer(event)}
      on.pointerup={@pointers.lift(event)}
      on.pointercancel={@pointers.cancel(event)}
      on.wheel.prevent={turntable.follow(gestures.wheel(event, always_zooms: true))}
    ></canvas>
    <ViewButtons/>
  </section>
}

view ViewButtons() {
  <div class="view-buttons" role="group" aria-label="View">
    <button
      class="ghost icon"
      aria-label="Turn left"
      title="Turn left"
      on.click={turntable.turn_left()}
    >
      <Icon name={icons.rotate_cw}/>
    </button>
    <button
      class="ghost icon"
      aria-label="View from above"
      title="View from above"
      aria-pressed={turntable.is_overhead}
      on.click={turntable.toggle_overhead()}
    >
      <Icon name={icons.grid_3x3}/>
    </button>
    <button
      class="ghost icon"
      aria-label="Turn right"
      title="Turn right"
      on.click={turntable.turn_right()}
    >
      <Icon name={icons.rotate_ccw}/>
    </button>
  </div>
}
