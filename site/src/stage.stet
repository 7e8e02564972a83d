// The canvas, the loop that paints it, and its caption.
import browser
import page { Rect }
import ./aim
import ./buttons { ViewButtons }
import ./lamp
import ./picture/highlight
import ./picture/pieces
import ./picture/scene { Scene }
import ./pointer { PlaceButton }
import ./rules/stairs
import ./session
import ./turntable
import ./words

// A hidden tab gets no frames, and shouldn't leap ahead when it's shown again.
const longest_frame_ms = 250.0

live caption = match aim.column {
  some(column) => words.preview(session.current, column)
  none if session.outcome is not none => "The crystal is finished. Drag to turn it in the light."
  none if session.awaits_page => "Drag to turn the crystal."
  none => "Choose a dot to grow a cube. Drag to turn the crystal."
}

// All that goes on the canvas. Scene.paint claims that it paints each piece and each highlight.
fn current_scene() -> Scene {
  // The highlighted staircase is a longest one, counted in whole cubes.
  claim every staircase in result.lighting.highlights {
    stairs.is_longest(staircase.steps, session.current.crystal, staircase.sheen)
  }

  // What's shown comes from the game alone. The view only leaves out the pieces that face away.
  claim result.lighting.highlights == highlight.of(session.current)
  claim result.pieces
    == pieces.back_to_front(pieces.of(session.current, session.awaits_person), result.lens)
  claim result.shows_levels == turntable.is_overhead

  Scene {
    width: turntable.width,
    height: turntable.height,
    pixel_ratio: window.device_pixel_ratio,
    lens: turntable.lens,
    lighting: lamp.lighting,
    pieces: aim.visible_pieces,
    cursor: aim.cursor,
    chosen_cube: aim.chosen_cube,
    shows_levels: turntable.is_overhead,
  }
}

// Where an element is on the stage, which the canvas fills.
fn place_of(element: HTMLElement) -> Rect {
  (x, y) = (F64(element.offset_left), F64(element.offset_top))
  Rect { x, y, width: F64(element.offset_width), height: F64(element.offset_height) }
}

fn animate(canvas: HTMLCanvasElement) {
  pen = canvas.get_context("2d") else return
  showcase = document.element("div#showcase")
  var painted: Scene? = none
  var last_frame = await Window.next_frame()
  loop {
    turntable.resize(canvas.client_width, canvas.client_height, place_of(showcase))
    current = current_scene()
    if painted != current { current.paint(pen) }
    painted = current

    now = await Window.next_frame()
    seconds = min(now - last_frame, longest_frame_ms) / 1000.0
    turntable.advance(seconds)
    lamp.advance(seconds)
    last_frame = now
  }
}

pub view Stage() {
  <section class="stage" class.rainbow={lamp.is_rainbow}>
    <div id="showcase"></div>
    <div role="presentation" on.click={pointer.click(event)}>
      <canvas
        class.aiming={aim.cursor is :glassy_cube(_)}
        id="crystal"
        tabindex="0"
        role="application"
        aria-label="The crystal. Aim with the arrow keys, and press Enter to place a cube."
        on.keydown.enter={if not event.repeat { aim.place() }}
        on.keydown.escape={aim.clear()}
        on.mount={await animate(element)}
        on.pointerdown={pointer.press(event)}
        on.pointermove={pointer.move(event)}
        on.pointerup={pointer.lift(event)}
        on.pointerleave={pointer.leave()}
        on.pointercancel={pointer.cancel(event)}
        on.wheel.prevent={pointer.scroll(event)}
      ></canvas>
    </div>
    <ViewButtons/>
    <div class="caption">
      <p aria-live="polite">{@caption}</p>
      if aim.chosen_cube is some(cube) { <PlaceButton key={cube}/> }
    </div>
  </section>
}
