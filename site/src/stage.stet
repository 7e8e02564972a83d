// The canvas.
import browser
import ./picture/camera { Camera }
import ./picture/mesh
import ./picture/scene { Scene }
import ./rules/crystal { Crystal }

live faces = mesh.surface(Crystal(:large))
live bounds = mesh.bounds(Crystal(:large), :large)

fn scene_for(canvas: HTMLCanvasElement) -> Scene {
  Scene {
    width: F64(canvas.client_width),
    height: F64(canvas.client_height),
    pixel_ratio: window.device_pixel_ratio,
    camera: Camera {},
    bounds: @bounds,
    faces: @faces,
  }
}

fn animate(canvas: HTMLCanvasElement) {
  pen = canvas.get_context("2d") else return
  var painted: Scene? = none
  loop {
    _ = await Window.next_frame()
    current = scene_for(canvas)
    if painted != current { current.paint(pen) }
    painted = current
  }
}

pub view Stage() {
  <section class="stage">
    <canvas role="img" aria-label="The crystal" on.mount={await animate(element)}></canvas>
  </section>
}
