// Someone who turns the crystal, and keeps track of where things should then be on the canvas.
// This doesn't use the page's own camera, so that a mistake there shows up.
import test_tabs { BoundingBox, BrowserTab, TestColor, open_blank_tab, open_tab, wait }
import ../hands { canvas }
import ../picture/camera { Bounds }
import ../picture/mesh
import ../rules/crystal { Funnel }
import ../rules/game { Game }
import ../rules/grid { Column, Spot }
import ../rules/record { Setup }
import ../rules/seeds { SeedNumber }

pub const desktop = (1280, 800)
pub const phone = (390, 800)

pub type Gesture =
  | drag(right: F64, down: F64)
  | swipe(right: F64, down: F64)
  // Two fingers start this far from the crystal's middle, either way, and end `factor` times as
  // far.
  | pinch(right: F64, down: F64, factor: F64)
  | scroll_in_a_notch
  | scroll_all_the_way_out
  | keys(left: Int, down: Int)
  | turn_left
  | look_from_above

pub type Viewer {
  pub readonly tab: BrowserTab,
  showcase: BoundingBox,
  yaw: F64 = 36.0,
  tilt: F64 = 56.0,
  zoom: F64 = 1.0,
  bounds: Bounds = Bounds { level: 4.5, radius: 7.5 },
}

pub fn Viewer.new() -> Viewer {
  tab = open_tab("/")
  tab.set_frame_rate(5)
  Viewer { tab, showcase: hands.showcase(tab) }
}

// A first visit, on a touch screen of this size.
pub fn Viewer.on_touch_screen(size: (Int, Int)) -> Viewer {
  tab = open_blank_tab()
  tab.add_touch_screen()
  tab.resize(size.0, size.1)
  tab.set_reduced_motion(true)
  tab.visit("/")
  tab.set_frame_rate(5)
  wait(1s)
  Viewer { tab, showcase: hands.showcase(tab) }
}

// Two people who have made these moves, and see the opening view in a window of this size. They ask
// for less motion, since a glide's frames are slow to paint in a test.
pub fn Viewer.for_two(
  size: (Int, Int),
  moves: [(Int, Int)],
  funnel: Funnel = :large,
  seed_number: SeedNumber? = none,
) -> Viewer {
  tab = Viewer().tab
  tab.set_reduced_motion(true)
  tab.resize(size.0, size.1)
  hands.load(tab, Setup { funnel, seed_number, seating: :two_people }, moves)

  // The view pulls back from a tall crystal.
  bounds = mesh.bounds(hands.saved(tab).position().crystal, funnel)
  Viewer { tab, showcase: hands.showcase(tab), bounds }
}

// The same person, once they've pressed View from above and the picture has come to rest.
pub fn Viewer.from_above(take self) -> Viewer {
  @make(:look_from_above)
  wait(2s)
  self
}

// A button starts a glide, which a drag or a pinch would cut short. So rest between those.
pub fn Viewer.make(edit self, gesture: Gesture) {
  match gesture {
    :drag(right, down) => {
      @tab.point_at(canvas(), 400.0, 400.0)
      @tab.pointer_down()
      @tab.point_at(canvas(), 400.0 + right, 400.0 + down)
      @tab.pointer_up()
      @follow(right, down)
    }
    :swipe(right, down) => {
      @tab.finger_down(canvas(), 400.0, 400.0)
      @tab.finger_move(canvas(), 400.0 + right, 400.0 + down)
      @tab.finger_up()
      @follow(right, down)
    }
    :pinch(right, down, factor) => @pinch(right, down, factor)
    :scroll_in_a_notch => {
      @tab.scroll_by(canvas(), 0.0, -100.0)
      @zoom *= 1.35
    }
    :scroll_all_the_way_out => {
      for _ in 0..8 { @tab.scroll_by(canvas(), 0.0, 500.0) }
      @zoom = 0.7
    }
    :keys(left, down) => {
      for _ in 0..left { @tab.press("a") }
      for _ in 0..down { @tab.press("s") }
      (@yaw, @tilt) = (@yaw + 12.0 * F64(left), @tilt - 12.0 * F64(down))
    }
    :turn_left => {
      @tab.click("Turn left")
      @yaw += 90.0
    }
    :look_from_above => {
      @tab.click("View from above")
      (@yaw, @tilt, @zoom) = ((@yaw / 90.0).round() * 90.0, 90.0, 1.15)
    }
  }
}

// The finger that's put down later is the first to move.
fn Viewer.pinch(edit self, right: F64, down: F64, factor: F64) {
  (x, y) = @middle()
  fingers = [(1, 1.0), (2, -1.0)]
  for (finger, way) in fingers {
    @tab.finger_down(canvas(), x + way * right, y + way * down, finger: finger)
  }

  for (finger, way) in reverse fingers {
    @tab.finger_move(canvas(), x + way * right * factor, y + way * down * factor, finger: finger)
  }

  for (finger, _) in fingers { @tab.finger_up(finger: finger) }
  @zoom *= factor
}

fn Viewer.follow(edit self, right: F64, down: F64) {
  @yaw -= 0.4 * right
  if @tilt < 90.0 or down < -20.0 { @tilt += 0.4 * down }
}

// Takes the mouse off the canvas, and lets the picture come to rest.
pub fn Viewer.rest(self) {
  @tab.hover("New game")
  wait(2s)
}

fn Viewer.middle(self) -> (F64, F64) {
  (@showcase.x + @showcase.width / 2.0, @showcase.y + @showcase.height / 2.0)
}

// Where a point should be that's this many cube widths from the center of a cube.
pub fn Viewer.point_in(self, cube: Spot, east: F64, south: F64, up: F64) -> (F64, F64) {
  (x, y, height) = (F64(cube.x) + east, F64(cube.y) + south, F64(cube.level) + up - @bounds.level)
  (yaw, tilt) = (@yaw.to_radians(), @tilt.to_radians())
  (right, near) = (x * yaw.cos() - y * yaw.sin(), x * yaw.sin() + y * yaw.cos())
  down = near * tilt.sin() - height * tilt.cos()
  (@middle().0 + right * @cube_width(), @middle().1 + down * @cube_width())
}

// Where the middle of a cube's top face should be.
pub fn Viewer.top_of(self, spot: Spot) -> (F64, F64) { @point_in(spot, 0.0, 0.0, 0.5) }

pub fn Viewer.click(self, spot: Spot) { @click_at(@top_of(spot)) }

pub fn Viewer.click_at(self, point: (F64, F64)) {
  @tab.point_at(canvas(), point.0, point.1)
  @tab.pointer_down()
  @tab.pointer_up()
}

pub fn Viewer.tap(self, spot: Spot) { @tap_at(@top_of(spot)) }

pub fn Viewer.tap_at(self, point: (F64, F64)) {
  @tab.finger_down(canvas(), point.0, point.1)
  @tab.finger_up()
  wait(1s)
}

// From above, the view also pulls back from the fifth terrace's corners as they swing out.
pub fn Viewer.cube_width(self) -> F64 {
  yaw = @yaw.to_radians()
  is_askew = @tilt == 90.0 and @yaw.floor_mod(90.0) != 0.0
  corners = if is_askew { 2.5 + 5.0 * (yaw.cos().abs() + yaw.sin().abs()) } else { 0.0 }
  @zoom * min(@showcase.width, @showcase.height) / (2.0 * max(@bounds.radius, corners))
}

pub fn Viewer.color_at(self, point: (F64, F64)) -> TestColor {
  @tab.color_at(canvas(), point.0, point.1)
}

// The spot whose top face has the column's dot, if it has one.
pub fn deck(position: Game, column: Column) -> Spot {
  position.crystal.top(column)?.spot else position.crystal.next_spot(column)
}
