// Someone at the page, for page tests to use. They play, turn the crystal, and keep track of where
// things should then be. What they see on the canvas is in sight.tests.
import json
import test_tabs { BoundingBox, BrowserTab, TestColor, css, open_blank_tab, open_tab, wait }
import ../rules/crystal { Funnel }
import ../rules/game { Game }
import ../rules/grid { Column, Spot }
import ../rules/record { Record, Setup }
import ../rules/seeds { SeedNumber }
import ./projection { Projection }

pub const desktop = (1280, 800)
pub const phone = (390, 800)

pub type Gesture =
  | drag(right: F64, down: F64)
  | swipe(right: F64, down: F64)
  // Two fingers start this far from the crystal's middle, either way, and end `factor` times as
  // far.
  | pinch(right: F64, down: F64, factor: F64)
  | scroll_in_a_notch
  | scroll_all_the_way_out
  | keys(left: Int, down: Int)
  | turn_left
  | look_from_above

pub type Viewer { pub readonly tab: BrowserTab, projection: Projection }

pub fn canvas() -> Text { css("canvas") }

// Stands for a column in the view from above, where its level makes no difference.
pub fn on_column(x: Int, y: Int) -> Spot { Spot { x, y, level: 0 } }

// The spot whose top face has the column's dot, if it has one.
pub fn deck(position: Game, column: Column) -> Spot {
  position.crystal.top(column)?.spot else position.crystal.next_spot(column)
}

// A visit on a desktop. If it's the first, they go first against the page, on the plain seed.
pub fn Viewer.new(address: Str = "/", browser: Str = "tab") -> Viewer {
  Viewer.at(open_tab(address, browser: browser))
}

// A first visit, on a touch screen of this size. They ask for less motion, since a glide's frames
// are slow to paint in a test.
pub fn Viewer.on_touch_screen(size: (Int, Int)) -> Viewer {
  tab = open_blank_tab()
  tab.add_touch_screen()
  tab.resize(size.0, size.1)
  tab.set_reduced_motion(true)
  tab.visit("/")
  person = Viewer.at(tab)
  wait(1s)
  person
}

// Two people who have made these moves, in a window of this size. They too ask for less motion.
pub fn Viewer.for_two(
  size: (Int, Int),
  moves: [(Int, Int)],
  funnel: Funnel = :large,
  seed_number: SeedNumber? = none,
) -> Viewer {
  var person = Viewer()
  person.tab.set_reduced_motion(true)
  person.tab.resize(size.0, size.1)
  person.load(Setup { funnel, seed_number, seating: :two_people }, moves)
  person
}

fn Viewer.at(tab: BrowserTab) -> Viewer {
  tab.set_frame_rate(5)
  Viewer { tab, projection: Projection { showcase: showcase(tab) } }
}

// The part of the canvas that the styles leave for the crystal.
fn showcase(tab: BrowserTab) -> BoundingBox {
  (whole, part) = (tab.bounding_box(canvas()), tab.bounding_box(css("#showcase")))
  BoundingBox { ..part, x: part.x - whole.x, y: part.y - whole.y }
}

// The same person, once they've pressed View from above and the picture has come to rest.
pub fn Viewer.from_above(take self) -> Viewer {
  @make(:look_from_above)
  wait(2s)
  self
}

// Hands the page a saved game, which is quicker than playing it. It's only here that the viewer
// allows for a new size of crystal or of window.
pub fn Viewer.load(edit self, setup: Setup, moves: [(Int, Int)]) {
  loaded = Record { setup, columns: moves.map(((x, y)) => Column { x, y }) }
  @tab.store(:local, "game", json.encode(loaded))
  wait(2s)
  expect @saved() == loaded
  @projection.showcase = showcase(@tab)
  @projection.fit(loaded)
}

// Goes through New game. With no number, it's on the plain seed.
pub fn Viewer.start(self, players: Str, seed_number: Str = "") {
  @tab.click("New game")
  @tab.type("Players", players)
  @tab.type("Seed number", seed_number)
  @tab.click("Start")
}

pub fn Viewer.saved(self) -> Record {
  record.parse(@tab.stored(:local, "game") else "") else panic("the game was saved")
}

pub fn Viewer.caption(self) -> Text { @tab.texts(css(".caption p")).join("") }

pub fn Viewer.report(self) -> List<Text> { @tab.texts(css(".report > *")) }

pub fn Viewer.seed_name(self) -> Text { @tab.texts(css(".seed-name")).join("") }

// What the open New game dialog has in its fields.
pub fn Viewer.choices(self) -> List<Text> {
  ["Seed number", "Seed crystal", "The page’s strength", "Players"].map(field => @tab.value(field))
}

pub fn Viewer.cubes_left(self) -> List<Text> {
  @tab.texts(css(".supplies :first-child")).map(text => text.replace(" cubes left", ""))
}

// A button starts a glide, which a drag or a pinch would cut short. So rest between those.
pub fn Viewer.make(edit self, gesture: Gesture) {
  match gesture {
    :drag(right, down) => {
      @tab.point_at(canvas(), 400.0, 400.0)
      @tab.pointer_down()
      @tab.point_at(canvas(), 400.0 + right, 400.0 + down)
      @tab.pointer_up()
      @projection.drag(right, down)
    }
    :swipe(right, down) => {
      @tab.finger_down(canvas(), 400.0, 400.0)
      @tab.finger_move(canvas(), 400.0 + right, 400.0 + down)
      @tab.finger_up()
      @projection.drag(right, down)
    }
    :pinch(right, down, factor) => @pinch(right, down, factor)
    :scroll_in_a_notch => {
      @tab.scroll_by(canvas(), 0.0, -100.0)
      @projection.zoom *= 1.35
    }
    :scroll_all_the_way_out => {
      for _ in 0..8 { @tab.scroll_by(canvas(), 0.0, 500.0) }
      @projection.zoom = 0.7
    }
    :keys(left, down) => {
      for _ in 0..left { @tab.press("a") }
      for _ in 0..down { @tab.press("s") }
      @projection.yaw += 12.0 * F64(left)
      @projection.tilt -= 12.0 * F64(down)
    }
    :turn_left => {
      @tab.click("Turn left")
      @projection.yaw += 90.0
    }
    :look_from_above => {
      @tab.click("View from above")
      @projection.look_from_above()
    }
  }
}

// The finger that's put down later is the first to move.
fn Viewer.pinch(edit self, right: F64, down: F64, factor: F64) {
  (x, y) = @projection.middle()
  fingers = [(1, 1.0), (2, -1.0)]
  for (finger, way) in fingers {
    @tab.finger_down(canvas(), x + way * right, y + way * down, finger: finger)
  }

  for (finger, way) in reverse fingers {
    @tab.finger_move(canvas(), x + way * right * factor, y + way * down * factor, finger: finger)
  }

  for (finger, _) in fingers { @tab.finger_up(finger: finger) }
  @projection.zoom *= factor
}

// Takes the mouse off the canvas, and lets the picture come to rest.
pub fn Viewer.rest(self) {
  @tab.hover("New game")
  wait(2s)
}

// Where a point should be that's this many cube widths from the center of a cube.
pub fn Viewer.point_in(self, cube: Spot, east: F64, south: F64, up: F64) -> (F64, F64) {
  @projection.point_in(cube, east, south, up)
}

// Where the middle of a cube's top face should be.
pub fn Viewer.top_of(self, spot: Spot) -> (F64, F64) { @point_in(spot, 0.0, 0.0, 0.5) }

pub fn Viewer.cube_width(self) -> F64 { @projection.cube_width() }

pub fn Viewer.color_at(self, point: (F64, F64)) -> TestColor {
  @tab.color_at(canvas(), point.0, point.1)
}

pub fn Viewer.hover(self, spot: Spot) {
  (x, y) = @top_of(spot)
  @tab.point_at(canvas(), x, y)
}

pub fn Viewer.click(self, spot: Spot) { @click_at(@top_of(spot)) }

pub fn Viewer.click_at(self, point: (F64, F64)) {
  @tab.point_at(canvas(), point.0, point.1)
  @tab.pointer_down()
  @tab.pointer_up()
}

pub fn Viewer.tap(self, spot: Spot) { @tap_at(@top_of(spot)) }

pub fn Viewer.tap_at(self, point: (F64, F64)) {
  @tab.finger_down(canvas(), point.0, point.1)
  @tab.finger_up()
  wait(1s)
}

// Clicks these columns from above, and leaves the page time to answer each.
pub fn Viewer.play(self, moves: [(Int, Int)]) {
  for (x, y) in moves {
    @click(on_column(x, y))
    wait(1500ms)
  }
}
