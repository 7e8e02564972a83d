// What a person does to the page, for other tests to use.
import json
import test_tabs { BoundingBox, BrowserTab, TestColor, css, open_tab, wait }
import ./rules/grid { Column }
import ./rules/positions
import ./rules/record { Record, Setup }

pub fn canvas() -> Text { css("canvas") }

// The part of the canvas that the styles leave for the crystal.
pub fn showcase(tab: BrowserTab) -> BoundingBox {
  (whole, part) = (tab.bounding_box(canvas()), tab.bounding_box(css("#showcase")))
  BoundingBox { ..part, x: part.x - whole.x, y: part.y - whole.y }
}

// Opens the page as a visitor first finds it, but looks at the crystal from above.
pub fn open_against_page(browser: Str = "tab") -> BrowserTab {
  tab = open_tab("/", browser: browser)
  tab.set_frame_rate(10)
  tab.click("View from above")
  wait(2s)
  tab
}

pub fn open_for_two() -> BrowserTab {
  tab = open_against_page()
  start(tab, "Two people")
  tab
}

// With no number, it's on the plain seed.
pub fn start(tab: BrowserTab, players: Str, seed_number: Str = "") {
  tab.click("New game")
  tab.type("Players", players)
  tab.type("Seed number", seed_number)
  tab.click("Start")
}

// Hands the page a saved game, which is quicker than playing it.
pub fn load(tab: BrowserTab, setup: Setup, moves: [(Int, Int)]) {
  columns = moves.map(((x, y)) => Column { x, y })
  tab.store(:local, "game", json.encode(Record { setup, columns }))
  wait(2s)
  expect saved(tab).columns == columns
}

pub fn nearly_finished() -> BrowserTab {
  tab = open_against_page()
  load(tab, Setup { seating: :two_people }, positions.nearly_finished())
  tab
}

pub fn saved(tab: BrowserTab) -> Record {
  record.parse(tab.stored(:local, "game") else "") else panic("the game was saved")
}

pub fn cubes_left(tab: BrowserTab) -> List<Text> {
  tab.texts(css(".supplies :first-child")).map(text => text.replace(" cubes left", ""))
}

// Where a point of the large seed is drawn, from above. This doesn't use the page's own camera, so
// that a mistake there shows up. The view is 15 cubes across before it's zoomed.
fn pixel(tab: BrowserTab, x: F64, y: F64) -> (F64, F64) {
  box = showcase(tab)
  scale = 1.15 * min(box.width, box.height) / 15.0
  (box.x + box.width / 2.0 + x * scale, box.y + box.height / 2.0 + y * scale)
}

pub fn hover(tab: BrowserTab, x: Int, y: Int) {
  (across, down) = pixel(tab, F64(x), F64(y))
  tab.point_at(canvas(), across, down)
}

pub fn click(tab: BrowserTab, x: Int, y: Int) {
  hover(tab, x, y)
  tab.pointer_down()
  tab.pointer_up()
}

pub fn play(tab: BrowserTab, moves: [(Int, Int)]) {
  for (x, y) in moves {
    click(tab, x, y)
    wait(1500ms)
  }
}

pub fn tap(tab: BrowserTab, x: Int, y: Int) {
  (across, down) = pixel(tab, F64(x), F64(y))
  tab.finger_down(canvas(), across, down)
  tab.finger_up()
  wait(1500ms)
}

pub fn color_at(tab: BrowserTab, x: F64, y: F64) -> TestColor {
  (across, down) = pixel(tab, x, y)
  tab.color_at(canvas(), across, down)
}

// This looks a little way from the middle of the cube, which may have a mark on it.
pub fn sheen_at(tab: BrowserTab, x: Int, y: Int) -> Text {
  color = color_at(tab, F64(x) + 0.17, F64(y) - 0.31)
  if color.a < 255 { return "air" }
  if color.r > color.b + 90 { "gold" } else if color.b > color.r + 120 { "azure" } else { "silver" }
}

pub fn seed_name(tab: BrowserTab) -> Text { tab.texts(css(".seed-name")).join("") }

// What the open New game dialog has in its fields.
pub fn choices(tab: BrowserTab) -> List<Text> {
  ["Seed number", "Seed crystal", "The page’s strength", "Players"].map(field => tab.value(field))
}

pub fn caption(tab: BrowserTab) -> Text { tab.texts(css(".caption p")).join("") }
