import test_tabs { BrowserTab, TestColor, css, open_tab, wait }
import ./hands
import ./rules/record { Setup }

with test_tabs

test "the seed is drawn in the middle of the canvas" {
  tab = open_tab("/")
  wait(100ms)
  box = tab.bounding_box(css("canvas"))
  expect tab.color_at(css("canvas"), box.width / 2.0, box.height / 2.0).a == 255
  expect tab.color_at(css("canvas"), 5.0, 5.0).a == 0
}

// A few pixels, once the picture has come to rest.
fn glance(tab: BrowserTab) -> List<TestColor> {
  wait(2s)
  [150.0, 300.0, 450.0, 600.0].map(at => tab.color_at(css("canvas"), at + 40.0, at))
}

test "a drag turns the crystal, and one that's interrupted lets go of it" {
  tab = open_tab("/")
  before = glance(tab)
  expect tab.has_text(css(".caption"), "Choose a dot")
  tab.finger_down(css("canvas"), 400.0, 400.0)
  tab.finger_move(css("canvas"), 480.0, 380.0)
  tab.cancel_touch()
  turned = glance(tab)
  expect turned != before
  tab.point_at(css("canvas"), 20.0, 20.0)
  expect glance(tab) == turned

  // A finger that was still thought to be down would make this a pinch.
  tab.tap(css("canvas"))
  expect not tab.has_text(css(".caption"), "Choose a dot")
}

test "the view from above can be switched on and off" {
  tab = open_tab("/")
  tab.set_frame_rate(10)
  before = glance(tab)
  tab.click("View from above")
  expect glance(tab) != before
  tab.click("View from above")
  expect glance(tab) == before
}

test "from above, a small seed's fifth terrace doesn't run off the canvas" {
  tab = hands.open_against_page()
  hands.load(tab, Setup { funnel: :small, seating: :two_people }, [(0, 4), (0, 4), (0, 5)])
  box = tab.bounding_box(css("canvas"))
  expect tab.color_at(css("canvas"), box.width / 2.0, box.height - 2.0).a == 0
}
