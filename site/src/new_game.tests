import test_tabs { BrowserTab, css, wait }
import ./hands

with test_tabs

// Opens the dialog, reads it and cancels.
fn warnings(tab: BrowserTab) -> List<Text> {
  tab.click("New game")
  shown = tab.texts(css("dialog p"))
  tab.click("Cancel")
  wait(1s)
  shown
}

test "there's no warning until there's a move to lose" {
  tab = hands.open_for_two()
  expect warnings(tab) == []
  hands.play(tab, [(4, 0)])
  expect warnings(tab) == ["This melts the crystal that you’re growing now."]
}

test "a finished crystal has its own warning, and Cancel keeps it and its result" {
  tab = hands.nearly_finished()
  hands.play(tab, [(0, 1)])
  expect warnings(tab) == ["This melts the crystal that you’re growing now."]
  hands.play(tab, [(-4, -2)])
  finished = hands.saved(tab)
  expect finished.columns.size == 48
  expect warnings(tab) == ["This melts your finished crystal."]
  expect hands.saved(tab) == finished
  expect tab.texts(css(".report > *")) == ["Azure wins", "A staircase of 6 steps beats one of 5."]
}
