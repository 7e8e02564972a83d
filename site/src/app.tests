import test_tabs { open_tab, role }

with test_tabs

test "the rules open and close, and the game's keys rest while they're open" {
  tab = open_tab("/")
  tab.click("How to play")
  expect tab.has_text(role(:dialog), "until each of you has placed 24")
  tab.press("right")
  tab.click("Got it")
  expect not tab.is_visible(role(:dialog)) and not tab.is_visible("Place it")
  tab.press("right")
  expect tab.is_visible("Place it")
}
