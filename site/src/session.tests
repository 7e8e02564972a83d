import test_tabs { css, wait }
import ./hands { cubes_left, open_against_page }

with test_tabs

test "the page answers a move, and a click while it's thinking does nothing" {
  tab = open_against_page()
  expect tab.texts(css(".player h2")).map(name => name.lower_ascii()) == ["you", "the page"]
  hands.click(tab, 4, 0)
  expect tab.is_visible("The page is thinking…")
  hands.click(tab, 0, 4)
  expect cubes_left(tab) == ["23", "24"]
  wait(5s)
  expect tab.is_visible("Your move")
  expect cubes_left(tab) == ["23", "23"]
}

test "the page can go first" {
  tab = open_against_page()
  hands.start(tab, "The page goes first")
  wait(2s)
  expect cubes_left(tab) == ["23", "24"]
  expect tab.is_visible("Your move")
}

test "a move that the page was thinking about doesn't land in a new game" {
  tab = open_against_page()
  hands.click(tab, 4, 0)
  hands.start(tab, "I go first")
  wait(2s)
  expect cubes_left(tab) == ["24", "24"]
}

test "a new game that's canceled changes nothing" {
  tab = open_against_page()
  hands.play(tab, [(4, 0)])
  tab.click("New game")
  tab.type("Players", "Two people")
  expect tab.is_disabled("The page’s strength")
  tab.click("Cancel")
  expect cubes_left(tab) == ["23", "23"]
  tab.click("New game")
  expect tab.is_enabled("The page’s strength")
}
