import json
import test_tabs { BrowserTab, css, wait }
import ./hands { cubes_left, open_against_page, sheen_at }
import ./rules/game
import ./rules/grid { Column }
import ./rules/opponent { Strength }
import ./rules/positions { sample_game }
import ./rules/record { Record, Setup }
import ./rules/seeds { Seed }

with test_tabs

test "the page answers a move, and a click while it's thinking does nothing" {
  tab = open_against_page()
  expect tab.texts(css(".player h2")).map(name => name.lower_ascii()) == ["you", "the page"]
  hands.click(tab, 4, 0)
  expect tab.is_visible("The page is thinking…")
  hands.click(tab, 0, 4)
  expect cubes_left(tab) == ["23", "24"]
  wait(5s)
  expect tab.is_visible("Your move")
  expect cubes_left(tab) == ["23", "23"]
}

test "the page can go first" {
  tab = open_against_page()
  hands.start(tab, "The page goes first")
  wait(2s)
  expect cubes_left(tab) == ["23", "24"]
  expect tab.is_visible("Your move")
}

test "a move that the page was thinking about doesn't land in a new game" {
  tab = open_against_page()
  hands.click(tab, 4, 0)
  hands.start(tab, "I go first")
  wait(2s)
  expect cubes_left(tab) == ["24", "24"]
}

test "a new game that's canceled changes nothing" {
  tab = open_against_page()
  hands.play(tab, [(4, 0)])
  tab.click("New game")
  tab.type("Players", "Two people")
  expect tab.is_disabled("The page’s strength")
  tab.click("Cancel")
  expect cubes_left(tab) == ["23", "23"]
  tab.click("New game")
  expect tab.is_enabled("The page’s strength")
}

test "undo takes back a person's move, whether or not the page has answered it" {
  tab = open_against_page()
  expect tab.is_disabled("Undo")
  hands.play(tab, [(1, 0), (-1, 0)])
  tab.click("Undo")
  expect cubes_left(tab) == ["23", "23"]
  hands.click(tab, 0, 1)
  expect cubes_left(tab) == ["22", "23"]
  tab.click("Undo")
  wait(2s)
  expect cubes_left(tab) == ["23", "23"]
  expect (sheen_at(tab, 1, 0), sheen_at(tab, 0, 1)) == ("gold", "silver")
}

test "undo leaves the page's opening move, and between two people takes back one cube" {
  tab = open_against_page()
  hands.start(tab, "The page goes first")
  wait(2s)
  expect tab.is_disabled("Undo")
  hands.start(tab, "Two people")
  hands.play(tab, [(1, 0), (-1, 0)])
  tab.click("Undo")
  expect cubes_left(tab) == ["23", "24"]
}

test "a reload keeps the game, and the page still makes the move that it owed" {
  tab = open_against_page()
  hands.click(tab, 4, 0)
  tab.reload()
  wait(2s)
  expect cubes_left(tab) == ["23", "23"]
}

test "when two tabs both answer a move, only one answer is played" {
  (first, second) = (open_against_page(), open_against_page())
  hands.play(first, [(1, 0)])
  hands.play(second, [(-1, 0)])
  expect cubes_left(first) == ["22", "22"]
  expect cubes_left(second) == ["22", "22"]
}

test "a saved game that's damaged or illegal gives way to a fresh one" {
  tab = open_against_page()
  tab.store(
    :local,
    "game",
    each("nonsense", `{"columns":[{"x":9,"y":0}]}`, `{"columns":[{"x":0,"y":0}]}`),
  )
  hands.play(tab, [(4, 0)])
  expect cubes_left(tab) == ["23", "23"]
}

test "the game goes on when nothing can be saved" {
  tab = open_against_page()
  tab.set_storage_full(each(true, false))
  hands.play(tab, [(1, 0)])
  tab.set_storage_full(true)
  hands.play(tab, [(-1, 0)])
  expect cubes_left(tab) == ["22", "22"]
  tab.click("Undo")
  expect cubes_left(tab) == ["23", "23"]
  hands.start(tab, "Two people")
  expect cubes_left(tab) == ["24", "24"] and tab.is_visible("Gold to move")
}

test "turning the view changes neither the legal moves nor the page's answers" {
  set_time_limit(180s)
  (still, turned) = (open_against_page(browser: "still"), open_against_page(browser: "turned"))
  turned.click("Turn left")
  wait(2s)

  // A quarter turn shows (x, y) where (-y, x) was. The nook at (2, 2) has to be refused in both.
  for (x, y) in [(4, 1), (2, 2), (-3, 1), (0, -2), (1, 0)] {
    hands.click(still, x, y)
    hands.click(turned, -y, x)
    turned.click("Turn right")
    wait(1s)
    turned.click("Turn left")
    wait(2s)
  }

  expect cubes_left(still) == ["20", "20"]
  expect turned.stored(:local, "game") == still.stored(:local, "game")
}

test "a new game has the strength and the seed that were chosen" {
  tab = open_against_page()
  tab.click("New game")
  tab.type("The page’s strength", "Gentle")
  tab.type("Seed crystal", "3 terraces")
  tab.type("Seed number", "")
  tab.click("Start")
  wait(2s)
  hands.play(tab, [(2, 0), (2, 1), (1, 0), (2, -1), (0, 1), (0, -1)])
  stored = record.parse(tab.stored(:local, "game") else "") else panic("the game was saved")
  expect (stored.setup.strength, stored.setup.funnel, stored.columns.size) == (:gentle, :small, 12)
  var differs_from_keen = false
  for i in 1..12 by 2 {
    position = game.replay(Seed { funnel: :small }, stored.columns[..i])
    expect opponent.choose(position, :gentle, stored.setup.luck) == stored.columns[i]
    if opponent.choose(position, :keen, stored.setup.luck) != stored.columns[i] {
      differs_from_keen = true
    }
  }

  expect differs_from_keen
}

test "a tab that hasn't heard of a new game doesn't add its stale answer to it" {
  tab = open_against_page()
  hands.click(tab, 4, 0)
  tab.store(:local, "game", `{"columns":[]}`, is_heard: false)
  wait(2s)
  expect cubes_left(tab) == ["24", "24"]
}

test "a hint is the ruthless opponent's move, even in a gentle game" {
  set_time_limit(120s)
  tab = open_against_page()
  choices = Setup { strength: :gentle, luck: 7 }
  hands.load(tab, choices, [(4, 2), (-4, 0), (3, 1), (-3, 0), (2, 0), (-2, 0)])
  position = hands.saved(tab).position()
  tab.click("Hint")
  wait(1s)
  tab.click("Place it")
  hinted = hands.saved(tab).columns[6]
  agreeing =
    Strength.all.filter(strength => opponent.choose(position, strength, choices.luck) == hinted)
  expect agreeing == [:ruthless]
}

// Another tab saves a game while this one is frozen.
fn save_unheard(tab: BrowserTab, moves: [(Int, Int)]) -> Record {
  columns = moves.map(((x, y)) => Column { x, y })
  newer = Record { setup: Setup { seating: :two_people }, columns }
  tab.store(:local, "game", json.encode(newer), is_heard: false)
  newer
}

test "undo in a tab that's behind doesn't erase the moves that were made in another" {
  tab = open_against_page()
  hands.load(tab, Setup { seating: :two_people }, [(4, 0)])
  newer = save_unheard(tab, [(4, 0), (4, 1), (4, 2), (4, 3)])
  tab.click("Undo")
  expect hands.saved(tab) == newer
}

type Change = move | undo | new_game

test "whatever is asked of a tab that's behind, it keeps the newer game and shows it" {
  set_time_limit(120s)
  tab = open_against_page()
  hands.load(tab, Setup { seating: :two_people }, [(4, 0), (4, 1)])
  newer = save_unheard(tab, [(0, 4), (1, 4), (2, 4)][..each(2, 3)])
  match each(Change.all) {
    :move => hands.click(tab, -4, 0)
    :undo => tab.click("Undo")
    :new_game => hands.start(tab, "I go first")
  }

  wait(2s)
  expect hands.saved(tab) == newer
  expect (sheen_at(tab, 4, 0), sheen_at(tab, 0, 4)) == ("silver", "gold")
}

test "a reload and Undo keep the seed" {
  set_time_limit(120s)
  tab = open_against_page()
  hands.start(tab, "Two people", seed_number: "217")
  wait(2s)
  hands.play(tab, [(1, 0), (2, 1), (0, 2), (0, -2)])
  expect hands.caption(tab) == "Nothing grows on a flaw."
  expect tab.texts(css(".supplies span")) == ["22 cubes left", "3 caps", "23 cubes left", "3 caps"]
  tab.reload()
  for _ in 0..3 { tab.click("Undo") }
  expect tab.is_disabled("Undo") and hands.seed_name(tab) == "Seed 217"
  expect hands.saved(tab).position() == game.Game(Seed { funnel: :large, number: 217 })
}

// Opens the page where these moves were saved, on the seed that these members of JSON give.
fn open_saved(seed: Str, moves: [(Int, Int)]) -> BrowserTab {
  columns = json.encode(moves.map(((x, y)) => Column { x, y }))
  tab = test_tabs.open_tab("/")
  text = `{"setup":{SEED,"seating":"two_people","strength":"keen","luck":7},"columns":MOVES}`
  tab.store(:local, "game", text.replace("SEED", seed).replace("MOVES", columns))
  tab.reload()
  tab
}

test "a game that was saved before seeds had numbers opens as plain" {
  tab = open_saved(`"seed":"large"`, sample_game)
  expect hands.seed_name(tab) == "Plain seed"
  expect tab.texts(css(".gold .score")) == ["3 steps"] and cubes_left(tab) == ["21", "21"]
}

test "a saved game is dropped if it has a move on a flaw, or a bad number" {
  (number, first_move, name, cubes) = each(
    (217, (1, 0), "Seed 217", "23"),
    (217, (0, -2), "Plain seed", "24"),
    (10_000, (1, 0), "Plain seed", "24"),
  )
  tab = open_saved(`"seed":"large","seed_number":` + "{number}", [first_move])
  expect hands.seed_name(tab) == name and cubes_left(tab) == [cubes, "24"]
}
