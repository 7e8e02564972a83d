import json
import test_tabs { css, wait }
import ./rules/game
import ./rules/grid { Column }
import ./rules/opponent { Strength }
import ./rules/positions { sample_game }
import ./rules/record { Record, Setup }
import ./rules/seeds { Seed }
import ./testing/sight { sheen_at }
import ./testing/viewer { Viewer, on_column }

with test_tabs

test "the page answers a move, and a click while it's thinking does nothing" {
  person = Viewer().from_above()
  expect person.tab.texts(css(".player h2")).map(name => name.lower_ascii()) == ["you", "the page"]
  person.click(on_column(4, 0))
  expect person.tab.is_visible("The page is thinking…")
  person.click(on_column(0, 4))
  expect person.cubes_left() == ["23", "24"]
  wait(5s)
  expect person.tab.is_visible("Your move")
  expect person.cubes_left() == ["23", "23"]
}

test "the page can go first" {
  person = Viewer().from_above()
  person.start("The page goes first")
  wait(2s)
  expect person.cubes_left() == ["23", "24"]
  expect person.tab.is_visible("Your move")
}

test "a move that the page was thinking about doesn't land in a new game" {
  person = Viewer().from_above()
  person.click(on_column(4, 0))
  person.start("I go first")
  wait(2s)
  expect person.cubes_left() == ["24", "24"]
}

test "a new game that's canceled changes nothing" {
  person = Viewer().from_above()
  person.play([(4, 0)])
  person.tab.click("New game")
  person.tab.type("Players", "Two people")
  expect person.tab.is_disabled("The page’s strength")
  person.tab.click("Cancel")
  expect person.cubes_left() == ["23", "23"]
  person.tab.click("New game")
  expect person.tab.is_enabled("The page’s strength")
}

test "undo takes back a person's move, whether or not the page has answered it" {
  person = Viewer().from_above()
  expect person.tab.is_disabled("Undo")
  person.play([(1, 0), (-1, 0)])
  person.tab.click("Undo")
  expect person.cubes_left() == ["23", "23"]
  person.click(on_column(0, 1))
  expect person.cubes_left() == ["22", "23"]
  person.tab.click("Undo")
  wait(2s)
  expect person.cubes_left() == ["23", "23"]
  expect (sheen_at(person, 1, 0), sheen_at(person, 0, 1)) == ("gold", "silver")
}

test "undo leaves the page's opening move, and between two people takes back one cube" {
  person = Viewer().from_above()
  person.start("The page goes first")
  wait(2s)
  expect person.tab.is_disabled("Undo")
  person.start("Two people")
  person.play([(1, 0), (-1, 0)])
  person.tab.click("Undo")
  expect person.cubes_left() == ["23", "24"]
}

test "a reload keeps the game, and the page still makes the move that it owed" {
  person = Viewer().from_above()
  person.click(on_column(4, 0))
  person.tab.reload()
  wait(2s)
  expect person.cubes_left() == ["23", "23"]
}

test "when two tabs both answer a move, only one answer is played" {
  (first, second) = (Viewer().from_above(), Viewer().from_above())
  first.play([(1, 0)])
  second.play([(-1, 0)])
  expect first.cubes_left() == ["22", "22"]
  expect second.cubes_left() == ["22", "22"]
}

test "a saved game that's damaged or illegal gives way to a fresh one" {
  person = Viewer().from_above()
  person.tab.store(
    :local,
    "game",
    each("nonsense", `{"columns":[{"x":9,"y":0}]}`, `{"columns":[{"x":0,"y":0}]}`),
  )
  person.play([(4, 0)])
  expect person.cubes_left() == ["23", "23"]
}

test "the game goes on when nothing can be saved" {
  person = Viewer().from_above()
  person.tab.set_storage_full(each(true, false))
  person.play([(1, 0)])
  person.tab.set_storage_full(true)
  person.play([(-1, 0)])
  expect person.cubes_left() == ["22", "22"]
  person.tab.click("Undo")
  expect person.cubes_left() == ["23", "23"]
  person.start("Two people")
  expect person.cubes_left() == ["24", "24"] and person.tab.is_visible("Gold to move")
}

test "turning the view changes neither the legal moves nor the page's answers" {
  set_time_limit(180s)
  (still, turned) = (Viewer(browser: "still").from_above(), Viewer(browser: "turned").from_above())
  turned.tab.click("Turn left")
  wait(2s)

  // A quarter turn shows (x, y) where (-y, x) was. The nook at (2, 2) has to be refused in both.
  for (x, y) in [(4, 1), (2, 2), (-3, 1), (0, -2), (1, 0)] {
    still.click(on_column(x, y))
    turned.click(on_column(-y, x))
    turned.tab.click("Turn right")
    wait(1s)
    turned.tab.click("Turn left")
    wait(2s)
  }

  expect still.cubes_left() == ["20", "20"]
  expect turned.tab.stored(:local, "game") == still.tab.stored(:local, "game")
}

test "a new game has the strength and the seed that were chosen" {
  person = Viewer().from_above()
  person.tab.click("New game")
  person.tab.type("The page’s strength", "Gentle")
  person.tab.type("Seed crystal", "3 terraces")
  person.tab.type("Seed number", "")
  person.tab.click("Start")
  wait(2s)

  // These are near enough to the center to be hit at either seed's scale.
  person.play([(2, 0), (2, 1), (1, 0), (2, -1), (0, 1), (0, -1)])
  stored = person.saved()
  expect (stored.setup.strength, stored.setup.funnel, stored.columns.size) == (:gentle, :small, 12)
  var differs_from_keen = false
  for i in 1..12 by 2 {
    position = game.replay(Seed { funnel: :small }, stored.columns[..i])
    expect opponent.choose(position, :gentle, stored.setup.luck) == stored.columns[i]
    if opponent.choose(position, :keen, stored.setup.luck) != stored.columns[i] {
      differs_from_keen = true
    }
  }

  expect differs_from_keen
}

test "a tab that hasn't heard of a new game doesn't add its stale answer to it" {
  person = Viewer().from_above()
  person.click(on_column(4, 0))
  person.tab.store(:local, "game", `{"columns":[]}`, is_heard: false)
  wait(2s)
  expect person.cubes_left() == ["24", "24"]
}

test "a hint is the ruthless opponent's move, even in a gentle game" {
  set_time_limit(120s)
  var person = Viewer().from_above()
  choices = Setup { strength: :gentle, luck: 7 }
  person.load(choices, [(4, 2), (-4, 0), (3, 1), (-3, 0), (2, 0), (-2, 0)])
  position = person.saved().position()
  person.tab.click("Hint")
  wait(1s)
  person.tab.click("Place it")
  hinted = person.saved().columns[6]
  agreeing =
    Strength.all.filter(strength => opponent.choose(position, strength, choices.luck) == hinted)
  expect agreeing == [:ruthless]
}

// Another tab saves a game while this one is frozen.
fn save_unheard(person: Viewer, moves: [(Int, Int)]) -> Record {
  columns = moves.map(((x, y)) => Column { x, y })
  newer = Record { setup: Setup { seating: :two_people }, columns }
  person.tab.store(:local, "game", json.encode(newer), is_heard: false)
  newer
}

test "undo in a tab that's behind doesn't erase the moves that were made in another" {
  var person = Viewer().from_above()
  person.load(Setup { seating: :two_people }, [(4, 0)])
  newer = save_unheard(person, [(4, 0), (4, 1), (4, 2), (4, 3)])
  person.tab.click("Undo")
  expect person.saved() == newer
}

type Change = move | undo | new_game

test "whatever is asked of a tab that's behind, it keeps the newer game and shows it" {
  set_time_limit(120s)
  var person = Viewer().from_above()
  person.load(Setup { seating: :two_people }, [(4, 0), (4, 1)])
  newer = save_unheard(person, [(0, 4), (1, 4), (2, 4)][..each(2, 3)])
  match each(Change.all) {
    :move => person.click(on_column(-4, 0))
    :undo => person.tab.click("Undo")
    :new_game => person.start("I go first")
  }

  wait(2s)
  expect person.saved() == newer
  expect (sheen_at(person, 4, 0), sheen_at(person, 0, 4)) == ("silver", "gold")
}

test "a reload and Undo keep the seed" {
  set_time_limit(120s)
  person = Viewer().from_above()
  person.start("Two people", seed_number: "217")
  wait(2s)
  person.play([(1, 0), (2, 1), (0, 2), (0, -2)])
  expect person.caption() == "Nothing grows on a flaw."
  expect person.tab.texts(css(".supplies span"))
    == ["22 cubes left", "3 caps", "23 cubes left", "3 caps"]
  person.tab.reload()
  for _ in 0..3 { person.tab.click("Undo") }
  expect person.tab.is_disabled("Undo") and person.seed_name() == "Seed 217"
  expect person.saved().position() == game.Game(Seed { funnel: :large, number: 217 })
}

// Opens the page where these moves were saved, on the seed that these members of JSON give.
fn open_saved(seed: Str, moves: [(Int, Int)]) -> Viewer {
  columns = json.encode(moves.map(((x, y)) => Column { x, y }))
  person = Viewer()
  text = `{"setup":{SEED,"seating":"two_people","strength":"keen","luck":7},"columns":MOVES}`
  person.tab.store(:local, "game", text.replace("SEED", seed).replace("MOVES", columns))
  person.tab.reload()
  person
}

test "a game that was saved before seeds had numbers opens as plain" {
  person = open_saved(`"seed":"large"`, sample_game)
  expect person.seed_name() == "Plain seed"
  expect person.tab.texts(css(".gold .score")) == ["3 steps"]
    and person.cubes_left() == ["21", "21"]
}

test "a saved game is dropped if it has a move on a flaw, or a bad number" {
  (number, first_move, name, cubes) = each(
    (217, (1, 0), "Seed 217", "23"),
    (217, (0, -2), "Plain seed", "24"),
    (10_000, (1, 0), "Plain seed", "24"),
  )
  person = open_saved(`"seed":"large","seed_number":` + "{number}", [first_move])
  expect person.seed_name() == name and person.cubes_left() == [cubes, "24"]
}
