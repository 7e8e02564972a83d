import test_tabs { BoundingBox, BrowserTab, css, wait }
import ./hands
import ./rules/opponent { Strength }
import ./rules/positions { random_moves }
import ./rules/record { Seating, Setup }
import ./rules/seeds { Seed, SeedNumber }

with test_tabs

// Opens the dialog, reads it and cancels.
fn warnings(tab: BrowserTab) -> List<Text> {
  tab.click("New game")
  shown = tab.texts(css("dialog p"))
  tab.click("Cancel")
  wait(1s)
  shown
}

test "there's no warning until there's a move to lose" {
  tab = hands.open_for_two()
  expect warnings(tab) == []
  hands.play(tab, [(4, 0)])
  expect warnings(tab) == ["This melts the crystal that you’re growing now."]
}

test "a finished crystal has its own warning, and Cancel keeps it and its result" {
  tab = hands.nearly_finished()
  hands.play(tab, [(0, 1)])
  expect warnings(tab) == ["This melts the crystal that you’re growing now."]
  hands.play(tab, [(-4, -2)])
  finished = hands.saved(tab)
  expect finished.columns.size == 48
  expect warnings(tab) == ["This melts your finished crystal."]
  expect hands.saved(tab) == finished
  expect tab.texts(css(".report > *")) == ["Azure wins", "A staircase of 6 steps beats one of 5."]
}

const mistake = "Use a number from 1 to 9999."

test "an entry that's no seed's number is explained, and starts nothing" {
  set_time_limit(120s)
  tab = hands.open_for_two()
  hands.play(tab, [(4, 0)])
  before = hands.saved(tab)
  tab.click("New game")
  expect not tab.is_visible(mistake)
  for entry in ["0", "10000", "-3", "2.5", "abc"] {
    tab.type("Seed number", entry)
    expect tab.is_visible(mistake)
    tab.click("Start")
    wait(1s)
    expect tab.is_visible(mistake) and tab.is_focused("Seed number")
    expect hands.saved(tab) == before
  }

  tab.type("Seed number", "5")
  expect not tab.is_visible(mistake)
}

test "a number starts its seed, and a blank starts the plain one" {
  set_time_limit(120s)
  tab = hands.open_against_page()
  expect hands.seed_name(tab) == "Plain seed"
  for (entry, name, moves) in [
    (" 0217 ", "Seed 217", 97), ("", "Plain seed", 104), ("9999", "Seed 9999", 97),
    ("  ", "Plain seed", 104),
  ] {
    hands.start(tab, "Two people", seed_number: entry)
    wait(1s)
    expect hands.seed_name(tab) == name
    expect hands.saved(tab).position().legal_columns().size == moves
  }
}

test "the dialog offers another random number each time, and says what a blank means" {
  set_time_limit(120s)
  tab = hands.open_against_page()
  var offered = List<Text>()
  for _ in 0..4 {
    tab.click("New game")
    expect tab.has_text(css("dialog"), "Leave it blank for the plain seed")
    offered.push(tab.value("Seed number"))
    tab.click("Start")
    wait(1s)
    expect hands.seed_name(tab) == "Seed {offered[offered.size - 1]}"
  }

  expect Set.of(offered).size == 4
}

test "a seed is the same whatever the players, the strength and the view" {
  set_time_limit(120s)
  tab = hands.open_against_page()
  hands.load(tab, Setup { strength: each(Strength.gentle, Strength.ruthless), luck: 3 }, [])
  tab.click("Turn left")
  hands.start(tab, each("I go first", "Two people"), seed_number: "217")
  expect hands.saved(tab).position().crystal == Seed { funnel: :large, number: 217 }.crystal()
}

fn load_random_game(tab: BrowserTab, settings: Setup, move_count: Int) {
  moves = random_moves(1, move_count, funnel: settings.funnel, number: settings.seed_number)
  hands.load(tab, settings, moves)
}

test "a finished game offers a rematch on its seed, in which the page goes first" {
  set_time_limit(120s)
  tab = hands.open_against_page()
  tab.set_reduced_motion(true)
  load_random_game(tab, Setup { funnel: :small, seed_number: 217, strength: :gentle }, 46)
  expect not tab.is_visible("Rematch")
  tab.click("Hint")
  wait(1s)
  tab.click("Place it")
  expect not tab.is_visible("Rematch")
  wait(2s)

  tab.click("Rematch")
  expect hands.choices(tab) == ["217", "small", "gentle", "page_first"]
  expect tab.texts(css("dialog p")) == ["This melts your finished crystal."]
  tab.click("Start")
  wait(2s)
  rematch = hands.saved(tab)
  expect rematch.setup.seed() == Seed { funnel: :small, number: 217 }
  expect rematch.position().moves.map(move => move.player) == [:gold]
  expect tab.is_visible("Your move") and not tab.is_visible("Rematch")
}

test "a rematch swaps sides only against the page, keeps a plain seed, and can be canceled" {
  set_time_limit(120s)
  (seating, seed_number, expected) = each<(Seating, SeedNumber?, List<Text>)>(
    (:page_first, none, ["", "large", "ruthless", "person_first"]),
    (:two_people, 5, ["5", "large", "ruthless", "two_people"]),
  )
  tab = hands.open_against_page()
  tab.set_reduced_motion(true)
  load_random_game(tab, Setup { seating, seed_number, strength: :ruthless }, 48)
  finished = hands.saved(tab)
  tab.click("Rematch")
  expect hands.choices(tab) == expected
  tab.click("Cancel")
  expect hands.saved(tab) == finished

  // New game doesn't inherit the rematch's choices.
  wait(1s)
  tab.click("New game")
  expect tab.value("Players") == seating.name and tab.value("Seed number") != expected[0]
}

fn is_within(inner: BoundingBox, outer: BoundingBox) -> Bool {
  outer.x <= inner.x
    and inner.x + inner.width <= outer.x + outer.width
    and outer.y <= inner.y
    and inner.y + inner.height <= outer.y + outer.height
}

// The last window is too short for the fields, as when a browser's bars take some of the screen.
test "on a phone held sideways, the warning and buttons are in sight, and each field is in reach" {
  set_time_limit(120s)
  (width, height) = each((800, 390), (568, 320), (667, 240))
  tab = hands.open_for_two()
  hands.play(tab, [(4, 0)])
  tab.resize(width, height)
  tab.click("New game")
  wait(1s)
  (frame, fields) = (tab.bounding_box(css("dialog")), tab.bounding_box(css(".fields")))
  screen = BoundingBox { x: 0.0, y: 0.0, width: F64(width), height: F64(height) }
  expect is_within(frame, screen)
  expect tab.texts(css("dialog p")) == ["This melts the crystal that you’re growing now."]
  for target in [css("dialog p"), "Cancel", "Start"] {
    expect is_within(tab.bounding_box(target), frame)
      and not tab.bounding_box(target).overlaps(fields)
  }

  for (field, entry) in [
    ("Players", "I go first"),
    ("The page’s strength", "Gentle"),
    ("Seed crystal", "3 terraces"),
    ("Seed number", "abc"),
  ] {
    tab.focus(field)
    tab.type(field, entry)
    expect is_within(tab.bounding_box(field), tab.bounding_box(css(".fields")))
  }

  expect tab.is_visible(mistake) and is_within(tab.bounding_box("Start"), screen)
  tab.type("Seed number", "217")
  tab.click("Start")
  expect hands.saved(tab).setup.seed() == Seed { funnel: :small, number: 217 }
}
