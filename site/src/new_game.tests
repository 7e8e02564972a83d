import test_tabs { BoundingBox, css, wait }
import ./rules/opponent { Strength }
import ./rules/positions { nearly_finished, random_moves }
import ./rules/record { Seating, Setup }
import ./rules/seeds { Seed, SeedNumber }
import ./testing/viewer { Viewer, desktop }

with test_tabs

// Opens the dialog, reads it and cancels.
fn warnings(person: Viewer) -> List<Text> {
  person.tab.click("New game")
  shown = person.tab.texts(css("dialog p"))
  person.tab.click("Cancel")
  wait(1s)
  shown
}

test "there's no warning until there's a move to lose" {
  person = Viewer.for_two(desktop, []).from_above()
  expect warnings(person) == []
  person.play([(4, 0)])
  expect warnings(person) == ["This melts the crystal that you’re growing now."]
}

test "a finished crystal has its own warning, and Cancel keeps it and its result" {
  person = Viewer.for_two(desktop, nearly_finished()).from_above()
  person.play([(0, 1)])
  expect warnings(person) == ["This melts the crystal that you’re growing now."]
  person.play([(-4, -2)])
  finished = person.saved()
  expect finished.columns.size == 48
  expect warnings(person) == ["This melts your finished crystal."]
  expect person.saved() == finished
  expect person.report() == ["Azure wins", "A staircase of 6 steps beats one of 5."]
}

const mistake = "Use a number from 1 to 9999."

test "an entry that's no seed's number is explained, and starts nothing" {
  set_time_limit(120s)
  person = Viewer.for_two(desktop, []).from_above()
  person.play([(4, 0)])
  before = person.saved()
  person.tab.click("New game")
  expect not person.tab.is_visible(mistake)
  for entry in ["0", "10000", "-3", "2.5", "abc"] {
    person.tab.type("Seed number", entry)
    expect person.tab.is_visible(mistake)
    person.tab.click("Start")
    wait(1s)
    expect person.tab.is_visible(mistake) and person.tab.is_focused("Seed number")
    expect person.saved() == before
  }

  person.tab.type("Seed number", "5")
  expect not person.tab.is_visible(mistake)
}

test "a number starts its seed, and a blank starts the plain one" {
  set_time_limit(120s)
  person = Viewer().from_above()
  expect person.seed_name() == "Plain seed"
  for (entry, name, moves) in [
    (" 0217 ", "Seed 217", 97), ("", "Plain seed", 104), ("9999", "Seed 9999", 97),
    ("  ", "Plain seed", 104),
  ] {
    person.start("Two people", seed_number: entry)
    wait(1s)
    expect person.seed_name() == name
    expect person.saved().position().legal_columns().size == moves
  }
}

test "the dialog offers another random number each time, and says what a blank means" {
  set_time_limit(120s)
  person = Viewer().from_above()
  var offered = List<Text>()
  for _ in 0..4 {
    person.tab.click("New game")
    expect person.tab.has_text(css("dialog"), "Leave it blank for the plain seed")
    offered.push(person.tab.value("Seed number"))
    person.tab.click("Start")
    wait(1s)
    expect person.seed_name() == "Seed {offered[offered.size - 1]}"
  }

  expect Set.of(offered).size == 4
}

test "a seed is the same whatever the players, the strength and the view" {
  set_time_limit(120s)
  var person = Viewer().from_above()
  person.load(Setup { strength: each(Strength.gentle, Strength.ruthless), luck: 3 }, [])
  person.tab.click("Turn left")
  person.start(each("I go first", "Two people"), seed_number: "217")
  expect person.saved().position().crystal == Seed { funnel: :large, number: 217 }.crystal()
}

test "a finished game offers a rematch on its seed, in which the page goes first" {
  set_time_limit(120s)
  var person = Viewer().from_above()
  person.tab.set_reduced_motion(true)
  moves = random_moves(1, 46, funnel: :small, number: 217)
  person.load(Setup { funnel: :small, seed_number: 217, strength: :gentle }, moves)
  expect not person.tab.is_visible("Rematch")
  person.tab.click("Hint")
  wait(1s)
  person.tab.click("Place it")
  expect not person.tab.is_visible("Rematch")
  wait(2s)

  person.tab.click("Rematch")
  expect person.choices() == ["217", "small", "gentle", "page_first"]
  expect person.tab.texts(css("dialog p")) == ["This melts your finished crystal."]
  person.tab.click("Start")
  wait(2s)
  rematch = person.saved()
  expect rematch.setup.seed() == Seed { funnel: :small, number: 217 }
  expect rematch.position().moves.map(move => move.player) == [:gold]
  expect person.tab.is_visible("Your move") and not person.tab.is_visible("Rematch")
}

test "a rematch swaps sides only against the page, keeps a plain seed, and can be canceled" {
  set_time_limit(120s)
  (seating, seed_number, expected) = each<(Seating, SeedNumber?, List<Text>)>(
    (:page_first, none, ["", "large", "ruthless", "person_first"]),
    (:two_people, 5, ["5", "large", "ruthless", "two_people"]),
  )
  var person = Viewer().from_above()
  person.tab.set_reduced_motion(true)
  moves = random_moves(1, 48, number: seed_number)
  person.load(Setup { seating, seed_number, strength: :ruthless }, moves)
  finished = person.saved()
  person.tab.click("Rematch")
  expect person.choices() == expected
  person.tab.click("Cancel")
  expect person.saved() == finished

  // New game doesn't inherit the rematch's choices.
  wait(1s)
  person.tab.click("New game")
  expect person.tab.value("Players") == seating.name
    and person.tab.value("Seed number") != expected[0]
}

fn is_within(inner: BoundingBox, outer: BoundingBox) -> Bool {
  outer.x <= inner.x
    and inner.x + inner.width <= outer.x + outer.width
    and outer.y <= inner.y
    and inner.y + inner.height <= outer.y + outer.height
}

// The last window is too short for the fields, as when a browser's bars take some of the screen.
test "on a phone held sideways, the warning and buttons are in sight, and each field is in reach" {
  set_time_limit(120s)
  (width, height) = each((800, 390), (568, 320), (667, 240))
  person = Viewer.for_two(desktop, []).from_above()
  person.play([(4, 0)])
  person.tab.resize(width, height)
  person.tab.click("New game")
  wait(1s)
  (frame, fields) =
    (person.tab.bounding_box(css("dialog")), person.tab.bounding_box(css(".fields")))
  screen = BoundingBox { x: 0.0, y: 0.0, width: F64(width), height: F64(height) }
  expect is_within(frame, screen)
  expect person.tab.texts(css("dialog p")) == ["This melts the crystal that you’re growing now."]
  for target in [css("dialog p"), "Cancel", "Start"] {
    expect is_within(person.tab.bounding_box(target), frame)
      and not person.tab.bounding_box(target).overlaps(fields)
  }

  for (field, entry) in [
    ("Players", "I go first"),
    ("The page’s strength", "Gentle"),
    ("Seed crystal", "3 terraces"),
    ("Seed number", "abc"),
  ] {
    person.tab.focus(field)
    person.tab.type(field, entry)
    expect is_within(person.tab.bounding_box(field), person.tab.bounding_box(css(".fields")))
  }

  expect person.tab.is_visible(mistake) and is_within(person.tab.bounding_box("Start"), screen)
  person.tab.type("Seed number", "217")
  person.tab.click("Start")
  expect person.saved().setup.seed() == Seed { funnel: :small, number: 217 }
}
