import json
import ./grid { Column }
import ./seeds { Seed }

fn saved_on(number: Str, x: Int, y: Int) -> Text {
  `{"setup":{"seed":"large","seed_number":N},"columns":[C]}`
    .replace("N", number)
    .replace("C", json.encode(Column { x, y }))
}

test "a game that was saved before seeds had numbers is plain, and keeps its size" {
  kept = parse(
    `{"setup":{"seed":"small","seating":"two_people","strength":"keen","luck":7},"columns":[{"x":0,"y":-2}]}`
  )
  expect kept?.setup.seed() == Seed { funnel: :small }
  expect kept?.columns == [Column { x: 0, y: -2 }]
}

test "a saved game keeps its seed, and is dropped if a move is on a flaw" {
  expect parse(saved_on("217", 1, 0))?.setup.seed() == Seed { funnel: :large, number: 217 }
  expect parse(saved_on("217", 0, -2)) is none
}

test "a saved game with a bad number is dropped" {
  expect parse(saved_on(each("0", "10000", "-3", "2.5", `"abc"`), 4, 0)) is none
  expect parse(saved_on(each("1", "9999"), 4, 0)) is not none
}
