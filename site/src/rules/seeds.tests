import ./crystal { Crystal, Funnel }
import ./grid { Column, Spot }
import ./positions { flaws_of_217 }

fn flaws(seed: Seed) -> List<(Int, Int)> {
  seed.crystal().flaws.map(flaw => (Int(flaw.x), Int(flaw.y)))
}

// The spurs in the order that they grow, each as its x, y and level.
fn spurs(funnel: Funnel, number: SeedNumber) -> List<(Int, Int, Int)> {
  var dice = Dice { r: number }, spots = List<Spot>()
  var crystal = Crystal(funnel, flaws: draw_flaws(edit dice))
  for _ in 0..8 {
    before = copy crystal
    grow_spur(edit crystal, edit dice)
    spots.append(crystal.cubes().map(cube => cube.spot).filter(spot => not before.has(spot)))
  }

  expect crystal == Seed { funnel, number }.crystal()
  spots.map(spot => (spot.x, spot.y, spot.level))
}

test "seed 217's first draw takes the last of the first terrace's columns" {
  var dice = Dice { r: 217 }
  expect dice.draw(column => column.terrace() == 1) == Column { x: 1, y: 1 }
  expect dice.r == 10_474_807
}

test "seed 217 on four terraces" {
  expect flaws(Seed { funnel: :large, number: 217 }) == flaws_of_217
  expect spurs(:large, 217) == [
    (4, -2, 5), (-2, -1, 3), (-2, -1, 4), (2, 1, 3), (-2, -4, 5), (-2, 0, 3), (4, -5, 4),
    (5, -3, 4),
  ]
}

test "seed 217 on three terraces has the same flaws, and other spurs" {
  expect flaws(Seed { funnel: :small, number: 217 }) == flaws_of_217
  expect spurs(:small, 217) == [
    (4, -2, 3), (0, -4, 3), (-3, -3, 4), (-3, -4, 3), (-2, 4, 3), (4, 3, 3), (3, 2, 4), (-4, -1, 3),
  ]
}

test "the last seed's flaws" {
  expect flaws(Seed { funnel: each(Funnel.all), number: 9999 })
    == [(0, -1), (-2, -2), (-1, -2), (2, 3), (0, -3), (3, -2)]
}

// The sums are from a separate program, written from the recipe's words. If one changes, so has a
// seed that someone may have saved or shared.
test "every seed is the one that the recipe gives" {
  set_time_limit(180s)
  (funnel, expected) = each((Funnel.small, 2_052_894_804_027), (Funnel.large, 2_484_003_507_754))
  var sum = 0
  for number in 1..=last_number {
    drawn = flaws(Seed { funnel, number }).map(((x, y)) => (x, y, 0)) + spurs(funnel, number)
    for i, (x, y, level) in drawn {
      sum += number * (i + 1) * (x + 5 + 11 * (y + 5) + 121 * level)
    }
  }

  expect sum == expected
}

test "a number is read whatever spaces and zeros it has" (number: SeedNumber, zeros: u8) {
  space = each("", " ", "\t ", "\u{a0}")
  expect parse_number("{space}{"0".repeat(zeros)}{number}{space}") == number
}

test "nothing else is a seed's number" {
  text =
    each("", "0", "000", "10000", "-3", "+3", "2.5", "1e3", "2 17", "abc", "18446744073709551833")
  expect parse_number(text) is none
}
