// Staircases, and the search for a longest one.
import ./crystal { Crystal, Sheen }
import ./grid { Spot }

// A step goes up exactly one level, to any of the eight columns around it.
pub fn climbs(from: Spot, to: Spot) -> Bool {
  to.level == from.level + 1 and max((to.x - from.x).abs(), (to.y - from.y).abs()) == 1
}

spec fn is_step(from: Spot, to: Spot) -> Bool {
  to.level - from.level == 1
    and -1 <= to.x - from.x <= 1
    and -1 <= to.y - from.y <= 1
    and (to.x != from.x or to.y != from.y)
}

pub spec fn is_staircase(steps: [Spot], crystal: Crystal, sheen: Sheen) -> Bool {
  (every step in steps { crystal.is_uncovered(step, sheen) })
    and every i in 1..steps.size { is_step(steps[i - 1], steps[i]) }
}

pub spec fn is_longest(steps: [Spot], crystal: Crystal, sheen: Sheen) -> Bool {
  is_staircase(steps, crystal, sheen) and every other: List<Spot> {
    if is_staircase(other, crystal, sheen) { other.size <= steps.size }
  }
}

// Whether `a` is longer than `b`, or as long and ends at least as high.
pub spec fn matches_or_beats(a: [Spot], b: [Spot]) -> Bool {
  b.size == 0
    or a.size > b.size
    or (a.size == b.size and a[a.size - 1].level >= b[b.size - 1].level)
}

// Whether this sheen has a staircase that's longer than all of its rival's.
pub spec fn has_longer(crystal: Crystal, sheen: Sheen, rival: Sheen) -> Bool {
  any ours: List<Spot> {
    is_staircase(ours, crystal, sheen) and every theirs: List<Spot> {
      if is_staircase(theirs, crystal, rival) { ours.size > theirs.size }
    }
  }
}

// Whether this sheen has a staircase that none of its rival's can match, but only for its height.
pub spec fn wins_tie(crystal: Crystal, sheen: Sheen, rival: Sheen) -> Bool {
  not has_longer(crystal, sheen, rival) and any ours: List<Spot> {
    is_staircase(ours, crystal, sheen) and every theirs: List<Spot> {
      if is_staircase(theirs, crystal, rival) { not matches_or_beats(theirs, ours) }
    }
  }
}

// A longest staircase of this sheen, from its foot up. Of several, it's one that ends highest.
pub fn longest(crystal: Crystal, sheen: Sheen) -> List<Spot> {
  claim is_staircase(result, crystal, sheen)
  claim every other: List<Spot> {
    if is_staircase(other, crystal, sheen) { matches_or_beats(result, other) }
  }

  treads = crystal.uncovered(sheen)
  if treads.is_empty() { [] } else { longest_from(treads, treads) }
}

// Of this sheen's staircases through a cube, one with the most steps, and then one that ends
// highest. It's empty if the cube is covered, or isn't of this sheen.
pub fn longest_through(crystal: Crystal, sheen: Sheen, cube: Spot) -> List<Spot> {
  claim is_staircase(result, crystal, sheen)
  claim if crystal.is_uncovered(cube, sheen) { result.has(cube) } else { result.is_empty() }
  claim every other: List<Spot> {
    if is_staircase(other, crystal, sheen) and other.has(cube) { matches_or_beats(result, other) }
  }

  treads = crystal.uncovered(sheen)
  if not treads.has(cube) { return [] }
  (lower, upper) = (longest_to([cube], treads), longest_from([cube], treads))

  // Any other staircase splits at the cube, and neither of its parts can beat ours.
  prove every other: List<Spot> {
    every at in 0..other.size {
      if is_staircase(other, crystal, sheen) and other[at] == cube {
        rises_to(other[..at + 1], [cube], treads)
          and rises_from(other[at..], [cube], treads)
          and at + 1 <= lower.size
          and matches_or_beats(upper, other[at..])
      }
    }
  }

  lower + upper[1..]
}

// The treads that are one step up from any of `feet`.
pub fn one_step_up(feet: [Spot], treads: [Spot]) -> List<Spot> {
  claim every tread: Spot {
    result.has(tread) == (treads.has(tread) and any foot in feet { is_step(foot, tread) })
  }

  treads.filter(tread => feet.any(foot => climbs(foot, tread)))
}

spec fn rises_from(steps: [Spot], feet: [Spot], treads: [Spot]) -> Bool {
  steps.size > 0
    and feet.has(steps[0])
    and every i in 1..steps.size { treads.has(steps[i]) and is_step(steps[i - 1], steps[i]) }
}

// Climbs from all the feet at once until no step is left, and then traces one way back down.
fn longest_from(feet: [Spot], treads: [Spot]) -> List<Spot> {
  proved require feet.size > 0
  claim rises_from(result, feet, treads)
  claim every other: List<Spot> {
    if rises_from(other, feet, treads) { matches_or_beats(result, other) }
  }

  next = one_step_up(feet, treads)
  if next.is_empty() {
    return [feet.max_by(foot => foot.level) else panic("there's a foot")]
  }

  rest = longest_from(next, treads)

  // Any other staircase, less its first step, starts from `next`, and so can't beat `rest`.
  prove every other: List<Spot> {
    if rises_from(other, feet, treads) and other.size > 1 { rises_from(other[1..], next, treads) }
  }

  first = feet.first_where(foot => climbs(foot, rest[0])) else panic("a foot led there")
  [first] + rest
}

spec fn rises_to(steps: [Spot], tops: [Spot], treads: [Spot]) -> Bool {
  steps.size > 0
    and tops.has(steps[steps.size - 1])
    and every i in 1..steps.size { treads.has(steps[i - 1]) and is_step(steps[i - 1], steps[i]) }
}

// Goes down from all the tops at once until no step is left, and then traces one way back up.
fn longest_to(tops: [Spot], treads: [Spot]) -> List<Spot> {
  proved require tops.size > 0
  claim rises_to(result, tops, treads)
  claim every other: List<Spot> {
    if rises_to(other, tops, treads) { other.size <= result.size }
  }

  next = treads.filter(tread => tops.any(top => climbs(tread, top)))
  if next.is_empty() { return [tops[0]] }

  rest = longest_to(next, treads)

  // Any other staircase, less its last step, ends in `next`, and so is no longer than `rest`.
  prove every other: List<Spot> {
    if rises_to(other, tops, treads) and other.size > 1 {
      rises_to(other[..other.size - 1], next, treads)
    }
  }

  last = tops.first_where(top => climbs(rest[rest.size - 1], top)) else panic("a top led there")
  rest + [last]
}
