import test_tabs { wait }
import ./hands { play }
import ./rules/record { Seating }

with test_tabs, Speaker = Silence {}

type Silence {}

Silence is Speaker {
  fn wake(self) {}
  fn chime(self, _pitch: F64) {}
}

// The notes so far, in hertz. A browser would play none until it had been woken.
fn heard() -> List<F64> {
  expect before Speaker.chime(_) { Speaker.wake called }
  Speaker.chime.calls.map(call => call.args.pitch.round())
}

test "a cube chimes just when the sound is on" {
  tab = hands.open_for_two()
  play(tab, [(3, 0)])
  expect heard() == [440.0]
  tab.click("Mute")
  play(tab, [(0, 2)])
  expect heard() == [440.0]
  tab.click("Unmute")
  play(tab, [(-4, 0)])
  expect heard() == [440.0, 523.0]
  expect hands.saved(tab).columns.size == 3
}

test "the page's opening cube chimes" {
  tab = hands.open_against_page()
  hands.start(tab, "The page goes first")
  wait(2s)
  expect hands.saved(tab).columns.size == 1
  expect heard().size == 1
}

test "whoever goes first, each cube chimes once, or none does if the page is muted" {
  (seating, is_muted) = (each(Seating.all), each(false, true))
  tab = hands.open_against_page()
  if is_muted { tab.click("Mute") }
  hands.start(tab, seating.title)
  wait(2s)
  play(tab, [(1, 0), (-1, 0)])
  cubes = hands.saved(tab).columns.size
  expect cubes >= 2 and heard().size == if is_muted { 0 } else { cubes }
}

test "the cubes chime in the game that a visitor finds, with no need to start one" {
  play(hands.open_against_page(), [(1, 0)])
  expect heard().size == 2
}
