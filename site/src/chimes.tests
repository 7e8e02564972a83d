import test_tabs { wait }
import ./rules/record { Seating }
import ./testing/viewer { Viewer, desktop }

with test_tabs, Speaker = Silence {}

type Silence {}

Silence is Speaker {
  fn wake(self) {}
  fn chime(self, _pitch: F64) {}
}

// The notes so far, in hertz. A browser would play none until it had been woken.
fn heard() -> List<F64> {
  expect before Speaker.chime(_) { Speaker.wake called }
  Speaker.chime.calls.map(call => call.args.pitch.round())
}

test "a cube chimes just when the sound is on" {
  person = Viewer.for_two(desktop, []).from_above()
  person.play([(3, 0)])
  expect heard() == [440.0]
  person.tab.click("Mute")
  person.play([(0, 2)])
  expect heard() == [440.0]
  person.tab.click("Unmute")
  person.play([(-4, 0)])
  expect heard() == [440.0, 523.0]
  expect person.saved().columns.size == 3
}

test "the page's opening cube chimes" {
  person = Viewer().from_above()
  person.start("The page goes first")
  wait(2s)
  expect person.saved().columns.size == 1
  expect heard().size == 1
}

test "whoever goes first, each cube chimes once, or none does if the page is muted" {
  (seating, is_muted) = (each(Seating.all), each(false, true))
  person = Viewer().from_above()
  if is_muted { person.tab.click("Mute") }
  person.start(seating.title)
  wait(2s)
  person.play([(1, 0), (-1, 0)])
  cubes = person.saved().columns.size
  expect cubes >= 2 and heard().size == if is_muted { 0 } else { cubes }
}

test "the cubes chime in the game that a visitor finds, with no need to start one" {
  Viewer().from_above().play([(1, 0)])
  expect heard().size == 2
}
