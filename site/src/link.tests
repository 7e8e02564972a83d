import test_tabs { css, role, wait }
import ./rules/positions { sample_game }
import ./rules/seeds { Seed }
import ./testing/viewer { Viewer, desktop }

with test_tabs

const link_to_217 = "/?seed=217&terraces=3"

fn with_sample_game() -> Viewer {
  var person = Viewer()
  person.load(Setup { seating: :two_people, strength: :gentle }, sample_game)
  person
}

test "Copy link is offered on a numbered seed, and copies the page's address with just that seed" {
  var person = Viewer(address: each("/", "/?from=a-friend#top"))
  expect not person.tab.is_visible("Copy link")
  (funnel, query) = each((Funnel.small, link_to_217), (Funnel.large, "/?seed=217&terraces=4"))
  person.load(Setup { funnel, seed_number: 217 }, [])
  person.tab.click("Copy link")
  expect person.tab.is_visible("Link copied.")
  copied = person.tab.copied() else ""
  expect copied.starts_with("http")
    and copied.ends_with(query)
    and copied.split('/').list().size == 4
}

type Refusing {}

Refusing is Copier {
  fn write(self, _text: Str) -> Copier.write { :refused }
}

test "the page says so if the browser won't copy the link" with Copier = Refusing {} {
  var person = Viewer()
  person.load(Setup { funnel: :small, seed_number: 217 }, [])
  person.tab.click("Copy link")
  expect person.tab.has_text(css(".toast"), "wouldn’t copy the link")
    and person.tab.has_text(css(".toast"), link_to_217)
  expect person.tab.copied() is none and not person.tab.is_visible("Link copied.")
}

test "a link offers its seed with a warning, and declining keeps the game and isn't asked again" {
  set_time_limit(120s)
  person = with_sample_game()
  before = person.saved()
  person.tab.visit(link_to_217)

  // Until it's answered, a reload asks again.
  person.tab.reload()
  expect person.choices() == ["217", "small", "gentle", "two_people"]
  expect person.tab.texts(css("dialog p")) == ["This melts the crystal that you’re growing now."]
  expect person.saved() == before and person.seed_name() == "Plain seed"
  if each(true, false) { person.tab.click("Cancel") } else { person.tab.press("escape") }
  expect person.tab.address() == "/"
  person.tab.reload()
  expect not person.tab.is_visible(role(:dialog))
  expect person.saved() == before and person.cubes_left() == ["21", "21"]
}

test "Start plays a link's seed, on a first visit too, and a reload then doesn't ask again" {
  set_time_limit(120s)
  if each(true, false) { with_sample_game().tab.close() }
  person = Viewer(address: link_to_217)
  person.tab.click("Start")
  person.tab.reload()
  expect not person.tab.is_visible(role(:dialog)) and person.seed_name() == "Seed 217"
  expect person.saved().setup.seed() == Seed { funnel: :small, number: 217 }
  expect person.saved().columns == []
}

test "a link with a bad or missing value just opens the saved game" {
  set_time_limit(120s)
  person = with_sample_game()
  before = person.saved()
  for query in [
    "seed=0&terraces=4", "seed=abc&terraces=4", "seed=217&terraces=5", "seed=217", "terraces=4",
    "seed=&terraces=4", "seed=10000&terraces=3", "seed=217&terraces=", "seed=%&terraces=%ff",
  ] {
    person.tab.visit("/?{query}")
    expect not person.tab.is_visible(role(:dialog))
    expect person.saved() == before and person.cubes_left() == ["21", "21"]
  }
}

test "a link that's opened in a second tab leaves the first one's game alone until Start" {
  set_time_limit(120s)
  first = Viewer.for_two(desktop, []).from_above()
  second = Viewer(address: link_to_217)
  first.play([(4, 0)])
  expect first.cubes_left() == ["23", "24"]
  expect second.tab.texts(css("dialog p")) == ["This melts the crystal that you’re growing now."]
  second.tab.click("Start")
  wait(1s)
  expect first.seed_name() == "Seed 217" and first.cubes_left() == ["24", "24"]
}
