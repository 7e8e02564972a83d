import test_tabs { BrowserTab, css, open_tab, role, wait }
import ./hands
import ./rules/positions { sample_game }
import ./rules/seeds { Seed }

with test_tabs

const link_to_217 = "/?seed=217&terraces=3"

fn with_sample_game() -> BrowserTab {
  tab = open_tab("/")
  tab.set_frame_rate(4)
  hands.load(tab, Setup { seating: :two_people, strength: :gentle }, sample_game)
  tab
}

test "Copy link is offered on a numbered seed, and copies the page's address with just that seed" {
  tab = open_tab(each("/", "/?from=a-friend#top"))
  tab.set_frame_rate(4)
  expect not tab.is_visible("Copy link")
  (funnel, query) = each((Funnel.small, link_to_217), (Funnel.large, "/?seed=217&terraces=4"))
  hands.load(tab, Setup { funnel, seed_number: 217 }, [])
  tab.click("Copy link")
  expect tab.is_visible("Link copied.")
  copied = tab.copied() else ""
  expect copied.starts_with("http")
    and copied.ends_with(query)
    and copied.split('/').list().size == 4
}

type Refusing {}

Refusing is Copier {
  fn write(self, _text: Str) -> Copier.write { :refused }
}

test "the page says so if the browser won't copy the link" with Copier = Refusing {} {
  tab = open_tab("/")
  hands.load(tab, Setup { funnel: :small, seed_number: 217 }, [])
  tab.click("Copy link")
  expect tab.has_text(css(".toast"), "wouldn’t copy the link")
    and tab.has_text(css(".toast"), link_to_217)
  expect tab.copied() is none and not tab.is_visible("Link copied.")
}

test "a link offers its seed with a warning, and declining keeps the game and isn't asked again" {
  set_time_limit(120s)
  tab = with_sample_game()
  before = hands.saved(tab)
  tab.visit(link_to_217)

  // Until it's answered, a reload asks again.
  tab.reload()
  expect hands.choices(tab) == ["217", "small", "gentle", "two_people"]
  expect tab.texts(css("dialog p")) == ["This melts the crystal that you’re growing now."]
  expect hands.saved(tab) == before and hands.seed_name(tab) == "Plain seed"
  if each(true, false) { tab.click("Cancel") } else { tab.press("escape") }
  expect tab.address() == "/"
  tab.reload()
  expect not tab.is_visible(role(:dialog))
  expect hands.saved(tab) == before and hands.cubes_left(tab) == ["21", "21"]
}

test "Start plays a link's seed, on a first visit too, and a reload then doesn't ask again" {
  set_time_limit(120s)
  if each(true, false) { with_sample_game().close() }
  tab = open_tab(link_to_217)
  tab.click("Start")
  tab.reload()
  expect not tab.is_visible(role(:dialog)) and hands.seed_name(tab) == "Seed 217"
  expect hands.saved(tab).setup.seed() == Seed { funnel: :small, number: 217 }
  expect hands.saved(tab).columns == []
}

test "a link with a bad or missing value just opens the saved game" {
  set_time_limit(120s)
  tab = with_sample_game()
  before = hands.saved(tab)
  for query in [
    "seed=0&terraces=4", "seed=abc&terraces=4", "seed=217&terraces=5", "seed=217", "terraces=4",
    "seed=&terraces=4", "seed=10000&terraces=3", "seed=217&terraces=", "seed=%&terraces=%ff",
  ] {
    tab.visit("/?{query}")
    expect not tab.is_visible(role(:dialog))
    expect hands.saved(tab) == before and hands.cubes_left(tab) == ["21", "21"]
  }
}

test "a link that's opened in a second tab leaves the first one's game alone until Start" {
  set_time_limit(120s)
  first = hands.open_for_two()
  second = open_tab(link_to_217)
  second.set_frame_rate(4)
  hands.play(first, [(4, 0)])
  expect hands.cubes_left(first) == ["23", "24"]
  expect second.texts(css("dialog p")) == ["This melts the crystal that you’re growing now."]
  second.click("Start")
  wait(1s)
  expect hands.seed_name(first) == "Seed 217" and hands.cubes_left(first) == ["24", "24"]
}
