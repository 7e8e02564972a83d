// Links that share a numbered seed.
import browser
import router
import widgets/toasts
import ./rules/crystal { Funnel }
import ./rules/record { Setup }
import ./rules/seeds { SeedNumber }

// A test's browser never refuses to copy, so a test refuses here.
pub port Copier {
  write(text: Str) within 10s -> copied | refused
}

pub data BrowserClipboard {}

pub BrowserClipboard is Copier {
  fn write(self, text: Str) -> Copier.write {
    if await Clipboard.write(text) { :copied } else { :refused }
  }
}

// These settings, on the seed that the page's address names. It's none if either of the address's
// values is bad or missing.
pub fn on_linked_seed(setup: Setup) -> Setup? {
  seed_number = try seeds.parse_number(try router.query("seed"))
  terraces = try router.query("terraces")
  funnel = try Funnel.all.first_where(size => "{size.terraces}" == terraces)
  Setup { ..setup, funnel, seed_number }
}

// Takes the seed off the page's address, so that a reload doesn't offer it again.
pub fn forget() {
  if router.query("seed") is none { return }
  router.replace(Href.on_this_site(window.location.pathname) else "?")
}

pub action copy_to_clipboard(number: SeedNumber, funnel: Funnel) {
  skip if running

  page = "{window.origin}{window.location.pathname}"
  address = "{page}?seed={number}&terraces={funnel.terraces}"
  if await Copier.write(address) is :copied {
    toasts.show("Link copied.", kind: :success)
  } else {
    toasts.show("This browser wouldn’t copy the link. It’s {address}", kind: :error, duration: 20s)
  }
}
