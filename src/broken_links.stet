// The two slow searches for broken links. One reads the whole site, when a store is opened. The
// other reads the whole history, to word a refusal once a review has found that some link breaks.
import ./forecast { Forecast, Walk }
import ./rules
import ./site { Bundle, Field, Site }

// From `at` on, a published page would link to `target`, which wouldn't be published.
pub data BrokenLink { at: Moment, link: Field, target: Text }

// Looks at every link, where a review looks only at those that a plan touches.
pub fn any_in(present: Site) -> Bool {
  claim result == not rules.links_hold_in(present, [], 0)

  forecast = Walk(present, []).forecast
  prove every link: Field {
    forecast.is_broken(link) == rules.is_broken(present, [], 0, link)
  }

  for link, _ in present.cells {
    if forecast.broken_target(link) is not none { return true }
  }

  false
}

// Lists the plan's broken links in order of time, and a page's in the order first made.
pub fn list(released: [Bundle], present: Site, plan: [Bundle]) -> List<BrokenLink> {
  var walk = Walk(present, plan), listing = Listing {}
  for bundle in released { listing.remember_links(bundle) }
  for index, bundle in plan {
    invariant walk.count == index and walk.plan.size == plan.size

    listing.add_suspects(walk.forecast, bundle)
    walk.advance()
    if walk.is_visible() { listing.clear_suspects(walk.forecast, bundle.at) }
  }

  listing.broken
}

// It takes the place of a review's Watch, which keeps no order and stops at the first broken link.
data Listing {
  // The links that have ever been on each page or led to it, in the order in which they were made.
  made: Map<Text, Set<Field>> = Map(),
  suspects: Set<Field> = Set(),
  broken: List<BrokenLink> = [],
}

fn Listing.remember_links(edit self, bundle: Bundle) {
  for link, value in bundle.writes {
    if link.slot is not none and value is some(target) {
      @made.get_or_insert(link.page, Set()).add(link)
      @made.get_or_insert(target, Set()).add(link)
    }
  }
}

// Adds the links that the bundle writes, and all that were ever made for a page which it flips.
fn Listing.add_suspects(edit self, forecast: Forecast, bundle: Bundle) {
  for field, value in bundle.writes {
    if field.slot is not none {
      @suspects.add(field)
    } else if forecast.is_flipped_by(field, value) and @made.get(field.page) is some(links) {
      @suspects.add_all(links)
    }
  }

  @remember_links(bundle)
}

fn Listing.clear_suspects(edit self, forecast: Forecast, at: Moment) {
  for link in replace(edit @suspects, Set()) {
    target = forecast.broken_target(link) else continue
    @broken.push(BrokenLink { at, link, target })
  }
}
