// Plays the waiting bundles forward from the present site, and reports what would go wrong. The
// work grows with what's waiting and the links that it touches, and not with the size of the site.
import ./overwrites { Loss, Overwrite }
import ./rules
import ./site { Bundle, Cell, Field, Site, is_listed, written }

// From `at` on, a published page would link to `target`, which wouldn't be published.
pub data BrokenLink { at: Moment, link: Field, target: Text }

pub data Findings { broken_links: List<BrokenLink> = [], losses: List<Loss> = [] }

// A future site, kept as its differences from the present one.
type Forecast { present: read Site, changes: Map<Field, Cell> = Map() }

fn Forecast.cell(self, field: Field) -> read Cell? {
  @changes.get(field) else @present.cells.get(field)
}

fn Forecast.is_published(self, page: Str) -> Bool {
  @cell(Field { page }) is some(cell) and cell.value is not none
}

spec fn Forecast.is_broken(self, link: Field) -> Bool {
  link.slot is not none
    and @is_published(link.page)
    and @cell(link) is some(cell)
    and cell.value is some(target)
    and not @is_published(target)
}

// Returns the unpublished page that this field links to, if a reader could see that link.
fn Forecast.broken_target(self, field: Field) -> Text? {
  claim (result is not none) == @is_broken(field)

  if field.slot is none or not @is_published(field.page) { return none }
  target = try (try @cell(field)).value
  if @is_published(target) { none } else { target }
}

// The write publishes a page that isn't published, or withdraws one that is.
fn Forecast.is_flipped_by(self, field: Field, value: Text?) -> Bool {
  field.slot is none and @is_published(field.page) != (value is not none)
}

// A sound link relies on one page: its target stays published, or else its own page stays
// withdrawn. So it needs no second look, however often the page at its other end comes and goes.
data Watch {
  suspects: Set<Field> = Set(),            // These are to be looked at next.
  relying: Map<Text, Set<Field>> = Map(),  // These have been, and are kept by the page relied on.
  flipped: Set<Text> = Set(),              // Any of today's links may rely on any other page.
}

spec fn Watch.covers(self, present: Site, page: Text, link: Field) -> Bool {
  is_listed(@relying, page, link)
    or (not @flipped.has(page) and is_listed(present.mentions, page, link))
}

spec fn Watch.guards(self, forecast: Forecast, link: Field) -> Bool {
  @suspects.has(link) or @has_filed(forecast, link)
}

// The link is sound, and will become a suspect before it can break.
spec fn Watch.has_filed(self, forecast: Forecast, link: Field) -> Bool {
  if link.slot is not none and forecast.cell(link) is some(cell) and cell.value is some(target) {
    (forecast.is_published(target) and @covers(forecast.present, target, link))
      or (not forecast.is_published(link.page) and @covers(forecast.present, link.page, link))
  }
}

// All that has changed is that some links have become suspects.
spec fn Watch.extends(self, before: Watch, present: Site) -> Bool {
  (every link in before.suspects { @suspects.has(link) }) and every page: Text {
    every link: Field {
      if before.covers(present, page, link) { @suspects.has(link) or @covers(present, page, link) }
    }
  }
}

spec fn Watch.is_ready_for(self, forecast: Forecast, field: Field, value: Text?) -> Bool {
  if field.slot is not none { return @suspects.has(field) }
  if forecast.is_flipped_by(field, value) {
    every link: Field { not @covers(forecast.present, field.page, link) }
  }
}

// Adds the links that the bundle writes, and those that rely on a page which it flips.
fn Watch.add_suspects(edit self, forecast: Forecast, bundle: Bundle) {
  claim @extends(old self, forecast.present)
  claim every field, value in bundle.writes { @is_ready_for(forecast, field, value) }

  for field, value in bundle.writes {
    invariant @extends(old self, forecast.present)
    invariant every done, wrote in bundle.writes {
      _rest.has(done) or @is_ready_for(forecast, done, wrote)
    }

    if field.slot is not none {
      @suspects.add(field)
    } else if forecast.is_flipped_by(field, value) {
      @flip(forecast.present, field.page)
    }
  }
}

fn Watch.flip(edit self, present: Site, page: Text) {
  claim @extends(old self, present)
  claim every other: Text {
    every link: Field {
      @covers(present, other, link) == (other != page and (old self).covers(present, other, link))
    }
  }

  if present.mentions.get(page) is some(links) and @flipped.add(page) { @suspects.add_all(links) }
  if @relying.swap_remove(page) is some(links) { @suspects.add_all(links) }
}

// Returns false if one of the suspects is broken.
fn Watch.clear_suspects(edit self, forecast: Forecast) -> Bool {
  claim result == every link in old @suspects { not forecast.is_broken(link) }
  claim if result { @suspects.is_empty() }
  claim every link: Field {
    if (old self).guards(forecast, link) { @guards(forecast, link) }
  }

  for link in @suspects {
    invariant every other: Field {
      if (old self).has_filed(forecast, other) or (@suspects.has(other) and not _rest.has(other)) {
        @has_filed(forecast, other)
      }
    }

    target = (forecast.cell(link) else continue).value else continue
    if forecast.is_published(target) {
      @relying.get_or_insert(target, Set()).add(link)
    } else if forecast.broken_target(link) is none {
      @relying.get_or_insert(link.page, Set()).add(link)
    } else {
      return false
    }
  }

  @suspects = Set()
  true
}

spec fn Forecast.loses(self, bundle: Bundle, loss: Loss) -> Bool {
  rules.loses(bundle, @cell(loss.overwrite.field), loss)
}

// Where a field has two losses, the direct one is first.
fn Forecast.lost_to(self, bundle: Bundle) -> List<Loss> {
  claim every loss: Loss { result.has(loss) == @loses(bundle, loss) }

  var losses = List<Loss>()
  for field, value in bundle.writes {
    invariant every loss: Loss {
      losses.has(loss) == (@loses(bundle, loss) and not _rest.has(loss.overwrite.field))
    }

    cell = @cell(field) else continue
    if cell.value == value { continue }
    origin = bundle.origin(field)
    if cell.origin.is_protected_from(origin) {
      losses.push(Loss { overwrite: Overwrite.of(bundle, cell.origin, field), kind: :direct })
    }

    if cell.displaced is some(newest)
        and newest.origin.is_protected_from(origin)
        and newest.wrote != value {
      losses.push(Loss { overwrite: Overwrite.of(bundle, newest.origin, field), kind: :indirect })
    }
  }

  losses
}

fn Forecast.apply(edit self, bundle: Bundle) {
  claim every field: Field {
    @cell(field) == match bundle.writes.get(field) {
      some(value) => some(written(bundle.origin(field), (old self).cell(field), value))
      none => (old self).cell(field)
    }
  }

  for field, value in bundle.writes {
    @changes[field] = bundle.write_over(field, @cell(field), value)
  }
}

pub data Review { breaks_link: Bool = false, losses: List<Loss> = [] }

// `plan` is in the order of release. Bundles with the same time come out together, so links are
// only judged after the last of them.
pub fn review(present: Site, plan: [Bundle]) -> Review {
  // It misses nothing, and raises no false alarm.
  claim if rules.links_hold_in(present, plan, 0) {
    result.breaks_link == not rules.links_hold(present, plan)
  }

  claim every loss: Loss {
    result.losses.has(loss) == rules.has_loss(present, plan, loss)
  }

  var forecast = Forecast { present }, found = Review {}, watch = Watch {}
  forecast.changes.reserve(plan.size)
  for index, bundle in plan {
    invariant every field: Field {
      forecast.cell(field) == rules.cell_in(present, plan, index, field)
    }

    invariant every loss: Loss {
      found.losses.has(loss)
        == any earlier in 0..index { rules.loses_at(present, plan, earlier, loss) }
    }

    invariant if rules.links_hold(present, plan) { not found.breaks_link }
    invariant if rules.links_hold_in(present, plan, 0) and not found.breaks_link {
      (every link: Field { watch.guards(forecast, link) }) and every count in 0..=index {
        if rules.is_visible(plan, count) { rules.links_hold_in(present, plan, count) }
      }
    }

    found.losses += forecast.lost_to(bundle)
    spec watched = watch
    watch.add_suspects(forecast, bundle)
    spec before = forecast
    forecast.apply(bundle)
    prove every field: Field {
      forecast.cell(field) == rules.cell_in(present, plan, index + 1, field)
    }

    prove every loss: Loss {
      before.loses(bundle, loss) == rules.loses_at(present, plan, index, loss)
    }

    prove every link: Field {
      forecast.is_broken(link) == rules.is_broken(present, plan, index + 1, link)
    }

    prove every link: Field {
      if watched.guards(before, link) { watch.guards(forecast, link) }
    }

    if ends_moment(plan, index) and not found.breaks_link {
      found.breaks_link = not watch.clear_suspects(forecast)
    }
  }

  found
}

fn ends_moment(plan: [Bundle], index: Int) -> Bool {
  index + 1 == plan.size or plan[index + 1].at != plan[index].at
}

// Lists the broken links for a refusal: each one whenever it's written, or a page that it has ever
// been on or led to is flipped. A page's links are in the order in which they were first made, so
// this reads the whole history.
pub fn list_broken_links(released: [Bundle], present: Site, plan: [Bundle]) -> List<BrokenLink> {
  var made = Map<Text, Set<Field>>()
  for bundle in released { add_links(bundle, edit made) }

  var forecast = Forecast { present }, suspects = Set<Field>(), broken = List<BrokenLink>()
  for index, bundle in plan {
    for field, value in bundle.writes {
      if field.slot is not none {
        suspects.add(field)
      } else if forecast.is_flipped_by(field, value) and made.get(field.page) is some(links) {
        suspects.add_all(links)
      }
    }

    add_links(bundle, edit made)
    forecast.apply(bundle)
    if not ends_moment(plan, index) { continue }
    for link in replace(edit suspects, Set()) {
      target = forecast.broken_target(link) else continue
      broken.push(BrokenLink { at: bundle.at, link, target })
    }
  }

  broken
}

fn add_links(bundle: Bundle, edit by_page: Map<Text, Set<Field>>) {
  for link, value in bundle.writes {
    if link.slot is not none and value is some(target) {
      by_page.get_or_insert(link.page, Set()).add(link)
      by_page.get_or_insert(target, Set()).add(link)
    }
  }
}

// Looks at every link, where `review` looks only at those that a plan touches.
pub fn has_broken_link(present: Site) -> Bool {
  claim result == not rules.links_hold_in(present, [], 0)

  forecast = Forecast { present }
  prove every link: Field {
    forecast.is_broken(link) == rules.is_broken(present, [], 0, link)
  }

  for link, _ in present.cells {
    if forecast.broken_target(link) is not none { return true }
  }

  false
}
