// Plays the waiting bundles forward from the present site, and reports what would go wrong. The
// work grows with what's waiting and the links that it touches, and not with the size of the site.
import ./rules
import ./site { Bundle, Cell, Field, Origin, Site, written }

// From `at` on, a published page would link to `target`, which wouldn't be published.
pub data BrokenLink { at: Moment, link: Field, target: Text }

// `bundle` would replace what `correction` put in `field`, though the correction was made after it.
// If the correction is an amendment, `host` names the bundle that it was made in.
pub data Overwrite { bundle: Text, correction: Text, field: Field, host: Text? = none }

fn Overwrite.of(bundle: Bundle, correction: Origin, field: Field) -> Overwrite {
  Overwrite {
    bundle: bundle.name,
    correction: correction.transaction,
    field,
    host: correction.host?.name,
  }
}

// An overwrite is direct if the field still holds the correction. Otherwise it's of the field's
// newest correction, which another old bundle has already replaced.
pub data Loss { overwrite: Overwrite, is_direct: Bool }

pub data Findings { broken_links: List<BrokenLink> = [], losses: List<Loss> = [] }

pub fn Findings.is_empty(self) -> Bool { @broken_links.is_empty() and @losses.is_empty() }

// A future site, kept as its differences from the present one.
type Forecast { present: read Site, changes: Site }

fn Forecast.cell(self, field: Field) -> read Cell? {
  @changes.cells.get(field) else @present.cells.get(field)
}

fn Forecast.is_published(self, page: Str) -> Bool {
  @cell(Field { page }) is some(cell) and cell.value is not none
}

spec fn Forecast.is_broken(self, link: Field) -> Bool {
  link.slot is not none
    and @is_published(link.page)
    and @cell(link) is some(cell)
    and cell.value is some(target)
    and not @is_published(target)
}

// Returns the unpublished page that this field links to, if a reader could see that link.
fn Forecast.broken_target(self, field: Field) -> Text? {
  claim (result is not none) == @is_broken(field)

  if field.slot is none or not @is_published(field.page) { return none }
  target = try (try @cell(field)).value
  if @is_published(target) { none } else { target }
}

// The bundle's write of `field` is to the link itself, or publishes or withdraws one of its ends.
spec fn Forecast.might_break(self, bundle: Bundle, field: Field, link: Field) -> Bool {
  value = bundle.writes.get(field) else return false
  if field.slot is not none { return field == link }
  @is_published(field.page) != (value is not none)
    and link.slot is not none
    and @cell(link) is some(cell)
    and cell.value is some(target)
    and (field.page == link.page or field.page == target)
}

// Adds the links that the bundle might break: those that it writes, and those on or to a page that
// it publishes or withdraws.
fn Forecast.add_suspects(self, bundle: Bundle, edit suspects: Set<Field>) {
  claim every link in old suspects { suspects.has(link) }
  claim every field, _ in bundle.writes {
    every link: Field {
      if @might_break(bundle, field, link) { suspects.has(link) }
    }
  }

  for field, value in bundle.writes {
    invariant every link in old suspects { suspects.has(link) }
    invariant every done, _ in bundle.writes {
      every link: Field {
        if not _rest.has(done) and @might_break(bundle, done, link) { suspects.has(link) }
      }
    }

    if field.slot is not none {
      suspects.add(field)
    } else if @is_published(field.page) != (value is not none) {
      if @present.mentions.get(field.page) is some(links) { suspects.add_all(links) }
      if @changes.mentions.get(field.page) is some(links) { suspects.add_all(links) }
    }
  }
}

fn Forecast.broken_among(self, suspects: Set<Field>, at: Moment) -> List<BrokenLink> {
  claim result.is_empty() == every link in suspects { not @is_broken(link) }

  var broken = List<BrokenLink>()
  for link in suspects {
    if @broken_target(link) is some(target) { broken.push(BrokenLink { at, link, target }) }
  }

  broken
}

spec fn Forecast.loses(self, bundle: Bundle, loss: Loss) -> Bool {
  rules.loses(bundle, @cell(loss.overwrite.field), loss)
}

// Where a field has two losses, the direct one is first.
fn Forecast.lost_to(self, bundle: Bundle) -> List<Loss> {
  claim every loss: Loss { result.has(loss) == @loses(bundle, loss) }

  var losses = List<Loss>()
  for field, value in bundle.writes {
    invariant every loss: Loss {
      losses.has(loss) == (@loses(bundle, loss) and not _rest.has(loss.overwrite.field))
    }

    cell = @cell(field) else continue
    if cell.value == value { continue }
    origin = bundle.origin(field)
    if cell.origin.is_protected_from(origin) {
      losses.push(Loss { overwrite: Overwrite.of(bundle, cell.origin, field), is_direct: true })
    }

    if cell.displaced is some(newest)
        and newest.origin.is_protected_from(origin)
        and newest.wrote != value {
      losses.push(Loss { overwrite: Overwrite.of(bundle, newest.origin, field), is_direct: false })
    }
  }

  losses
}

fn Forecast.apply(edit self, bundle: Bundle) {
  claim every field: Field {
    @cell(field) == match bundle.writes.get(field) {
      some(value) => some(written(bundle.origin(field), (old self).cell(field), value))
      none => (old self).cell(field)
    }
  }

  for field, value in bundle.writes {
    @changes.put(field, bundle.write_over(field, @cell(field), value))
  }
}

// `plan` is in the order of release. Bundles with the same time come out together, so links are
// only judged after the last of them.
pub fn review(present: Site, plan: [Bundle]) -> Findings {
  // It misses nothing, and raises no false alarm.
  claim if rules.links_hold_in(present, plan, 0) {
    result.broken_links.is_empty() == rules.links_hold(present, plan)
  }

  claim every loss: Loss {
    result.losses.has(loss) == rules.has_loss(present, plan, loss)
  }

  var forecast = Forecast { present, changes: Site.new() }
  var findings = Findings {}, suspects = Set<Field>()
  for index, bundle in plan {
    invariant every field: Field {
      forecast.cell(field) == rules.cell_in(present, plan, index, field)
    }

    invariant every loss: Loss {
      findings.losses.has(loss)
        == any earlier in 0..index { rules.loses_at(present, plan, earlier, loss) }
    }

    invariant if rules.links_hold(present, plan) { findings.broken_links.is_empty() }
    invariant if rules.links_hold_in(present, plan, 0) and findings.broken_links.is_empty() {
      every link: Field {
        if forecast.is_broken(link) { suspects.has(link) }
      }
        and every count in 0..=index {
          if rules.is_visible(plan, count) { rules.links_hold_in(present, plan, count) }
        }
    }

    findings.losses += forecast.lost_to(bundle)
    forecast.add_suspects(bundle, edit suspects)
    spec before = forecast
    forecast.apply(bundle)
    prove every field: Field {
      forecast.cell(field) == rules.cell_in(present, plan, index + 1, field)
    }

    prove every loss: Loss {
      before.loses(bundle, loss) == rules.loses_at(present, plan, index, loss)
    }

    prove every link: Field {
      forecast.is_broken(link) == rules.is_broken(present, plan, index + 1, link)
    }

    prove every link: Field {
      if forecast.is_broken(link) {
        before.is_broken(link)
          or before.might_break(bundle, link, link)
          or before.might_break(bundle, Field { page: link.page }, link)
          or (before.cell(link) is some(cell)
            and cell.value is some(page)
            and before.might_break(bundle, Field { page }, link))
      }
    }

    if index + 1 == plan.size or plan[index + 1].at != bundle.at {
      findings.broken_links += forecast.broken_among(suspects, bundle.at)
      suspects = Set()
    }
  }

  findings
}

// Looks at every link, where `review` looks only at those that a plan touches.
pub fn has_broken_link(present: Site) -> Bool {
  claim result == not rules.links_hold_in(present, [], 0)

  forecast = Forecast { present, changes: Site.new() }
  prove every link: Field {
    forecast.is_broken(link) == rules.is_broken(present, [], 0, link)
  }

  for link, _ in present.cells {
    if forecast.broken_target(link) is not none { return true }
  }

  false
}

// Looks at the edits that this version made in the bundle at `index`, up to its edit of `stop_at`.
// Returns a page or a link that they remove, or a page that they put a link on, which won't be
// there at the bundle's time. That's most likely a typo, and a mistyped withdrawal mustn't be
// reported as done.
pub fn find_missing(
  present: Site,
  plan: [Bundle],
  index: Int,
  version: Int,
  stop_at: Field?,
) -> Field? {
  bundle = plan[index]

  // An amended bundle may be followed by others that come out together with it.
  due = plan.partition_point(other => other.at <= bundle.at)
  for field, value in bundle.writes {
    if field == stop_at { break }
    if bundle.origin(field).version != version { continue }
    if value is none {
      if not has_value_after(present, plan[..index], field) { return field }
    } else if field.slot is not none {
      page = Field { page: field.page }
      if not has_value_after(present, plan[..due], page) { return page }
    }
  }

  none
}

fn has_value_after(present: Site, plan: [Bundle], field: Field) -> Bool {
  if plan.last_where(bundle => bundle.writes.has(field)) is some(writer) {
    return writer.writes[field] is not none
  }

  present.cells.get(field) is some(cell) and cell.value is not none
}
