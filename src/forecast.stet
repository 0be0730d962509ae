// Plays the waiting bundles forward from the present site, and reports what would go wrong. The
// work grows with what's waiting and the links that it touches, and not with the size of the site.
import ./site { Bundle, Cell, Field, Site }

// From `at` on, a published page would link to `target`, which wouldn't be published.
pub data BrokenLink { at: Moment, link: Field, target: Text }

// `bundle` would replace what `correction` put in `field`, though the correction was made after it.
pub data Overwrite { bundle: Text, correction: Text, field: Field }

pub data Findings { broken_links: List<BrokenLink> = [], overwrites: List<Overwrite> = [] }

pub fn Findings.is_empty(self) -> Bool { @broken_links.is_empty() and @overwrites.is_empty() }

// A future site, kept as its differences from the present one.
type Forecast { present: read Site, changes: Site }

fn Forecast.cell(self, field: Field) -> read Cell? {
  @changes.cells.get(field) else @present.cells.get(field)
}

fn Forecast.is_published(self, page: Str) -> Bool {
  @cell(Field { page }) is some(cell) and cell.value is not none
}

// Returns the unpublished page that this field links to, if a reader could see that link.
fn Forecast.broken_target(self, field: Field) -> Text? {
  if field.slot is none or not @is_published(field.page) { return none }
  target = try (try @cell(field)).value
  if @is_published(target) { none } else { target }
}

// Adds the links that the bundle might break: those that it writes, and those on or to a page that
// it publishes or withdraws.
fn Forecast.add_suspects(self, bundle: Bundle, edit suspects: Set<Field>) {
  for field, value in bundle.writes {
    if field.slot is not none {
      suspects.add(field)
    } else if @is_published(field.page) != (value is not none) {
      if @present.mentions.get(field.page) is some(links) { suspects.add_all(links) }
      if @changes.mentions.get(field.page) is some(links) { suspects.add_all(links) }
    }
  }
}

fn Forecast.broken_among(self, suspects: Set<Field>, at: Moment) -> List<BrokenLink> {
  var broken = List<BrokenLink>()
  for link in suspects {
    if @broken_target(link) is some(target) { broken.push(BrokenLink { at, link, target }) }
  }

  broken
}

fn Forecast.overwritten_by(self, bundle: Bundle) -> List<Overwrite> {
  var overwrites = List<Overwrite>()
  for field, value in bundle.writes {
    if @cell(field) is some(cell) and cell.version > bundle.version and cell.value != value {
      overwrites.push(Overwrite { bundle: bundle.name, correction: cell.bundle, field })
    }
  }

  overwrites
}

fn Forecast.apply(edit self, bundle: Bundle) {
  for field, value in bundle.writes { @changes.put(field, bundle.write_over(@cell(field), value)) }
}

// `plan` is in the order of release. Bundles with the same time come out together, so links are
// only judged after the last of them.
pub fn review(present: Site, plan: [Bundle]) -> Findings {
  var forecast = Forecast { present, changes: Site.new() }
  var findings = Findings {}, suspects = Set<Field>()
  for index, bundle in plan {
    findings.overwrites += forecast.overwritten_by(bundle)
    forecast.add_suspects(bundle, edit suspects)
    forecast.apply(bundle)
    if index + 1 == plan.size or plan[index + 1].at != bundle.at {
      findings.broken_links += forecast.broken_among(suspects, bundle.at)
      suspects = Set()
    }
  }

  findings
}

// Returns a page or a link that the bundle with this version removes, or a page that it puts a link
// on, which won't be there at its time. That's most likely a typo, and a mistyped withdrawal
// mustn't be reported as done.
pub fn find_missing(present: Site, plan: [Bundle], version: Int) -> Field? {
  index = try plan.find_where(bundle => bundle.version == version)
  for field, value in plan[index].writes {
    if value is none {
      if not has_value_after(present, plan[..index], field) { return field }
    } else {
      page = Field { page: field.page }
      if not has_value_after(present, plan[..index + 1], page) { return page }
    }
  }

  none
}

fn has_value_after(present: Site, plan: [Bundle], field: Field) -> Bool {
  if plan.last_where(bundle => bundle.writes.has(field)) is some(writer) {
    return writer.writes[field] is not none
  }

  present.cells.get(field) is some(cell) and cell.value is not none
}
