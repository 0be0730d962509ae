// Plays a plan forward from the present site, one bundle at a time, without copying the site.
import ./overwrites { Loss, Overwrite }
import ./rules
import ./site { Bundle, Cell, Field, Site, written }

// A future site, kept as its differences from the present one.
pub type Forecast { pub readonly present: read Site, changes: Map<Field, Cell> = Map() }

pub fn Forecast.cell(self, field: Field) -> read Cell? {
  @changes.get(field) else @present.cells.get(field)
}

pub fn Forecast.is_published(self, page: Str) -> Bool {
  @cell(Field { page }) is some(cell) and cell.value is not none
}

pub spec fn Forecast.is_broken(self, link: Field) -> Bool {
  link.slot is not none
    and @is_published(link.page)
    and @cell(link) is some(cell)
    and cell.value is some(target)
    and not @is_published(target)
}

// Returns the unpublished page that this field links to, if a reader could see that link.
pub fn Forecast.broken_target(self, field: Field) -> Text? {
  claim (result is not none) == @is_broken(field)

  if field.slot is none or not @is_published(field.page) { return none }
  target = try (try @cell(field)).value
  if @is_published(target) { none } else { target }
}

// A write flips a page if it publishes one that isn't published, or withdraws one that is.
pub fn Forecast.is_flipped_by(self, field: Field, value: Text?) -> Bool {
  field.slot is none and @is_published(field.page) != (value is not none)
}

pub spec fn Forecast.loses(self, bundle: Bundle, loss: Loss) -> Bool {
  rules.loses(bundle, @cell(loss.overwrite.field), loss)
}

// Where a field has two losses, the direct one is first.
pub fn Forecast.lost_to(self, bundle: Bundle) -> List<Loss> {
  claim every loss: Loss { result.has(loss) == @loses(bundle, loss) }

  var losses = List<Loss>()
  for field, value in bundle.writes {
    invariant every loss: Loss {
      losses.has(loss) == (@loses(bundle, loss) and not _rest.has(loss.overwrite.field))
    }

    cell = @cell(field) else continue
    if cell.value == value { continue }
    origin = bundle.origin(field)
    if cell.origin.is_protected_from(origin) {
      losses.push(Loss { overwrite: Overwrite.of(bundle, cell.origin, field), kind: :direct })
    }

    if cell.displaced is some(newest)
        and newest.origin.is_protected_from(origin)
        and newest.wrote != value {
      losses.push(Loss { overwrite: Overwrite.of(bundle, newest.origin, field), kind: :indirect })
    }
  }

  losses
}

fn Forecast.apply(edit self, bundle: Bundle) {
  claim every field: Field {
    @cell(field) == match bundle.writes.get(field) {
      some(value) => some(written(bundle.origin(field), (old self).cell(field), value))
      none => (old self).cell(field)
    }
  }

  for field, value in bundle.writes {
    @changes[field] = bundle.write_over(field, @cell(field), value)
  }
}

// A pass through a plan, which is in the order of release. It has played the first `count` bundles.
pub type Walk {
  pub readonly forecast: Forecast,
  pub readonly plan: [Bundle],
  pub readonly count: Int,
}
  claim 0 <= @count <= @plan.size
  claim every field: Field {
    @forecast.cell(field) == rules.cell_in(@forecast.present, @plan, @count, field)
  }

pub fn Walk.new(present: Site, plan: [Bundle]) -> Walk {
  var forecast = Forecast { present }
  forecast.changes.reserve(plan.size)
  Walk { forecast, plan, count: 0 }
}

// Plays the next bundle.
pub fn Walk.advance(edit self) {
  proved require @count < @plan.size

  @forecast.apply(@plan[@count])
  @count += 1
}

// Bundles with the same time come out together, so links are only judged after the last of them.
pub fn Walk.is_visible(self) -> Bool {
  claim result == rules.is_visible(@plan, @count)

  last = @plan.get(@count - 1) else return true
  @plan.get(@count)?.at != last.at
}
