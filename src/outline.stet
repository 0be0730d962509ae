// A summary of the waiting bundles. It shows that most new bundles are safe without playing the
// schedule forward, so a script's time doesn't grow with its length times the schedule's.
import ./overwrites { Loss, Overwrite }
import ./rules { cell_in }
import ./schedule { Schedule, due_by, is_in_order }
import ./site { Bundle, Field, Site, written }
import ./transaction { Commit }

// When the waiting bundles first and last write a field, and whether any of them removes it.
data Span { first: Moment, last: Moment, has_removal: Bool }

// `linked` has the pages at both ends of each waiting link.
pub type Outline { spans: Map<Field, Span>, linked: Set<Text> }

spec fn Outline.has_write(self, field: Field, value: Text?, at: Moment) -> Bool {
  @spans.get(field) is some(span) and span.first <= at <= span.last and match value {
    none => span.has_removal
    some(target) => field.slot is none or (@linked.has(field.page) and @linked.has(target))
  }
}

pub spec fn Outline.describes(self, plan: [Bundle]) -> Bool {
  has_all = every bundle in plan {
    every field, value in bundle.writes { @has_write(field, value, bundle.at) }
  }

  has_all and every field, span in @spans {
    any bundle in plan { bundle.writes.has(field) and bundle.at <= span.first }
  }
}

pub fn Outline.of(plan: [Bundle]) -> Outline {
  claim result.describes(plan)

  var built = Outline { spans: Map(), linked: Set() }
  built.spans.reserve(plan.size)
  for index, bundle in plan {
    invariant built.describes(plan[..index])

    built.add(bundle)
  }

  built
}

// Keeps up with a commit that has left these bundles waiting.
pub fn Outline.follow(edit self, commit: Commit, version: Int, waiting: Schedule) {
  claim every was: List<Bundle> {
    if (old self).describes(was) and leaves(commit, version, was, waiting.bundles) {
      @describes(waiting.bundles)
    }
  }

  if not commit.only_adds() {
    self = Outline.of(waiting.list())
    return
  }

  own = commit.own_bundle(version)
  if own.at > commit.made_at { @add(own) }  // Otherwise it has been released already.

  // The other bundles are as they were. Saying so shortens the claim's search.
  prove every was: List<Bundle> {
    place = due_by(was, own.at)
    added = if own.at > commit.made_at { was[..place] + [own] + was[place..] } else { was }
    if leaves(commit, version, was, waiting.bundles) { identical(waiting.bundles, added) }
  }
}

// None of `was` was due, and `rest` is still waiting after the commit.
spec fn leaves(commit: Commit, version: Int, was: [Bundle], rest: [Bundle]) -> Bool {
  (every bundle in was { bundle.at > commit.made_at })
    and schedule.planned(was, commit, version) is some(plan)
    and identical(rest, plan[due_by(plan, commit.made_at)..])
}

fn Outline.add(edit self, bundle: Bundle) {
  claim every field, value in bundle.writes { @has_write(field, value, bundle.at) }
  claim every page in old @linked { @linked.has(page) }
  claim every field: Field {
    @spans.get(field) == match bundle.writes.get(field) {
      some(value) => some(widened((old @spans).get(field), bundle.at, value is none))
      none => (old @spans).get(field)
    }
  }

  for field, value in bundle.writes {
    @spans[field] = widened(@spans.get(field), bundle.at, value is none)
    if field.slot is not none and value is some(target) {
      @linked.add(field.page)
      @linked.add(target)
    }
  }
}

fn widened(span: Span?, at: Moment, is_removal: Bool) -> Span {
  Span { first, last, has_removal } = span
    else return Span { first: at, last: at, has_removal: is_removal }

  Span { first: min(first, at), last: max(last, at), has_removal: has_removal or is_removal }
}

// Returns what a preview of that moment would have in the field. The search starts from the field's
// last write, and not from the end of a long schedule.
pub fn Outline.value_at(self, present: Site, plan: Schedule, field: Field, at: Moment) -> Text? {
  proved require @describes(plan.bundles)
  claim result == value_in(present, plan.bundles, due_by(plan.bundles, at), field)

  if @spans.get(field) is some(span) and span.first <= at {
    if plan.last_writer(field, min(at, span.last)) is some(writer) { return writer.writes[field] }
  }

  (try present.cells.get(field)).value
}

// The field has a value at that moment, and always will.
fn Outline.stays(self, present: Site, field: Field, at: Moment) -> Bool {
  has_value = present.cells.get(field) is some(cell) and cell.value is not none
  span = @spans.get(field) else return has_value
  not span.has_removal and (has_value or span.first <= at)
}

fn Outline.stays_published(self, present: Site, bundle: Bundle, page: Text) -> Bool {
  value = bundle.writes.get(Field { page }) else return @stays(present, Field { page }, bundle.at)
  value is not none
}

// Some link, now or later, may be on the page or lead to it.
fn Outline.has_links(self, present: Site, page: Text) -> Bool {
  @linked.has(page) or present.mentions.has(page)
}

fn Outline.clears_write(self, present: Site, bundle: Bundle, field: Field, value: Text?) -> Bool {
  if @spans.get(field) is some(span) and span.last > bundle.at { return false }
  is_there = @stays(present, field, bundle.at)
  if field.slot is not none {
    target = value else return is_there
    return @stays_published(present, bundle, field.page)
      and @stays_published(present, bundle, target)
  }

  has_links = @has_links(present, field.page)
  if value is none { is_there and not has_links } else { is_there or not has_links }
}

// Returns true if a newly made bundle is sure to be safe: nothing after it writes its fields, its
// links are between pages that stay, no link has to do with a page that it brings or takes away,
// and what it removes is there. False means only that the schedule has to be played forward.
pub fn Outline.clears(self, present: Site, bundle: Bundle) -> Bool {
  bundle.writes.all((field, value) => @clears_write(present, bundle, field, value))
}

// What a field holds after the plan's first `count` bundles.
pub spec fn value_in(present: Site, plan: [Bundle], count: Int, field: Field) -> Text? {
  (try cell_in(present, plan, count, field)).value
}

// A field's value comes from one of the bundles, or else none of them wrote it.
proof fn value_has_source(present: Site, plan: [Bundle], count: Int, field: Field) {
  require 0 <= count <= plan.size

  claim (any index in 0..count {
    plan[index].writes.get(field) == some(value_in(present, plan, count, field))
  })
    or (cell_in(present, plan, count, field) == present.cells.get(field)
      and every index in 0..count { not plan[index].writes.has(field) })

  if count > 0 { value_has_source(present, plan, count - 1, field) }
}

// If no later bundle writes its fields, a new bundle at `place` changes just those from then on.
proof fn insertion(
  present: Site,
  was: [Bundle],
  place: Int,
  bundle: Bundle,
  count: Int,
  field: Field,
) {
  require 0 <= place <= was.size, 0 <= count <= was.size + 1
  require if bundle.writes.has(field) {
    every index in place..was.size { not was[index].writes.has(field) }
  }

  claim cell_in(present, was[..place] + [bundle] + was[place..], count, field)
    == if count <= place {
      cell_in(present, was, count, field)
    } else if bundle.writes.get(field) is some(value) {
      some(written(bundle.origin(field), cell_in(present, was, place, field), value))
    } else {
      cell_in(present, was, count - 1, field)
    }

  if count > 0 { insertion(present, was, place, bundle, count - 1, field) }
}

// Adding a cleared bundle to a safe plan leaves a safe plan, if all that's in its way is older.
pub proof fn cleared_is_safe(
  summary: Outline,
  present: Site,
  was: [Bundle],
  bundle: Bundle,
  confirmed: Set<Overwrite>,
) {
  require summary.describes(was), is_in_order(was), summary.clears(present, bundle)
  require bundle.amended is none
  require rules.links_hold(present, was), rules.corrections_hold(present, was, confirmed)
  require every field: Field {
    if cell_in(present, was, due_by(was, bundle.at), field) is some(cell) {
      cell.origin.version < bundle.version and cell.newest().origin.version < bundle.version
    }
  }

  spec place = due_by(was, bundle.at)
  spec plan = was[..place] + [bundle] + was[place..]
  claim rules.links_hold(present, plan)
  claim rules.corrections_hold(present, plan, confirmed)
  claim every loss: Loss {
    if rules.has_loss(present, plan, loss) { rules.has_loss(present, was, loss) }
  }

  prove every count in 0..=plan.size {
    every field: Field {
      cell_in(present, plan, count, field)
        == if count <= place {
          cell_in(present, was, count, field)
        } else if bundle.writes.get(field) is some(value) {
          some(written(bundle.origin(field), cell_in(present, was, place, field), value))
        } else {
          cell_in(present, was, count - 1, field)
        }
    }
  } by {
    insertion(present, was, place, bundle, count, field)
  }

  prove every index in 0..plan.size {
    every loss: Loss {
      if rules.loses_at(present, plan, index, loss) {
        rules.loses_at(present, was, if index < place { index } else { index - 1 }, loss)
      }
    }
  }

  prove every count in place..=was.size {
    every field: Field {
      if summary.stays(present, field, bundle.at) {
        value_in(present, was, count, field) is not none
      }
    }
  } by {
    value_has_source(present, was, count, field)
  }

  prove every count in place..=was.size {
    every link: Field {
      if link.slot is not none and value_in(present, was, count, link) is some(target) {
        summary.has_links(present, link.page) and summary.has_links(present, target)
      }
    }
  } by {
    value_has_source(present, was, count, link)
  }

  prove every count in place..=was.size {
    every link: Field {
      if rules.is_broken(present, plan, count + 1, link) {
        rules.is_broken(present, was, count, link)
      }
    }
  }
}
