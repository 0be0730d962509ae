// An index of the waiting bundles by the pages that they write. Every command replays every
// `replace`, so finding what one was made on mustn't take a search of the schedule.
import sorted { SortedSet }
import ./schedule { Place, Schedule }
import ./site { Field }
import ./transaction { Transaction }

// It's brought up to date only when it's asked, so a bundle that's merely added, moved or released
// costs the same whatever its size. Until then, `writes` may have some that have gone.
pub type Writers { writes: SortedSet<(Text, Place)> = SortedSet.new(), unread: Set<Place> = Set() }

pub fn Writers.new() -> Writers { Writers {} }

// `plan` is the schedule that the transaction left.
pub fn Writers.record(edit self, transaction: Transaction, plan: Schedule, now: Moment) {
  for step in transaction.steps {
    if step is :move(bundle, _) and plan.place_of(bundle) is some(place) { @unread.add(place) }
    if step is :amend(made) and plan.place_of(made.bundle) is some(place) {
      @add(made.field, place)
    }
  }

  if plan.place_of(transaction.name) is some(place) and place.0 > now { @unread.add(place) }
}

fn Writers.add(edit self, field: Field, place: Place) {
  if field.slot is none { _ = @writes.add((field.page, place)) }
}

// Returns the name of the last bundle ahead of that place which writes the page's text.
pub fn Writers.last_before(edit self, end: Place, page: Field, plan: Schedule) -> Text? {
  for place in replace(edit @unread, Set()) {
    bundle = plan.at(place) else continue
    for field, _ in bundle.writes { @add(field, place) }
  }

  loop {
    last = copy try @writes.iter().less_than((page.page, end)).descending().first()
    if last.0 != page.page { return none }
    if plan.at(last.1) is some(bundle) and bundle.writes.has(page) { return bundle.name }
    _ = @writes.remove(last)
  }
}
