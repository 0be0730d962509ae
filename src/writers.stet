// Finds the last bundle that writes a field. `last_writer` says which one that is, and there's a
// search for each form that the bundles come in: a list, a schedule, and an index of a schedule.
//
// A `replace` gets its text from `Schedule.last_writer` and its tie from `Writers.last_before`, so
// those two must agree, or it would carry one bundle's story while tied to another. The first is
// proved, and writers.tests compares the second with it.
part of schedule

// The index of the last of the first `count` bundles that writes the field.
pub spec fn last_writer(plan: [Bundle], count: Int, field: Field) -> Int? {
  decreases count
  claim if result is some(index) {
    0 <= index < count <= plan.size and plan[index].writes.has(field)
  }

  claim if count <= plan.size {
    every later in (result else -1) + 1..count { not plan[later].writes.has(field) }
  }

  if (try plan.get(count - 1)).writes.has(field) {
    count - 1
  } else {
    last_writer(plan, count - 1, field)
  }
}

// The field has a value once all of the plan has come out.
pub fn has_value_after(present: Site, plan: [Bundle], field: Field) -> Bool {
  claim result == match last_writer(plan, plan.size, field) {
    some(index) => plan[index].writes[field] is not none
    none => present.cells.get(field) is some(cell) and cell.value is not none
  }

  if plan.last_where(bundle => bundle.writes.has(field)) is some(writer) {
    return writer.writes[field] is not none
  }

  present.cells.get(field) is some(cell) and cell.value is not none
}

// Of the bundles that are due by this moment, returns the last that writes the field.
pub fn Schedule.last_writer(self, field: Field, moment: Moment) -> read Bundle? {
  spec due = due_by(@bundles, moment)
  claim match last_writer(@bundles, due, field) {
    some(index) => result is some(writer) and identical(writer, @bundles[index])
    none => result is none
  }

  proof splits_after(self, moment)
  for entry in @queue.iter().less_than((moment, @next_turn)).descending() {
    invariant _rest.is_valid() and _rest.is_reversed() and _rest.entries().size <= due
    invariant identical(_rest.entries(), @queue.entries()[.._rest.entries().size])
    invariant every later in _rest.entries().size..due { not @bundles[later].writes.has(field) }

    if entry.value.writes.has(field) { return entry.value }
  }

  none
}

// An index of the waiting bundles by the pages that they write. Every command replays every
// `replace`, so finding what one was made on mustn't take a search of the schedule.
//
// It's brought up to date only when it's asked, so a bundle that's merely added, moved or released
// costs the same whatever its size. Until then, `writes` may have some that have gone.
pub type Writers { writes: SortedSet<(Text, Place)> = SortedSet.new(), unread: Set<Place> = Set() }

pub fn Writers.new() -> Writers { Writers {} }

// `plan` is the schedule that the transaction left.
pub fn Writers.record(edit self, transaction: Transaction, plan: Schedule, now: Moment) {
  for step in transaction.steps {
    if step is :move(bundle, _) and plan.place_of(bundle) is some(place) { @unread.add(place) }
    if step is :amend(made) and plan.place_of(made.bundle) is some(place) {
      @add(made.field, place)
    }
  }

  if plan.place_of(transaction.name) is some(place) and place.0 > now { @unread.add(place) }
}

fn Writers.add(edit self, field: Field, place: Place) {
  if field.slot is none { _ = @writes.add((field.page, place)) }
}

// Returns the name of the last bundle ahead of that place which writes the page's text.
pub fn Writers.last_before(edit self, end: Place, page: Field, plan: Schedule) -> Text? {
  for place in replace(edit @unread, Set()) {
    bundle = plan.at(place) else continue
    for field, _ in bundle.writes { @add(field, place) }
  }

  loop {
    last = copy try @writes.iter().less_than((page.page, end)).descending().first()
    if last.0 != page.page { return none }
    if plan.at(last.1) is some(bundle) and bundle.writes.has(page) { return bundle.name }
    _ = @writes.remove(last)
  }
}
