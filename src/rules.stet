// What it means for a plan to be safe. These definitions are only for proofs, so they can speak of
// every field in every state. State `count` is the present site after the plan's first `count`
// bundles.
import ./forecast { Overwrite }
import ./site { Bundle, Cell, Field, Site, cell_after }

pub spec fn cell_in(present: Site, plan: [Bundle], count: Int, field: Field) -> Cell? {
  cell_after(present.cells.get(field), field, plan, count)
}

pub spec fn is_published(present: Site, plan: [Bundle], count: Int, page: Text) -> Bool {
  cell_in(present, plan, count, Field { page }) is some(cell) and cell.value is not none
}

pub spec fn is_broken(present: Site, plan: [Bundle], count: Int, link: Field) -> Bool {
  link.slot is not none
    and is_published(present, plan, count, link.page)
    and cell_in(present, plan, count, link) is some(cell)
    and cell.value is some(target)
    and not is_published(present, plan, count, target)
}

// Nobody can see the state between two bundles that have the same time.
pub spec fn is_visible(plan: [Bundle], count: Int) -> Bool {
  count <= 0 or count >= plan.size or plan[count - 1].at != plan[count].at
}

pub spec fn links_hold_in(present: Site, plan: [Bundle], count: Int) -> Bool {
  every link: Field { not is_broken(present, plan, count, link) }
}

// No present or scheduled state links to an unpublished story.
pub spec fn links_hold(present: Site, plan: [Bundle]) -> Bool {
  every count in 0..=plan.size {
    if is_visible(plan, count) { links_hold_in(present, plan, count) }
  }
}

// The bundle at `index` changes a value that was made after it.
pub spec fn overwrites(present: Site, plan: [Bundle], index: Int, overwrite: Overwrite) -> Bool {
  plan.get(index) is some(bundle)
    and cell_in(present, plan, index, overwrite.field) is some(before)
    and cell_in(present, plan, index + 1, overwrite.field) is some(after)
    and after.value != before.value
    and before.version > bundle.version
    and overwrite.bundle == bundle.name
    and overwrite.correction == before.bundle
}

// A scheduled write never replaces a later-made correction without someone confirming it.
pub spec fn corrections_hold(present: Site, plan: [Bundle], confirmed: Set<Overwrite>) -> Bool {
  every index in 0..plan.size {
    every overwrite: Overwrite {
      if overwrites(present, plan, index, overwrite) { confirmed.has(overwrite) }
    }
  }
}

// Of the first `count` bundles that write the field, the one that was made last.
pub spec fn newest_writer(history: [Bundle], count: Int, field: Field) -> Bundle? {
  claim if result is some(newest) { newest.writes.has(field) }
  claim if count <= history.size {
    every index in 0..count {
      if history[index].writes.has(field) {
        result is some(newest) and newest.version >= history[index].version
      }
    }
  }

  if count <= 0 or count > history.size { return none }
  earlier = newest_writer(history, count - 1, field)
  last = history[count - 1]
  if not last.writes.has(field) { return earlier }
  if earlier is some(newest) and newest.version > last.version { earlier } else { last }
}

// The harm, told from all of a store's bundles in order of effect: one of them changes a field that
// was corrected after it was made, and to something other than the newest correction.
pub spec fn undoes(history: [Bundle], index: Int, overwrite: Overwrite) -> Bool {
  history.get(index) is some(bundle)
    and bundle.writes.get(overwrite.field) is some(value)
    and cell_after(none, overwrite.field, history, index) is some(before)
    and before.value != value
    and newest_writer(history, index, overwrite.field) is some(correction)
    and correction.version > bundle.version
    and correction.writes.get(overwrite.field) != some(value)
    and overwrite.bundle == bundle.name
    and overwrite.correction == correction.name
}

pub spec fn has_undoing(history: [Bundle], overwrite: Overwrite) -> Bool {
  any index in 0..history.size { undoes(history, index, overwrite) }
}

// Releasing the first `done` bundles of a safe plan leaves a safe plan, so time passing needs no
// check.
pub proof fn release_is_safe(
  before: Site,
  plan: [Bundle],
  done: Int,
  after: Site,
  confirmed: Set<Overwrite>,
) {
  require 0 <= done <= plan.size, is_visible(plan, done)
  require every field: Field { after.cells.get(field) == cell_in(before, plan, done, field) }
  require links_hold(before, plan), corrections_hold(before, plan, confirmed)

  claim links_hold(after, plan[done..])
  claim corrections_hold(after, plan[done..], confirmed)

  rest = plan[done..]
  prove every count in 0..=rest.size {
    every field: Field {
      cell_in(after, rest, count, field) == cell_in(before, plan, done + count, field)
    }
  }
}
