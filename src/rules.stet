// What it means for a plan to be safe. These definitions are only for proofs, so they can speak of
// every field in every state. State `count` is the present site after the plan's first `count`
// bundles.
import ./overwrites { Loss, Overwrite }
import ./site { Bundle, Cell, Field, Origin, Site, cell_after, is_newer, is_protected }

pub spec fn cell_in(present: Site, plan: [Bundle], count: Int, field: Field) -> Cell? {
  cell_after(present.cells.get(field), field, plan, count)
}

pub spec fn is_published(present: Site, plan: [Bundle], count: Int, page: Text) -> Bool {
  cell_in(present, plan, count, Field { page }) is some(cell) and cell.value is not none
}

pub spec fn is_broken(present: Site, plan: [Bundle], count: Int, link: Field) -> Bool {
  link.slot is not none
    and is_published(present, plan, count, link.page)
    and cell_in(present, plan, count, link) is some(cell)
    and cell.value is some(target)
    and not is_published(present, plan, count, target)
}

// Nobody can see the state between two bundles that have the same time.
pub spec fn is_visible(plan: [Bundle], count: Int) -> Bool {
  count <= 0 or count >= plan.size or plan[count - 1].at != plan[count].at
}

pub spec fn links_hold_in(present: Site, plan: [Bundle], count: Int) -> Bool {
  every link: Field { not is_broken(present, plan, count, link) }
}

// No present or scheduled state links to an unpublished story.
pub spec fn links_hold(present: Site, plan: [Bundle]) -> Bool {
  every count in 0..=plan.size {
    if is_visible(plan, count) { links_hold_in(present, plan, count) }
  }
}

// The overwrite names this bundle and exactly this correction, which was made after the bundle's
// write of that field.
pub spec fn is_over(overwrite: Overwrite, bundle: Bundle, correction: Origin) -> Bool {
  is_protected(correction, bundle.origin(overwrite.field))
    and overwrite.bundle == bundle.name
    and overwrite.correction == correction.transaction
    and overwrite.host == correction.host?.name
}

// The bundle at `index` changes a value that was made after it.
pub spec fn overwrites(present: Site, plan: [Bundle], index: Int, overwrite: Overwrite) -> Bool {
  plan.get(index) is some(bundle)
    and cell_in(present, plan, index, overwrite.field) is some(before)
    and cell_in(present, plan, index + 1, overwrite.field) is some(after)
    and after.value != before.value
    and is_over(overwrite, bundle, before.origin)
}

// A scheduled write never directly replaces a later-made correction without someone confirming it.
pub spec fn corrections_hold(present: Site, plan: [Bundle], confirmed: Set<Overwrite>) -> Bool {
  every index in 0..plan.size {
    every overwrite: Overwrite {
      if overwrites(present, plan, index, overwrite) { confirmed.has(overwrite) }
    }
  }
}

// The bundle changes a field that holds `before`, against a correction that was made after it.
pub spec fn loses(bundle: Bundle, before: Cell?, loss: Loss) -> Bool {
  cell = before else return false
  value = bundle.writes.get(loss.overwrite.field) else return false
  cell.value != value and match loss.kind {
    :direct => is_over(loss.overwrite, bundle, cell.origin)
    :indirect => cell.displaced is some(newest)
      and newest.wrote != value
      and is_over(loss.overwrite, bundle, newest.origin)
    :swap => false
  }
}

pub spec fn loses_at(present: Site, plan: [Bundle], index: Int, loss: Loss) -> Bool {
  plan.get(index) is some(bundle)
    and loses(bundle, cell_in(present, plan, index, loss.overwrite.field), loss)
}

pub spec fn has_loss(present: Site, plan: [Bundle], loss: Loss) -> Bool {
  any index in 0..plan.size { loses_at(present, plan, index, loss) }
}

// Of the first `count` bundles that write the field, the one whose write was made last.
pub spec fn newest_writer(history: [Bundle], count: Int, field: Field) -> Bundle? {
  claim if result is some(newest) { newest.writes.has(field) }
  claim if count <= history.size {
    every index in 0..count {
      if history[index].writes.has(field) {
        result is some(newest) and not is_newer(history[index].origin(field), newest.origin(field))
      }
    }
  }

  if count <= 0 or count > history.size { return none }
  earlier = newest_writer(history, count - 1, field)
  last = history[count - 1]
  if not last.writes.has(field) { return earlier }
  if earlier is some(newest) and is_newer(newest.origin(field), last.origin(field)) {
    earlier
  } else {
    last
  }
}

// The harm, told from all of a store's bundles in order of effect: one of them changes a field that
// was corrected after it was made, and to something other than the newest correction.
pub spec fn undoes(history: [Bundle], index: Int, overwrite: Overwrite) -> Bool {
  history.get(index) is some(bundle)
    and bundle.writes.get(overwrite.field) is some(value)
    and cell_after(none, overwrite.field, history, index) is some(before)
    and before.value != value
    and newest_writer(history, index, overwrite.field) is some(correction)
    and correction.writes.get(overwrite.field) != some(value)
    and is_over(overwrite, bundle, correction.origin(overwrite.field))
}

pub spec fn has_undoing(history: [Bundle], overwrite: Overwrite) -> Bool {
  any index in 0..history.size { undoes(history, index, overwrite) }
}

// What a cell remembers as its newest write is the newest in the whole history.
proof fn cell_knows_newest(history: [Bundle], count: Int, field: Field) {
  require 0 <= count <= history.size

  claim match cell_after(none, field, history, count) {
    none => newest_writer(history, count, field) is none
    some(cell) => newest_writer(history, count, field) is some(writer)
      and writer.writes.get(field) == some(cell.newest().wrote)
      and writer.origin(field) == cell.newest().origin
      and not is_newer(cell.origin, writer.origin(field))
  }

  if count > 0 { cell_knows_newest(history, count - 1, field) }
}

// Whatever a plan would undo is among its losses, and each indirect loss undoes something.
pub proof fn undoings_are_losses(
  released: [Bundle],
  present: Site,
  plan: [Bundle],
  overwrite: Overwrite,
) {
  require present.cells.get(overwrite.field)
    == cell_after(none, overwrite.field, released, released.size)

  spec history = released + plan
  spec direct = Loss { overwrite, kind: :direct }
  spec indirect = Loss { overwrite, kind: :indirect }
  claim if has_undoing(history, overwrite) {
    has_undoing(released, overwrite)
      or has_loss(present, plan, direct)
      or has_loss(present, plan, indirect)
  }

  claim if has_undoing(released, overwrite) or has_loss(present, plan, indirect) {
    has_undoing(history, overwrite)
  }

  prove every index in 0..plan.size {
    cell_in(present, plan, index, overwrite.field)
      == cell_after(none, overwrite.field, history, released.size + index)
  }

  prove every index in 0..plan.size {
    if loses_at(present, plan, index, indirect) {
      undoes(history, released.size + index, overwrite)
    }
  } by {
    cell_knows_newest(history, released.size + index, overwrite.field)
  }

  prove every index in released.size..history.size {
    if undoes(history, index, overwrite) {
      loses_at(present, plan, index - released.size, direct)
        or loses_at(present, plan, index - released.size, indirect)
    }
  } by {
    cell_knows_newest(history, index, overwrite.field)
  }
}

// The plan's direct losses are exactly its overwrites.
pub proof fn direct_losses(present: Site, plan: [Bundle], confirmed: Set<Overwrite>) {
  claim corrections_hold(present, plan, confirmed) == every loss: Loss {
    if loss.kind is :direct and has_loss(present, plan, loss) { confirmed.has(loss.overwrite) }
  }

  prove every index in 0..plan.size {
    every overwrite: Overwrite {
      overwrites(present, plan, index, overwrite)
        == loses_at(present, plan, index, Loss { overwrite, kind: :direct })
    }
  }
}

// Releasing the first `done` bundles of a safe plan leaves a safe plan, so time passing needs no
// check.
pub proof fn release_is_safe(
  before: Site,
  plan: [Bundle],
  done: Int,
  after: Site,
  confirmed: Set<Overwrite>,
) {
  require 0 <= done <= plan.size, is_visible(plan, done)
  require every field: Field { after.cells.get(field) == cell_in(before, plan, done, field) }
  require links_hold(before, plan), corrections_hold(before, plan, confirmed)

  claim links_hold(after, plan[done..])
  claim corrections_hold(after, plan[done..], confirmed)

  rest = plan[done..]
  prove every count in 0..=rest.size {
    every field: Field {
      cell_in(after, rest, count, field) == cell_in(before, plan, done + count, field)
    }
  }
}
