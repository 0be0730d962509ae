// Decides whether a commit, or a whole store that has just been replayed, keeps the rules. The
// order of the checks decides which of several faults a refusal reports.
import ./broken_links
import ./overwrites { Loss }
import ./resolution { FailedEdit }
import ./review { Review }
import ./rules
import ./schedule { Schedule, has_value_after }
import ./site { Bundle, Field, Site }
import ./swaps
import ./ties { Tie }
import ./timeline { Timeline }
import ./transaction { Commit, Conflicts, Refusal, Transaction }

// The commit can be carried out, the schedule that it asks for is allowed, and it breaks no tie.
pub spec fn accepts(state: Timeline, commit: Commit, version: Int) -> Bool {
  schedule.planned(state.waiting.bundles, commit, version) is some(plan)
    and allows(state, plan, commit.transaction)
    and every tie: Tie {
      not state.ties.is_broken_by(tie, commit.transaction, state.waiting.bundles, plan)
    }
}

// Plays the whole schedule forward. A bundle that takes effect now is checked as the first of the
// plan, like any other.
pub fn check_commit(state: Timeline, commit: Commit, version: Int, failed: FailedEdit?) {
  proved require rules_hold(state), not state.commits.has(commit.transaction.name)
  claim if succeeds { accepts(state, commit, version) }
  claim match schedule.planned(state.waiting.bundles, commit, version) {
    some(wanted) => if fails Refusal.conflicts(_) { not allows(state, wanted, commit.transaction) }
    none => fails Refusal.time_has_passed(_)
      or fails Refusal.not_waiting(_)
      or fails Refusal.no_edit(_, _)
      or fails Refusal.amended_phrase_not_once(_, _, _, _)
  }

  claim if succeeds or fails Refusal.conflicts(_) { failed is none }

  plan = state.waiting.plan_for(commit, version)
  amended = commit.transaction.amended()
  var positions = Map<Text, Int>()
  for index, bundle in plan {
    if bundle.version == version or amended.has(bundle.name) { positions[bundle.name] = index }
  }

  for name, fields in amended {
    index = positions.get(name) else continue  // One that was then canceled needs no check.
    check_amended(state.waiting, plan[index], fields)
    check_edits(state.present, plan, index, version)
  }

  // Of the transaction's own edits, the first that fails gives the reason.
  if positions.get(commit.transaction.name) is some(index) {
    check_edits(state.present, plan, index, version, stop_at: failed?.field)
  }

  if failed is some(first) { fail first.refusal }
  broken = state.ties.broken_by(commit.transaction, state.waiting, plan)
  if not broken.is_empty() { fail Refusal.tied(broken) }
  check_plan(state, plan, commit.transaction)
}

fn check_amended(waiting: Schedule, after: Bundle, fields: Set<Field>) {
  name = after.name
  before = waiting.get(name) else panic("only a waiting bundle is amended")
  for field in fields {
    if after.writes.get(field) == before.writes.get(field) {
      fail Refusal.nothing_to_amend(name, field)
    }
  }

  if after.writes.is_empty() { fail Refusal.emptied(name) }
}

// Looks at the edits that this version made in the bundle at `index`, up to its edit of `stop_at`.
// A page or a link that they remove, or a page that they put a link on, has to be there at the
// bundle's time. Otherwise it's most likely a typo, and a mistyped withdrawal mustn't be reported
// as done.
fn check_edits(present: Site, plan: [Bundle], index: Int, version: Int, stop_at: Field? = none) {
  bundle = plan[index]

  // An amended bundle may be followed by others that come out together with it.
  due = plan.partition_point(other => other.at <= bundle.at)
  for field, value in bundle.writes {
    if field == stop_at { break }
    if bundle.origin(field).version != version { continue }
    if value is none {
      if not has_value_after(present, plan[..index], field) { fail Refusal.missing(field) }
    } else if field.slot is not none {
      page = Field { page: field.page }
      if not has_value_after(present, plan[..due], page) { fail Refusal.missing(page) }
    }
  }
}

// No link breaks in the plan, and each of its overwrites is confirmed or inherited.
pub spec fn allows(state: Timeline, plan: [Bundle], transaction: Transaction) -> Bool {
  rules.links_hold(state.present, plan) and every loss: Loss {
    if rules.has_loss(state.present, plan, loss)
        or swaps.has_swap(transaction, state.waiting.bundles, plan, loss) {
      state.confirmed.has(loss.overwrite)
        or transaction.steps.has(:confirm(loss.overwrite))
        or inherits(state, loss, transaction)
    }
  }
}

fn check_plan(state: Timeline, plan: [Bundle], transaction: Transaction) {
  proved require rules_hold(state)
  claim if succeeds { allows(state, plan, transaction) }
  claim if fails Refusal.conflicts(_) { not allows(state, plan, transaction) }

  // A review needs today's links to hold, and they do.
  prove rules.links_hold_in(state.present, plan, 0) by {
    prove rules.links_hold_in(state.present, state.waiting.bundles, 0)
  }

  confirmations = transaction.confirmations()
  var review = Review.of(state.present, plan)
  review.losses += swaps.find(transaction, state.waiting, plan)

  // Nobody can confirm an overwrite in advance, before there's a correction to look at.
  found = Set.of(review.losses.map(loss => loss.overwrite))
  if confirmations.first_where(overwrite => not found.has(overwrite)) is some(needless) {
    fail Refusal.nothing_to_confirm(needless)
  }

  confirmed_now = Set.of(confirmations)
  review.losses.retain(loss => {
    not confirmed_now.has(loss.overwrite) and not state.confirmed.has(loss.overwrite)
  })

  drop_inherited(state, edit review.losses, transaction)
  prove if review.losses.first() is some(loss) { review.losses.has(loss) }

  if not review.breaks_link and review.losses.is_empty() { return }
  var conflicts = Conflicts { losses: swaps.merge(review.losses, plan) }
  if review.breaks_link {
    conflicts.broken_links = broken_links.list(state.released, state.present, plan)
  }

  fail Refusal.conflicts(conflicts)
}

// An older store may have indirect losses that nobody was asked to confirm. One of those is let be,
// unless its bundle is moved.
spec fn inherits(state: Timeline, loss: Loss, transaction: Transaction) -> Bool {
  loss.kind is :indirect
    and rules.has_loss(state.present, state.waiting.bundles, loss)
    and not transaction.moved().has(loss.overwrite.bundle)
}

fn drop_inherited(state: Timeline, edit losses: List<Loss>, transaction: Transaction) {
  claim every loss: Loss {
    losses.has(loss) == ((old losses).has(loss) and not inherits(state, loss, transaction))
  }

  if losses.all(loss => loss.kind is not :indirect) { return }
  existing = Set.of(Review.of(state.present, state.waiting.list()).losses)
  moved = Set.of(transaction.moved())
  losses.retain(
    loss => loss.kind is not :indirect or not existing.has(loss) or moved.has(loss.overwrite.bundle)
  )
}

pub spec fn rules_hold(state: Timeline) -> Bool {
  rules.links_hold(state.present, state.waiting.bundles)
    and rules.corrections_hold(state.present, state.waiting.bundles, state.confirmed)
}

// Replaying doesn't check each commit again, so this checks where they ended up. Only direct
// overwrites count, since an older store may have others that nobody was asked to confirm.
pub fn is_safe(restored: Timeline, plan: [Bundle]) -> Bool {
  proved require identical(plan, restored.waiting.bundles)
  claim result == rules_hold(restored)

  proof rules.direct_losses(restored.present, restored.waiting.bundles, restored.confirmed)
  prove every link: Field {
    rules.is_broken(restored.present, [], 0, link)
      == rules.is_broken(restored.present, plan, 0, link)
  }

  review = Review.of(restored.present, plan)
  not broken_links.any_in(restored.present)
    and not review.breaks_link
    and review.losses.all(
      loss => loss.kind is not :direct or restored.confirmed.has(loss.overwrite)
    )
}
