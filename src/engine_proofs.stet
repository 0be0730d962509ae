// The lemmas behind the engine's claims.
part of engine

proof fn replay_continues(
  original: Timeline,
  replayed: Timeline,
  caught_up: Timeline,
  now: Moment,
) {
  require identical(original.ledger(), replayed.ledger()), rules_hold(original)
  require caught_up.continues(replayed, now)

  claim caught_up.continues(original, now) and rules_hold(caught_up)

  prove every overwrite: Overwrite {
    original.confirmed.has(overwrite) == replayed.confirmed.has(overwrite)
  }

  done = caught_up.released.size - original.released.size
  rules.release_is_safe(
    original.present, original.waiting.bundles, done, caught_up.present, caught_up.confirmed,
  )
}

proof fn newest_is_safe(current: Engine, own: Bundle) {
  spec state = current.timeline
  spec was = state.waiting.bundles
  spec place = schedule.due_by(was, own.at)

  require own.version == state.commits.size + 1, own.amended is none
  require current.outline.clears(state.present, own)

  claim rules.links_hold(state.present, was[..place] + [own] + was[place..])
  claim rules.corrections_hold(state.present, was[..place] + [own] + was[place..], state.confirmed)
  claim every loss: Loss {
    if rules.has_loss(state.present, was[..place] + [own] + was[place..], loss) {
      rules.has_loss(state.present, was, loss)
    }
  }

  prove every field: Field {
    if rules.cell_in(state.present, was, place, field) is some(cell) {
      cell.origin.version < own.version and cell.newest().origin.version < own.version
    }
  } by {
    site.no_newer_than(state.commits.size, none, field, state.released, state.released.size)
    site.no_newer_than(state.commits.size, state.present.cells.get(field), field, was, place)
  }

  outline.cleared_is_safe(current.outline, state.present, was, own, state.confirmed)
}

proof fn allowed_is_safe(
  current: Engine,
  plan: [Bundle],
  transaction: Transaction,
  confirmed: Set<Overwrite>,
) {
  spec state = current.timeline

  require checks.allows(state, plan, transaction)
  require every overwrite: Overwrite {
    confirmed.has(overwrite)
      == (state.confirmed.has(overwrite) or transaction.steps.has(:confirm(overwrite)))
  }

  claim rules.corrections_hold(state.present, plan, confirmed)
  claim every overwrite: Overwrite {
    if rules.has_undoing(state.released + plan, overwrite) {
      confirmed.has(overwrite) or is_old_undoing(state, transaction, overwrite)
    }
  } by {
    rules.undoings_are_losses(state.released, state.present, plan, overwrite)
    rules.undoings_are_losses(state.released, state.present, state.waiting.bundles, overwrite)
  }

  rules.direct_losses(state.present, plan, confirmed)
}

// Recording an accepted commit keeps the rules, even if it releases some bundles at once.
proof fn commit_is_safe(current: Engine, after: Timeline, asked: Transaction, commit: Commit) {
  spec before = current.timeline
  spec version = before.commits.size + 1
  spec plan = schedule.planned(before.waiting.bundles, commit, version) else []

  require commit.made_at == current.now, commit.transaction.fills_in(asked)
  require checks.accepts(before, commit, version)
  require after.has_caught_up(before, plan, current.now)
  require every overwrite: Overwrite {
    after.confirmed.has(overwrite)
      == (before.confirmed.has(overwrite) or asked.steps.has(:confirm(overwrite)))
  }

  claim rules_hold(after) and rules.corrections_hold(before.present, plan, after.confirmed)
  claim identical(after.history(), before.released + plan)
  claim identical(after.history()[before.released.size..], plan)
  claim checks.allows(before, plan, asked)
  claim every overwrite: Overwrite {
    if rules.has_undoing(after.history(), overwrite) {
      after.confirmed.has(overwrite) or is_old_undoing(before, asked, overwrite)
    }
  }

  claim every tie: Tie {
    not before.ties.is_broken_by(tie, asked, before.waiting.bundles, plan)
  }

  allowed_is_safe(current, plan, asked, after.confirmed)
  done = after.released.size - before.released.size
  rules.release_is_safe(before.present, plan, done, after.present, after.confirmed)
}
