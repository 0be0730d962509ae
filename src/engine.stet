// A store as of one moment: it has caught up with the clock, and takes only those transactions that
// leave every scheduled state safe. It uses no clock and no files of its own.
import ./checks { rules_hold }
import ./outline { Outline }
import ./overwrites { Loss, Overwrite }
import ./resolution { FailedEdit }
import ./rules
import ./schedule { follows_commit, is_in_order }
import ./site { Bundle, Field }
import ./swaps
import ./ties { Tie }
import ./timeline { Event, Timeline, clock_never_went_back }
import ./transaction { Commit, Refusal, Transaction }

part engine_proofs

pub type Engine {
  pub readonly timeline: Timeline,
  pub readonly now: Moment,
  pub readonly unsaved: List<Event>,           // These have happened since it was opened.
  pub readonly saved: ProofOnly<List<Event>>,  // It was opened with these.
  outline: Outline,
}
  claim @outline.describes(@timeline.waiting.bundles)
  // Whatever it knows has been saved, or is queued to be.
  claim @timeline.is_built_from(@saved + @unsaved)
  // No bundle is late.
  claim every bundle in @timeline.waiting.bundles { bundle.at > @now }
  claim rules.links_hold(@timeline.present, @timeline.waiting.bundles)
  claim rules.corrections_hold(@timeline.present, @timeline.waiting.bundles, @timeline.confirmed)

// The saved events aren't ones that an engine could have produced.
pub data InvalidHistory {}

// Rebuilds the store, and releases every bundle whose time has come since it last ran.
pub fn Engine.open(events: [Event], now: Moment) -> Engine {
  claim if succeeds { identical(result.saved, events) }

  // The events that an engine leaves always open, whatever the clock then says. They give back its
  // bundles, versions and confirmations, and only what has come due is released.
  claim every earlier: Engine {
    if identical(events, earlier.saved + earlier.unsaved) {
      succeeds and result.timeline.continues(earlier.timeline, now)
    }
  }

  // This makes a preview of the past exact. See `count_shown`.
  claim if succeeds and clock_never_went_back(events) { is_in_order(result.timeline.released) }

  // No bundle is early: the clock has reached its time, on this run or on an earlier one.
  claim if succeeds {
    result.now == now and every bundle in result.timeline.released {
      bundle.at <= now or any event in events { bundle.at <= event.moment() }
    }
  }

  var restored = Timeline.replay(events) catch _ { fail InvalidHistory {} }
  var unsaved = List<Event>()
  if restored.waiting.has_due(now) { unsaved.push(:released(now)) }
  spec replayed = restored
  restored.release_due(now)
  prove every earlier: Engine {
    if identical(events, earlier.saved + earlier.unsaved) {
      restored.continues(earlier.timeline, now) and rules_hold(restored)
    }
  } by {
    replay_continues(earlier.timeline, replayed, restored, now)
  }

  plan = restored.waiting.list()
  if not checks.is_safe(restored, plan) { fail InvalidHistory {} }
  summary = Outline.of(plan)
  Engine { timeline: restored, now, unsaved, saved: proof_only(events), outline: summary }
}

pub type Outcome = committed(version: Int) | already_committed(version: Int)

// Sending the same transaction again is harmless, so a script can be rerun after a crash.
pub fn Engine.commit(edit self, transaction: Transaction) -> Outcome {
  spec was = old @timeline
  claim if fails or result is :already_committed(_) { identical(self, old self) }
  claim if was.commits.has(transaction.name) { identical(self, old self) }
  claim if succeeds { @timeline.commits.has(transaction.name) }

  claim identical(@saved, old @saved)

  // A transaction that's reported as committed is queued whole, after those before it.
  claim if succeeds and result is :committed(_) {
    @timeline.commits.get(transaction.name) is some(made)
      and (old self).makes(transaction, made)
      and identical(@unsaved, old @unsaved + [Event.committed(made)])
  }

  claim if succeeds and result is :already_committed(number) {
    @timeline.commits.values().get(number - 1) is some(made)
      and transaction.asks_same_as(made.transaction)
  }

  // A commit can't rewrite the past, or release a bundle early.
  claim @now == old @now and @timeline.released.size >= was.released.size
  claim every index, bundle in @timeline.released {
    if was.released.get(index) is some(earlier) {
      identical(bundle, earlier)
    } else {
      bundle.at <= @now
    }
  }

  // Only a bundle whose time hasn't come can be amended, and that alone shows readers nothing new.
  claim every step in transaction.steps {
    if succeeds and result is :committed(_) and step is :amend(made) {
      any bundle in was.waiting.bundles { bundle.name == made.bundle and bundle.at > @now }
    }
  }

  claim if transaction.writes.is_empty()
      and transaction.replacements.is_empty()
      and every step in transaction.steps { step is not :move(_, _) } {
    @timeline.released.size == was.released.size
  }

  // Only the transaction's own steps confirm anything.
  claim every overwrite in @timeline.confirmed {
    was.confirmed.has(overwrite) or transaction.steps.has(:confirm(overwrite))
  }

  // The schedule changes as asked. Corrections are safe even from a bundle that's released at once.
  claim if succeeds and result is :committed(number) {
    ahead = @timeline.released[was.released.size..] + @timeline.waiting.bundles
    number == was.commits.size + 1
      and @timeline.commits.get(transaction.name) is some(made)
      and follows_commit(was.waiting.bundles, ahead, made, number)
      and rules.corrections_hold(was.present, ahead, @timeline.confirmed)
  }

  // However many bundles come between, none undoes a correction unless that very bundle was
  // confirmed. An older store may have had one already, and then it's left as it was.
  claim every overwrite: Overwrite {
    if succeeds and result is :committed(_) and rules.has_undoing(@timeline.history(), overwrite) {
      @timeline.confirmed.has(overwrite) or is_old_undoing(was, transaction, overwrite)
    }
  }

  // No `replace` is left to publish a story early, or one that's canceled, dropped or rewritten.
  claim every tie: Tie {
    ahead = @timeline.history()[was.released.size..]
    if succeeds and result is :committed(_) {
      not was.ties.is_broken_by(tie, transaction, was.waiting.bundles, ahead)
    }
  }

  // No move changes which of two neighboring writes has the last word, unless that's confirmed.
  claim every loss: Loss {
    ahead = @timeline.history()[was.released.size..]
    if succeeds
        and result is :committed(_)
        and swaps.has_swap(transaction, was.waiting.bundles, ahead, loss) {
      @timeline.confirmed.has(loss.overwrite)
    }
  }

  // A conflict is only reported if the schedule that was asked for has one.
  claim if fails Refusal.conflicts(_) {
    any asked: Commit {
      @makes(transaction, asked)
        and schedule.planned(@timeline.waiting.bundles, asked, @timeline.commits.size + 1)
          is some(wanted)
        and not checks.allows(@timeline, wanted, asked.transaction)
    }
  }

  if @timeline.commits.position(transaction.name) is some(index) {
    earlier = @timeline.commits.value_at(index).transaction
    if not transaction.asks_same_as(earlier) { fail Refusal.name_taken }
    return :already_committed(index + 1)
  }

  var commit = Commit { made_at: @now, transaction }
  version = @timeline.next_version()
  failed = @resolve(edit commit.transaction, version)
  if failed is not none or not @is_plainly_safe(commit, version) {
    checks.check_commit(@timeline, commit, version, failed)
  }

  @timeline.record(commit)
  @outline.follow(commit, version, @timeline.waiting)
  proof commit_is_safe(old self, @timeline, transaction, commit)
  @unsaved.push(:committed(commit))
  :committed(version)
}

// The store had this undoing before the transaction, which doesn't move it within the schedule.
spec fn is_old_undoing(was: Timeline, transaction: Transaction, overwrite: Overwrite) -> Bool {
  rules.has_undoing(was.history(), overwrite)
    and (rules.has_undoing(was.released, overwrite)
      or not transaction.moved().has(overwrite.bundle))
}

// The commit is what was asked for, with each `replace` made on the text that a preview of its time
// would show after the transaction's steps.
spec fn Engine.makes(self, asked: Transaction, made: Commit) -> Bool {
  only_steps = Commit { made_at: @now, transaction: asked.only_steps() }
  rearranged = schedule.planned(@timeline.waiting.bundles, only_steps, @timeline.commits.size + 1)
  made.made_at == @now
    and made.transaction.fills_in(asked)
    and if not asked.replacements.is_empty() {
      rearranged is some(plan)
        and resolution.is_resolved(
          made.transaction,
          @timeline.present,
          plan,
          asked.when.moment(@now),
        )
    }
}

// Makes the transaction's replacements on the schedule that its steps leave.
fn Engine.resolve(self, edit transaction: Transaction, version: Int) -> FailedEdit? {
  proved require not @timeline.commits.has(transaction.name), version == @timeline.commits.size + 1
  claim never fails Refusal.conflicts(_)
  claim if succeeds { transaction.fills_in(old transaction) }
  claim if succeeds and result is none {
    @makes(old transaction, Commit { made_at: @now, transaction })
  }

  if transaction.replacements.is_empty() { return none }
  present = @timeline.present
  at = transaction.when.moment(@now)
  if transaction.steps.is_empty() {
    return resolution.resolve(edit transaction, present, @timeline.waiting, @outline, at)
  }

  var plan = copy @timeline.waiting
  plan.apply(Commit { made_at: @now, transaction: transaction.only_steps() }, version)
  resolution.resolve(edit transaction, present, plan, Outline.of(plan.list()), at)
}

// This is the shortcut: the outline settles most new bundles, which then need no full check.
fn Engine.is_plainly_safe(self, commit: Commit, version: Int) -> Bool {
  proved require version == @timeline.commits.size + 1
  claim if result { checks.accepts(@timeline, commit, version) }

  if not commit.only_adds() { return false }
  own = commit.own_bundle(version)
  if not @outline.clears(@timeline.present, own) { return false }
  proof newest_is_safe(self, own)
  proof rules.direct_losses(@timeline.present, @timeline.waiting.bundles, @timeline.confirmed)
  true
}
