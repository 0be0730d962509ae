// Everything that a store knows, and how to rebuild it from the events that were saved. Nothing
// here checks links or corrections. That's the engine's job.
import bytes { Bytes }
import ./ledger { Ledger, ledger_of }
import ./overwrites { Overwrite }
import ./schedule { Schedule, follows_commit, is_in_order, planned }
import ./site { Bundle, Field, Site, cell_after, resume }
import ./ties { Ties }
import ./transaction { Commit, Refusal }

// `released` records that the clock reached a moment, so that a bundle which readers may have seen
// stays released even if the clock is set back.
pub type Event = committed(Commit) | released(through: Moment)
pub Event is Bytes { is_saved = true }

// Returns what the clock read when the event happened.
pub spec fn Event.moment(self) -> Moment {
  match self {
    :committed(commit) => commit.made_at
    :released(through) => through
  }
}

pub spec fn clock_never_went_back(events: [Event]) -> Bool {
  every later in 0..events.size {
    every earlier in 0..later { events[earlier].moment() <= events[later].moment() }
  }
}

pub type Timeline {
  pub readonly released: List<Bundle> = [],  // These are in the order in which they took effect.
  pub readonly present: Site = Site.new(),
  pub readonly waiting: Schedule = Schedule.new(),
  pub readonly confirmed: Set<Overwrite> = Set(),
  pub readonly commits: Map<Text, Commit> = Map(),  // These are keyed by name, in order of version.
  pub readonly ties: Ties = Ties.new(),
}
  // The present site has all of every released bundle, and nothing else.
  claim every field: Field {
    @present.cells.get(field) == cell_after(none, field, @released, @released.size)
  }
  // A higher version means a later commit, which is what the rule on corrections goes by.
  claim every bundle in @released + @waiting.bundles { comes_from(bundle, @commits.values()) }
  claim every name, commit in @commits { commit.transaction.name == name }
  // An overwrite is confirmed only by a commit, and stays confirmed.
  claim every overwrite: Overwrite {
    @confirmed.has(overwrite)
      == any _, commit in @commits { commit.transaction.steps.has(:confirm(overwrite)) }
  }

// The bundle has the name of the commit that its version counts to, and that commit's writes apart
// from those that a later commit amended.
spec fn comes_from(bundle: Bundle, commits: [Commit]) -> Bool {
  commits.get(bundle.version - 1) is some(commit)
    and commit.transaction.name == bundle.name
    and (if bundle.amended is none { identical(commit.transaction.writes, bundle.writes) })
    and every field: Field {
      origin = bundle.origin(field)
      bundle.version <= origin.version <= commits.size
        and if origin.version == bundle.version {
          bundle.writes.get(field) == commit.transaction.writes.get(field)
        }
    }
}

pub spec fn Timeline.ledger(self) -> Ledger {
  Ledger { released: @released, waiting: @waiting.bundles, commits: @commits.values() }
}

// Every bundle that has come out or is going to, in order of effect.
pub spec fn Timeline.history(self) -> [Bundle] { @released + @waiting.bundles }

pub spec fn Timeline.is_built_from(self, events: [Event]) -> Bool {
  ledger_of(events) is some(expected) and identical(@ledger(), expected)
}

pub fn Timeline.next_version(self) -> Int { @commits.size + 1 }

// The bundles of `plan` that are due were released in order, and all the others are waiting.
pub spec fn Timeline.has_caught_up(self, before: Timeline, plan: [Bundle], now: Moment) -> Bool {
  count = @released.size - before.released.size
  0 <= count <= plan.size
    and identical(@released, before.released + plan[..count])
    and identical(@waiting.bundles, plan[count..])
    and every index, bundle in plan { (index < count) == (bundle.at <= now) }
    and every field: Field {
      @present.cells.get(field) == cell_after(before.present.cells.get(field), field, plan, count)
    }
}

// Nothing has happened since `before`, except that the clock has reached `now`.
pub spec fn Timeline.continues(self, before: Timeline, now: Moment) -> Bool {
  @has_caught_up(before, before.waiting.bundles, now)
    and identical(@commits.values(), before.commits.values())
    and every overwrite: Overwrite { @confirmed.has(overwrite) == before.confirmed.has(overwrite) }
}

pub fn Timeline.release_due(edit self, now: Moment) {
  claim @has_caught_up(old self, old @waiting.bundles, now)
  claim identical(@confirmed, old @confirmed) and identical(@commits, old @commits)
  claim identical(@ledger(), (old self).ledger().caught_up(now))

  spec before = self
  due = @waiting.take_due(now)
  @present.apply_all(due)
  @released += due

  prove every field: Field {
    start = before.present.cells.get(field)
    @present.cells.get(field) == cell_after(none, field, @released, @released.size)
      and @present.cells.get(field) == cell_after(start, field, before.waiting.bundles, due.size)
  } by {
    resume(none, field, @released, before.released.size, due, due.size)
  }
}

// If it fails, the timeline is left without its waiting bundles, and mustn't be used.
pub fn Timeline.record(edit self, commit: Commit) {
  proved require not @commits.has(commit.transaction.name)

  spec asked = planned((old @waiting).bundles, commit, (old @commits).size + 1)
  claim succeeds == (asked is not none)
  claim if asked is some(plan) {
    @has_caught_up(old self, plan, commit.made_at)
      and follows_commit(old @waiting.bundles, plan, commit, old @commits.size + 1)
      and identical(@ledger(), (old self).ledger().with_commit(commit, plan))
  }

  claim if succeeds
      and (old self).is_in_order()
      and every bundle in old @released { bundle.at <= commit.made_at } {
    @is_in_order()
  }

  claim every overwrite: Overwrite {
    if succeeds {
      @confirmed.has(overwrite)
        == ((old @confirmed).has(overwrite) or commit.transaction.steps.has(:confirm(overwrite)))
    }
  }

  version = @next_version()
  var plan = replace(edit @waiting, Schedule.new())
  plan.apply(commit, version)
  @ties.record(commit, version, plan)
  @waiting = plan
  @confirmed.extend(commit.transaction.confirmations())
  @commits[commit.transaction.name] = commit
  @release_due(commit.made_at)
}

pub fn Timeline.replay(events: [Event]) -> Timeline {
  claim if succeeds { result.is_on_time(events) and result.is_built_from(events) }
  claim succeeds == (ledger_of(events) is not none)
  claim if succeeds and clock_never_went_back(events) { result.is_in_order() }

  var timeline = Timeline {}
  for count, event in events {
    invariant timeline.is_built_from(events[..count])

    invariant timeline.is_on_time(events[..count])

    prove identical(ledger_of(events[..count + 1]), timeline.ledger().after(event))
    proof ledger.prefix_is_valid(events, count + 1)

    match event {
      :released(through) => timeline.release_due(through)
      :committed(commit) => {
        if timeline.commits.has(commit.transaction.name) { fail Refusal.name_taken }
        timeline.record(commit)
      }
    }
  }

  timeline
}

// Nothing has been released until the clock had reached its time.
pub spec fn Timeline.is_on_time(self, events: [Event]) -> Bool {
  every bundle in @released {
    any event in events { bundle.at <= event.moment() }
  }
}

pub spec fn Timeline.is_in_order(self) -> Bool { is_in_order(@released + @waiting.bundles) }
