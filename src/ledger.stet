// What a list of saved events means. These definitions are only for proofs, which show that a
// running engine and a replay of its journal both agree with them.
import ./schedule { due_by, planned }
import ./site { Bundle }
import ./timeline { Event }
import ./transaction { Commit }

// The commits are in order of version. The pages and the confirmations follow from these lists.
pub spec data Ledger { released: List<Bundle>, waiting: List<Bundle>, commits: List<Commit> }

pub spec fn Ledger.caught_up(self, now: Moment) -> Ledger {
  count = due_by(@waiting, now)
  Ledger { ..self, released: @released + @waiting[..count], waiting: @waiting[count..] }
}

pub spec fn Ledger.with_commit(self, commit: Commit, plan: [Bundle]) -> Ledger {
  Ledger { ..self, waiting: plan, commits: @commits + [commit] }.caught_up(commit.made_at)
}

pub spec fn Ledger.has_commit(self, name: Text) -> Bool {
  any commit in @commits { commit.transaction.name == name }
}

// Returns none if the event couldn't have come next.
pub spec fn Ledger.after(self, event: Event) -> Ledger? {
  match event {
    :released(through) => @caught_up(through)
    :committed(commit) if @has_commit(commit.transaction.name) => none
    :committed(commit) => @with_commit(commit, try planned(@waiting, commit, @commits.size + 1))
  }
}

pub spec fn ledger_of(events: [Event]) -> Ledger? {
  last = events.last() else return Ledger { released: [], waiting: [], commits: [] }
  (try ledger_of(events[..events.size - 1])).after(last)
}

// Later events can't make up for an impossible one.
pub proof fn prefix_is_valid(events: [Event], count: Int) {
  require 0 <= count <= events.size
  claim if ledger_of(events) is not none { ledger_of(events[..count]) is not none }

  if count < events.size { prefix_is_valid(events[..events.size - 1], count) }
}
