// The bundles that are waiting, in the order in which they'll be released.
import ./site { Bundle }
import ./transaction { Commit, Refusal, Transaction }

pub type Schedule { pub readonly bundles: List<Bundle> }
  claim is_in_order(@bundles)
  // A cancel or a move can't leave a namesake behind.
  claim every later in 0..@bundles.size {
    every earlier in 0..later { @bundles[earlier].name != @bundles[later].name }
  }

pub spec fn has_name(bundles: [Bundle], name: Text) -> Bool {
  any bundle in bundles { bundle.name == name }
}

pub spec fn is_in_order(bundles: [Bundle]) -> Bool {
  every later in 0..bundles.size {
    every earlier in 0..later { bundles[earlier].at <= bundles[later].at }
  }
}

pub fn Schedule.new() -> Schedule { Schedule { bundles: [] } }

// Returns how many bundles are due by this moment. They're the first ones.
pub fn Schedule.count_due(self, moment: Moment) -> Int {
  claim 0 <= result <= @bundles.size
  claim every index, bundle in @bundles { (index < result) == (bundle.at <= moment) }

  @bundles.partition_point(bundle => bundle.at <= moment)
}

pub fn Schedule.take_due(edit self, now: Moment) -> List<Bundle> {
  claim identical(result + @bundles, old @bundles)
  claim every bundle in result { bundle.at <= now }
  claim every bundle in @bundles { bundle.at > now }

  count = @count_due(now)
  due = copy @bundles[..count]
  @bundles.remove_range(0, count)
  due
}

// A bundle goes after any others that have the same time.
fn Schedule.add(edit self, take bundle: Bundle, now: Moment) {
  proved require not has_name(@bundles, bundle.name)
  claim if succeeds {
    index = (old self).count_due(old bundle.at)
    identical(@bundles, (old @bundles)[..index] + [old bundle] + (old @bundles)[index..])
  }

  if bundle.at < now { fail Refusal.time_has_passed(bundle.at) }
  @bundles.insert(@count_due(bundle.at), bundle)
}

fn Schedule.remove(edit self, name: Str) -> Bundle {
  index = @bundles.find_where(bundle => bundle.name == name) else fail Refusal.not_waiting(name)
  @bundles.remove(index)
}

// `after` is `before`, either untouched or moved to a time that the commit asked for.
pub spec fn is_kept(before: Bundle, after: Bundle, commit: Commit) -> Bool {
  identical(after, Bundle { ..before, at: after.at })
    and (after.at == before.at or any step in commit.transaction.steps {
      step is :move(name, to) and name == before.name and to.moment(commit.made_at) == after.at
    })
}

pub spec fn is_made_by(bundle: Bundle, commit: Commit, version: Int) -> Bool {
  Transaction { name, when, writes, .. } = commit.transaction
  identical(bundle, Bundle { name, version, at: when.moment(commit.made_at), writes })
}

// No bundle gets new writes, a new version or a time that nobody asked for. None is lost unless
// it's canceled, and the commit's own is there.
pub spec fn follows_commit(was: [Bundle], plan: [Bundle], commit: Commit, version: Int) -> Bool {
  Transaction { writes, steps, .. } = commit.transaction
  none_altered = every after in plan {
    is_made_by(after, commit, version) or any before in was { is_kept(before, after, commit) }
  }

  none_lost = every before in was {
    steps.has(:cancel(before.name)) or any after in plan { is_kept(before, after, commit) }
  }

  has_own = writes.is_empty() or any bundle in plan { is_made_by(bundle, commit, version) }
  none_altered and none_lost and has_own
}

// Takes the commit's steps, and then adds its own bundle. A refusal may leave some of that done.
pub fn Schedule.apply(edit self, commit: Commit, version: Int) {
  proved require not has_name(@bundles, commit.transaction.name)
  claim if succeeds { follows_commit(old @bundles, @bundles, commit, version) }

  now = commit.made_at
  Transaction { name, when, writes, steps, .. } = commit.transaction
  for step in steps {
    invariant every after in @bundles {
      any before in old @bundles { is_kept(before, after, commit) }
    }

    // A move takes a bundle out, but puts it back within the same step.
    invariant every before in old @bundles {
      steps.has(:cancel(before.name)) or any after in @bundles { is_kept(before, after, commit) }
    }

    match step {
      :cancel(bundle) => _ = @remove(bundle)
      :move(bundle, to) => {
        moved = @remove(bundle)
        @add(Bundle { ..moved, at: to.moment(now) }, now)
      }
      :confirm(_) => {}
    }
  }

  if not writes.is_empty() {
    @add(Bundle { name, version, at: when.moment(now), writes }, now)
  }
}
