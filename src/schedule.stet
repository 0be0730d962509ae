// The bundles that are waiting, in the order in which they'll be released.
import ./amendment { Amendment }
import ./site { Bundle }
import ./transaction { Commit, Refusal, Step, Transaction }

pub type Schedule { pub readonly bundles: List<Bundle> }
  claim is_in_order(@bundles)
  // A cancel or a move can't leave a namesake behind.
  claim every later in 0..@bundles.size {
    every earlier in 0..later { @bundles[earlier].name != @bundles[later].name }
  }

pub spec fn has_name(bundles: [Bundle], name: Text) -> Bool {
  any bundle in bundles { bundle.name == name }
}

pub spec fn is_in_order(bundles: [Bundle]) -> Bool {
  every later in 0..bundles.size {
    every earlier in 0..later { bundles[earlier].at <= bundles[later].at }
  }
}

pub fn Schedule.new() -> Schedule { Schedule { bundles: [] } }

// Returns how many bundles are due by this moment. They're the first ones.
pub fn Schedule.count_due(self, moment: Moment) -> Int {
  claim 0 <= result <= @bundles.size and result == due_by(@bundles, moment)
  claim every index, bundle in @bundles { (index < result) == (bundle.at <= moment) }

  @bundles.partition_point(bundle => bundle.at <= moment)
}

pub fn Schedule.take_due(edit self, now: Moment) -> List<Bundle> {
  claim identical(result + @bundles, old @bundles)
  claim every bundle in result { bundle.at <= now }
  claim every bundle in @bundles { bundle.at > now }

  count = @count_due(now)
  due = copy @bundles[..count]
  @bundles.remove_range(0, count)
  due
}

// A bundle goes after any others that have the same time.
fn Schedule.add(edit self, take bundle: Bundle, now: Moment) {
  proved require not has_name(@bundles, bundle.name)
  claim if succeeds {
    index = (old self).count_due(old bundle.at)
    identical(@bundles, (old @bundles)[..index] + [old bundle] + (old @bundles)[index..])
  }

  if bundle.at < now { fail Refusal.time_has_passed(bundle.at) }
  @bundles.insert(@count_due(bundle.at), bundle)
}

fn Schedule.position(self, name: Str) -> Int {
  @bundles.find_where(bundle => bundle.name == name) else fail Refusal.not_waiting(name)
}

fn Schedule.remove(edit self, name: Str) -> Bundle { @bundles.remove(@position(name)) }

fn Schedule.amend(edit self, amendment: Amendment, name: Text, version: Int) {
  index = @position(amendment.bundle)
  amendment.apply(edit @bundles[index], name, version)
}

// The bundle's time after the commit's first `count` steps, or none if they cancel it.
pub spec fn time_asked(bundle: Bundle, commit: Commit, count: Int) -> Moment? {
  decreases count

  match commit.transaction.steps.get(count - 1) {
    none => bundle.at
    some(:cancel(name)) if name == bundle.name => none
    some(:move(name, to)) if name == bundle.name => to.moment(commit.made_at)
    else => time_asked(bundle, commit, count - 1)
  }
}

// The bundle with the amendments that the commit's first `count` steps make to it.
pub spec fn as_amended(bundle: Bundle, commit: Commit, version: Int, count: Int) -> Bundle? {
  decreases count

  step = commit.transaction.steps.get(count - 1) else return bundle
  earlier = try as_amended(bundle, commit, version, count - 1)
  match step {
    :amend(amendment) if amendment.bundle == bundle.name =>
      with_amendment(earlier, amendment, commit, version)
    else => earlier
  }
}

spec fn with_amendment(
  bundle: Bundle,
  amendment: Amendment,
  commit: Commit,
  version: Int,
) -> Bundle? {
  if fits(version) { amendment.applied(bundle, commit.transaction.name, version) } else { none }
}

// A proof's numbers have no limit. A real version always fits.
spec fn fits(version: Int) -> Bool { Int.min_value() <= version <= Int.max_value() }

// `after` is `before`, with the amendments and the time that the commit's first `count` steps ask
// for.
pub spec fn is_kept(
  before: Bundle,
  after: Bundle,
  commit: Commit,
  version: Int,
  count: Int,
) -> Bool {
  as_amended(before, commit, version, count) is some(amended)
    and identical(after, Bundle {
      ..before,
      at: after.at,
      writes: amended.writes,
      amended: amended.amended,
    })
    and time_asked(before, commit, count) == after.at
}

pub spec fn is_made_by(bundle: Bundle, commit: Commit, version: Int) -> Bool {
  Transaction { name, when, writes, .. } = commit.transaction
  identical(bundle, Bundle { name, version, at: when.moment(commit.made_at), writes })
}

// The plan has the commit's own bundle, and each one that wasn't canceled, at the time of its last
// move. It has nothing else, no bundle gets a new version, and only amendments change its writes.
pub spec fn follows_commit(was: [Bundle], plan: [Bundle], commit: Commit, version: Int) -> Bool {
  Transaction { writes, steps, .. } = commit.transaction
  none_altered = every after in plan {
    is_made_by(after, commit, version)
      or any before in was { is_kept(before, after, commit, version, steps.size) }
  }

  none_lost = every before in was {
    steps.has(:cancel(before.name))
      or any after in plan { is_kept(before, after, commit, version, steps.size) }
  }

  canceled_are_gone = every bundle in plan { not steps.has(:cancel(bundle.name)) }
  has_own = writes.is_empty() or any bundle in plan { is_made_by(bundle, commit, version) }
  none_altered and none_lost and canceled_are_gone and has_own
}

pub spec fn due_by(bundles: [Bundle], moment: Moment) -> Int {
  claim 0 <= result <= bundles.size

  bundles.find_where(bundle => bundle.at > moment) else bundles.size
}

spec fn with_bundle(bundles: [Bundle], bundle: Bundle, now: Moment) -> [Bundle]? {
  if bundle.at < now { return none }
  index = due_by(bundles, bundle.at)
  bundles[..index] + [bundle] + bundles[index..]
}

spec fn position_of(bundles: [Bundle], name: Str) -> Int? {
  bundles.find_where(bundle => bundle.name == name)
}

spec fn after_step(bundles: [Bundle], step: Step, commit: Commit, version: Int) -> [Bundle]? {
  now = commit.made_at
  match step {
    :cancel(name) => bundles.without(try position_of(bundles, name))
    :move(name, to) => {
      index = try position_of(bundles, name)
      with_bundle(bundles.without(index), Bundle { ..bundles[index], at: to.moment(now) }, now)
    }
    :confirm(_) => bundles
    :amend(amendment) => {
      index = try position_of(bundles, amendment.bundle)
      bundles.with_item_at(index, try with_amendment(bundles[index], amendment, commit, version))
    }
  }
}

spec fn after_steps(bundles: [Bundle], steps: [Step], commit: Commit, version: Int) -> [Bundle]? {
  first = steps.first() else return bundles
  after_steps(try after_step(bundles, first, commit, version), steps[1..], commit, version)
}

// The exact schedule that a commit asks for, down to the order of bundles that have the same time.
// It's none if the commit names a time that has passed or a bundle that isn't waiting, or if one of
// its amendments can't be made.
pub spec fn planned(was: [Bundle], commit: Commit, version: Int) -> [Bundle]? {
  now = commit.made_at
  Transaction { name, when, writes, steps, .. } = commit.transaction
  rearranged = try after_steps(was, steps, commit, version)
  if writes.is_empty() { return rearranged }
  if not fits(version) { return none }
  with_bundle(rearranged, Bundle { name, version, at: when.moment(now), writes }, now)
}

// Takes the commit's steps, and then adds its own bundle. A refusal may leave some of that done.
pub fn Schedule.apply(edit self, commit: Commit, version: Int) {
  proved require not has_name(@bundles, commit.transaction.name)
  claim if succeeds { follows_commit(old @bundles, @bundles, commit, version) }
  claim match planned(old @bundles, commit, version) {
    some(plan) => succeeds and identical(@bundles, plan)
    none => fails Refusal.time_has_passed(_)
      or fails Refusal.not_waiting(_)
      or fails Refusal.no_edit(_, _)
      or fails Refusal.not_once(_, _, _, _)
  }

  // Nothing is given a time in the past.
  claim every bundle in @bundles {
    bundle.at >= commit.made_at
      or any before in old @bundles { before.name == bundle.name and before.at == bundle.at }
  }

  now = commit.made_at
  Transaction { name, when, writes, steps, .. } = commit.transaction
  for count, step in steps {
    invariant identical(
      after_steps(@bundles, steps[count..], commit, version),
      after_steps(old @bundles, steps, commit, version),
    )
    invariant every after in @bundles {
      any before in old @bundles { is_kept(before, after, commit, version, count) }
    }

    invariant every index in 0..count {
      if steps[index] is :cancel(canceled) { canceled != name and not has_name(@bundles, canceled) }
    }

    // A move takes a bundle out, but puts it back within the same step.
    invariant every before in old @bundles {
      steps.has(:cancel(before.name))
        or any after in @bundles { is_kept(before, after, commit, version, count) }
    }

    match step {
      :cancel(bundle) => _ = @remove(bundle)
      :move(bundle, to) => {
        moved = @remove(bundle)
        @add(Bundle { ..moved, at: to.moment(now) }, now)
      }
      :confirm(_) => {}
      :amend(amendment) => @amend(amendment, name, version)
    }
  }

  if not writes.is_empty() {
    @add(Bundle { name, version, at: when.moment(now), writes }, now)
  }
}
