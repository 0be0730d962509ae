// The bundles that are waiting, in the order in which they'll be released.
import sorted { SortedMap, SortedSet }
import ./amendment { Amendment, Change, is_untouched, shows_change }
import ./site { Bundle, Field, Site }
import ./transaction { Commit, Refusal, Step, Transaction }

part writers

// A bundle's time, and then its turn, which orders the bundles that have the same time.
pub type Place = (Moment, Int)

// Every command replays every change, so none may take time in proportion to the schedule's length.
pub type Schedule {
  queue: SortedMap<Place, Bundle>,
  places: Map<Text, Place>,
  next_turn: Int,
  pub readonly bundles: ProofOnly<List<Bundle>>,
}
  claim is_stored(@bundles, @queue, @places, @next_turn)
  claim is_in_order(@bundles)
  // A cancel or a move can't leave a namesake behind.
  claim has_distinct_names(@bundles)

spec fn is_stored(
  bundles: [Bundle],
  queue: SortedMap<Place, Bundle>,
  places: Map<Text, Place>,
  next_turn: Int,
) -> Bool {
  opaque
  entries = queue.entries()
  queue.is_valid()
    and entries.size == bundles.size
    and (every name, _ in places { has_name(bundles, name) })
    and every index, bundle in bundles {
      place = entries[index].key
      identical(entries[index].value, bundle)
        and places.get(bundle.name) == place
        and place.0 == bundle.at
        and place.1 < next_turn
    }
}

// A place that's between two entries divides them there.
proof fn counts_below(entries: [sorted.Entry<Place, Bundle>], place: Place, count: Int) {
  require 0 <= count <= entries.size
  require every index in 0..count { entries[index].key < place }
  require count == entries.size or not (entries[count].key < place)

  claim sorted.count_below(entries, place) == count

  if count > 0 { counts_below(entries[1..], place, count - 1) }
}

// The next turn at a moment comes right after the bundles that are due by then.
proof fn splits_after(waiting: Schedule, moment: Moment) {
  spec entries = waiting.queue.entries()
  spec place = (moment, waiting.next_turn)
  spec due = due_by(waiting.bundles, moment)
  claim identical(sorted.entries_below(entries, place), entries[..due])
  claim identical(sorted.entries_above(entries, place), entries[due..])

  counts_below(entries, place, due)
}

proof fn splits_around(waiting: Schedule, index: Int) {
  require 0 <= index < waiting.queue.entries().size

  spec entries = waiting.queue.entries()
  claim identical(sorted.entries_below(entries, entries[index].key), entries[..index])
  claim identical(sorted.entries_above(entries, entries[index].key), entries[index + 1..])

  waiting.queue.is_ascending_when_valid()
  counts_below(entries, entries[index].key, index)
}

pub spec fn has_name(bundles: [Bundle], name: Text) -> Bool {
  any bundle in bundles { bundle.name == name }
}

pub spec fn has_distinct_names(bundles: [Bundle]) -> Bool {
  every later in 0..bundles.size {
    every earlier in 0..later { bundles[earlier].name != bundles[later].name }
  }
}

pub spec fn is_in_order(bundles: [Bundle]) -> Bool {
  every later in 0..bundles.size {
    every earlier in 0..later { bundles[earlier].at <= bundles[later].at }
  }
}

pub fn Schedule.new() -> Schedule {
  Schedule { queue: SortedMap.new(), places: Map(), next_turn: 0, bundles: proof_only([]) }
}

pub fn Schedule.list(self) -> List<Bundle> {
  claim identical(result, @bundles)

  @queue.values()
}

pub fn Schedule.place_of(self, name: Str) -> Place? {
  claim match position_of(@bundles, name) {
    some(index) => @queue.entries().get(index) is some(entry) and result == entry.key
    none => result is none
  }

  @places.get(name)
}

pub fn Schedule.at(self, place: Place) -> read Bundle? { @queue.get(place) }

pub fn Schedule.get(self, name: Text) -> read Bundle? {
  claim (result is not none) == has_name(@bundles, name)
  claim every bundle in @bundles {
    if bundle.name == name { result is some(found) and identical(found, bundle) }
  }

  @at(try @place_of(name))
}

// Both bundles are waiting, and come out in this order.
pub fn Schedule.has_ahead(self, earlier: Text, later: Text) -> Bool {
  claim result == is_ahead(@bundles, earlier, later)

  proof @queue.is_ascending_when_valid()
  @place_of(earlier) is some(first) and @place_of(later) is some(second) and first < second
}

pub fn Schedule.has_due(self, now: Moment) -> Bool {
  claim result == (@bundles.size > 0 and @bundles[0].at <= now)

  @queue.first() is some(first) and first.value.at <= now
}

pub fn Schedule.take_due(edit self, now: Moment) -> List<Bundle> {
  claim identical(result + @bundles, old @bundles)
  claim every bundle in result { bundle.at <= now }
  claim every bundle in @bundles { bundle.at > now }

  var due = List<Bundle>()
  while @has_due(now) { due.push(@take_first()) }
  due
}

fn Schedule.take_first(edit self) -> Bundle {
  proved require @bundles.size > 0
  claim identical([result] + @bundles, old @bundles)

  first = (@queue.pop_first() else panic("a bundle is waiting")).value
  @places.swap_remove(first.name)
  @bundles = proof_only(@bundles[1..])
  first
}

// A bundle goes after any others that have the same time.
fn Schedule.add(edit self, take bundle: Bundle, now: Moment) {
  proved require not has_name(@bundles, bundle.name)
  claim if succeeds {
    index = due_by(old @bundles, old bundle.at)
    identical(@bundles, (old @bundles)[..index] + [old bundle] + (old @bundles)[index..])
  }

  if bundle.at < now { fail Refusal.time_has_passed(bundle.at) }
  proof splits_after(self, bundle.at)
  spec due = due_by(@bundles, bundle.at)
  @bundles = proof_only(@bundles[..due] + [bundle] + @bundles[due..])
  place = (bundle.at, @next_turn)
  @next_turn += 1
  @places[bundle.name] = place
  spec entries = @queue.entries()
  spec entry = sorted.Entry { key: place, value: bundle }
  _ = @queue.put(place, bundle)
  prove identical(@queue.entries(), entries[..due] + [entry] + entries[due..])
}

fn Schedule.remove(edit self, name: Str) -> Bundle {
  claim match position_of(old @bundles, name) {
    some(at) => succeeds
      and identical(result, (old @bundles)[at])
      and identical(@bundles, (old @bundles).without(at))
    none => fails Refusal.not_waiting(_) and identical(@bundles, old @bundles)
  }

  place = @place_of(name) else fail Refusal.not_waiting(name)
  spec index = position_of(@bundles, name) else 0
  spec entries = @queue.entries()
  proof splits_around(self, index)
  @places.swap_remove(name)
  @bundles = proof_only(@bundles.without(index))
  removed = @queue.remove(place) else panic("each place has its bundle")
  prove identical(@queue.entries(), entries.without(index))
  removed
}

fn Schedule.amend(edit self, amendment: Amendment, name: Text, version: Int) {
  claim match after_amendment(old @bundles, amendment, name, version) {
    some(plan) => succeeds and identical(@bundles, plan)
    none => fails
  }

  claim @bundles.size == old @bundles.size
  claim if succeeds { has_name(old @bundles, amendment.bundle) }
  claim every index, before in old @bundles {
    if succeeds and before.name == amendment.bundle {
      amendment.turns(before, @bundles[index], name, version)
    } else {
      identical(@bundles[index], before)
    }
  }

  place = @place_of(amendment.bundle) else fail Refusal.not_waiting(amendment.bundle)
  spec index = position_of(@bundles, amendment.bundle) else 0
  proof splits_around(self, index)
  spec entries = @queue.entries()
  edit bundle = @queue.get(place) else panic("each place has its bundle")
  prove identical(bundle, @bundles[index])
  amendment.apply(edit bundle, name, version)
  spec entry = sorted.Entry { key: place, value: bundle }
  @bundles = proof_only(@bundles.with_item_at(index, entry.value))

  // This step keeps the next one's search short.
  prove identical(@queue.entries(), sorted.with_entry(entries, entry))
  prove identical(@queue.entries(), entries.with_item_at(index, entry))
}

// The bundle's time after the commit's first `count` steps, or none if they cancel it.
pub spec fn time_asked(bundle: Bundle, commit: Commit, count: Int) -> Moment? {
  decreases count
  claim result is none
    or result == bundle.at
    or any step in commit.transaction.steps { step is :move(_, _) }

  claim result == bundle.at or any step in commit.transaction.steps { step.bundle() == bundle.name }

  match commit.transaction.steps.get(count - 1) {
    none => bundle.at
    some(:cancel(name)) if name == bundle.name => none
    some(:move(name, to)) if name == bundle.name => to.moment(commit.made_at)
    else => time_asked(bundle, commit, count - 1)
  }
}

// The last change that the commit's first `count` steps make to this field of the bundle.
pub spec fn change_asked(name: Text, field: Field, commit: Commit, count: Int) -> Change? {
  decreases count

  match try commit.transaction.steps.get(count - 1) {
    :amend(made) if made.bundle == name and made.field == field => made.change
    else => change_asked(name, field, commit, count - 1)
  }
}

// Each field that the commit's first `count` steps amend has changed as asked, and no other has.
pub spec fn has_edits_asked(
  before: Bundle,
  after: Bundle,
  commit: Commit,
  version: Int,
  count: Int,
) -> Bool {
  opaque
  every field: Field {
    match change_asked(before.name, field, commit, count) {
      some(change) => shows_change(after, field, change, commit.transaction.name, version)
      none => is_untouched(before, after, field)
    }
  }
}

// `after` is `before`, with the time and the edits that the commit's first `count` steps ask for.
pub spec fn is_kept(
  before: Bundle,
  after: Bundle,
  commit: Commit,
  version: Int,
  count: Int,
) -> Bool {
  is_amended = after.amended is not none
    and any step in commit.transaction.steps { step is :amend(made) and made.bundle == before.name }

  after.name == before.name
    and after.version == before.version
    and time_asked(before, commit, count) == after.at
    and has_edits_asked(before, after, commit, version, count)
    and (is_amended or identical(after, Bundle { ..before, at: after.at }))
}

pub spec fn is_made_by(bundle: Bundle, commit: Commit, version: Int) -> Bool {
  Transaction { name, when, writes, .. } = commit.transaction
  identical(bundle, Bundle { name, version, at: when.moment(commit.made_at), writes })
}

// The plan has the commit's own bundle, and each one that wasn't canceled, at the time of its last
// move. It has nothing else, no bundle gets a new version, and only amendments change its writes.
pub spec fn follows_commit(was: [Bundle], plan: [Bundle], commit: Commit, version: Int) -> Bool {
  Transaction { writes, steps, .. } = commit.transaction
  none_altered = every after in plan {
    (not writes.is_empty() and is_made_by(after, commit, version))
      or any before in was { is_kept(before, after, commit, version, steps.size) }
  }

  none_lost = every before in was {
    steps.has(:cancel(before.name))
      or any after in plan { is_kept(before, after, commit, version, steps.size) }
  }

  canceled_are_gone = every bundle in plan { not steps.has(:cancel(bundle.name)) }
  has_own = writes.is_empty() or any bundle in plan { is_made_by(bundle, commit, version) }
  amended_were_waiting = every step in steps {
    if step is :amend(made) { has_name(was, made.bundle) }
  }

  none_altered and none_lost and canceled_are_gone and has_own and amended_were_waiting
}

// Without a move or a new bundle, nothing comes due.
pub proof fn times_are_kept(was: [Bundle], plan: [Bundle], commit: Commit, version: Int) {
  require follows_commit(was, plan, commit, version),
    every bundle in was { bundle.at > commit.made_at }

  claim if commit.transaction.writes.is_empty()
      and every step in commit.transaction.steps { step is not :move(_, _) } {
    plan.size == 0 or plan[0].at > commit.made_at
  }
}

pub spec fn due_by(bundles: [Bundle], moment: Moment) -> Int {
  claim 0 <= result <= bundles.size

  bundles.find_where(bundle => bundle.at > moment) else bundles.size
}

// Returns how many bundles are due by this moment. They're the first ones.
pub fn count_due(plan: [Bundle], moment: Moment) -> Int {
  proved require is_in_order(plan)
  claim 0 <= result <= plan.size and result == due_by(plan, moment)
  claim every index, bundle in plan { (index < result) == (bundle.at <= moment) }

  plan.partition_point(bundle => bundle.at <= moment)
}

spec fn with_bundle(bundles: [Bundle], bundle: Bundle, now: Moment) -> [Bundle]? {
  if bundle.at < now { return none }
  index = due_by(bundles, bundle.at)
  bundles[..index] + [bundle] + bundles[index..]
}

spec fn position_of(bundles: [Bundle], name: Str) -> Int? {
  bundles.find_where(bundle => bundle.name == name)
}

pub spec fn is_ahead(bundles: [Bundle], earlier: Text, later: Text) -> Bool {
  position_of(bundles, earlier) is some(first)
    and position_of(bundles, later) is some(second)
    and first < second
}

// A proof's numbers have no limit. A real version always fits.
spec fn fits(version: Int) -> Bool { Int.min_value() <= version <= Int.max_value() }

spec fn after_amendment(
  bundles: [Bundle],
  amendment: Amendment,
  name: Text,
  version: Int,
) -> [Bundle]? {
  if not fits(version) { return none }
  index = try position_of(bundles, amendment.bundle)
  bundles.with_item_at(index, try amendment.applied(bundles[index], name, version))
}

spec fn after_step(bundles: [Bundle], step: Step, commit: Commit, version: Int) -> [Bundle]? {
  now = commit.made_at
  match step {
    :cancel(name) => bundles.without(try position_of(bundles, name))
    :move(name, to) => {
      index = try position_of(bundles, name)
      with_bundle(bundles.without(index), Bundle { ..bundles[index], at: to.moment(now) }, now)
    }
    :confirm(_) => bundles
    :amend(amendment) => after_amendment(bundles, amendment, commit.transaction.name, version)
  }
}

spec fn after_steps(bundles: [Bundle], steps: [Step], commit: Commit, version: Int) -> [Bundle]? {
  first = steps.first() else return bundles
  after_steps(try after_step(bundles, first, commit, version), steps[1..], commit, version)
}

// The exact schedule that a commit asks for, down to the order of bundles that have the same time.
// It's none if the commit names a time that has passed or a bundle that isn't waiting, or if one of
// its amendments can't be made.
pub spec fn planned(was: [Bundle], commit: Commit, version: Int) -> [Bundle]? {
  now = commit.made_at
  Transaction { name, when, writes, steps, .. } = commit.transaction
  rearranged = try after_steps(was, steps, commit, version)
  if writes.is_empty() { return rearranged }
  if not fits(version) { return none }
  with_bundle(rearranged, Bundle { name, version, at: when.moment(now), writes }, now)
}

// The step doesn't cancel `before`, and leaves it as `after`.
spec fn follows_step(
  before: Bundle,
  after: Bundle,
  step: Step,
  commit: Commit,
  version: Int,
) -> Bool {
  match step {
    :cancel(name) if name == before.name => false
    :move(name, to) if name == before.name => after.at >= commit.made_at
      and identical(after, Bundle { ..before, at: to.moment(commit.made_at) })
    :amend(made) if made.bundle == before.name =>
      made.turns(before, after, commit.transaction.name, version)
    else => identical(after, before)
  }
}

proof fn still_kept(
  first: Bundle,
  before: Bundle,
  after: Bundle,
  commit: Commit,
  version: Int,
  count: Int,
) {
  require 0 <= count < commit.transaction.steps.size, is_kept(first, before, commit, version, count)
  require follows_step(before, after, commit.transaction.steps[count], commit, version)

  claim is_kept(first, after, commit, version, count + 1)
}

fn Schedule.take_step(edit self, step: Step, commit: Commit, version: Int) {
  claim match after_step(old @bundles, step, commit, version) {
    some(plan) => succeeds and identical(@bundles, plan)
    none => fails Refusal.time_has_passed(_)
      or fails Refusal.not_waiting(_)
      or fails Refusal.no_edit(_, _)
      or fails Refusal.amended_phrase_not_once(_, _, _, _)
  }

  claim if succeeds and step is :cancel(name) { has_name(old @bundles, name) }
  claim if succeeds and step is :amend(made) { has_name(old @bundles, made.bundle) }
  claim if succeeds {
    every after in @bundles {
      any before in old @bundles { follows_step(before, after, step, commit, version) }
    }
  }

  claim if succeeds {
    every before in old @bundles {
      step == :cancel(before.name)
        or any after in @bundles { follows_step(before, after, step, commit, version) }
    }
  }

  now = commit.made_at
  match step {
    :cancel(bundle) => _ = @remove(bundle)
    :move(bundle, to) => {
      moved = @remove(bundle)
      @add(Bundle { ..moved, at: to.moment(now) }, now)
    }
    :confirm(_) => {}
    :amend(made) => @amend(made, commit.transaction.name, version)
  }
}

// Takes the commit's steps, and then adds its own bundle. A refusal may leave some of that done.
pub fn Schedule.apply(edit self, commit: Commit, version: Int) {
  proved require not has_name(@bundles, commit.transaction.name)
  claim if succeeds { follows_commit(old @bundles, @bundles, commit, version) }
  claim match planned(old @bundles, commit, version) {
    some(plan) => succeeds and identical(@bundles, plan)
    none => fails Refusal.time_has_passed(_)
      or fails Refusal.not_waiting(_)
      or fails Refusal.no_edit(_, _)
      or fails Refusal.amended_phrase_not_once(_, _, _, _)
  }

  // Nothing is given a time in the past.
  claim every bundle in @bundles {
    bundle.at >= commit.made_at
      or any before in old @bundles { before.name == bundle.name and before.at == bundle.at }
  }

  Transaction { name, writes, steps, .. } = commit.transaction
  for count, step in steps {
    invariant identical(
      after_steps(@bundles, steps[count..], commit, version),
      after_steps(old @bundles, steps, commit, version),
    )
    invariant every after in @bundles {
      any before in old @bundles { is_kept(before, after, commit, version, count) }
    }

    invariant every index in 0..count {
      if steps[index] is :cancel(canceled) { canceled != name and not has_name(@bundles, canceled) }
    }

    // A move takes a bundle out, but puts it back within the same step.
    invariant every before in old @bundles {
      steps.has(:cancel(before.name))
        or any after in @bundles { is_kept(before, after, commit, version, count) }
    }

    spec was = @bundles
    @take_step(step, commit, version)
    prove every first in old @bundles {
      every before in was {
        every after in @bundles {
          if is_kept(first, before, commit, version, count)
              and follows_step(before, after, step, commit, version) {
            is_kept(first, after, commit, version, count + 1)
          }
        }
      }
    } by {
      still_kept(first, before, after, commit, version, count)
    }
  }

  if not writes.is_empty() { @add(commit.own_bundle(version), commit.made_at) }
}

// Returns the bundles as the commit would leave them.
pub fn Schedule.plan_for(self, commit: Commit, version: Int) -> List<Bundle> {
  proved require not has_name(@bundles, commit.transaction.name)
  claim if succeeds {
    follows_commit(@bundles, result, commit, version) and has_distinct_names(result)
  }

  claim match planned(@bundles, commit, version) {
    some(plan) => succeeds and identical(result, plan)
    none => fails Refusal.time_has_passed(_)
      or fails Refusal.not_waiting(_)
      or fails Refusal.no_edit(_, _)
      or fails Refusal.amended_phrase_not_once(_, _, _, _)
  }

  // Only steps need a copy of the schedule, which costs twice as much as its list.
  if commit.only_adds() {
    own = commit.own_bundle(version)
    var plan = @list()
    plan.insert(count_due(plan, own.at), own)
    return plan
  }

  var rearranged = copy self
  rearranged.apply(commit, version)
  rearranged.list()
}
