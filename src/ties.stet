// A `replace` that's made on a waiting bundle's text holds a copy of a story that isn't out yet. So
// it's tied to that bundle, and can't be left to publish the story by itself.
import ./schedule { Schedule }
import ./site { Bundle, Field }
import ./transaction { Commit, Transaction }
import ./writers { Writers }

// The bundle `carrier`, which has this version, replaced a phrase in `source`'s text of the page.
pub data Tie { carrier: Text, version: Int, source: Text, page: Field }

// Ties aren't saved. They follow from the commits, so a store from an earlier version has them too.
pub type Ties {
  pub readonly made: Map<Text, List<Tie>> = Map(),  // These are keyed by carrier.
  // The last version that amended a bundle's field by anything but a `replace`.
  pub readonly rewritten: Map<(Text, Field), Int> = Map(),
  writers: Writers = Writers.new(),
}

pub fn Ties.new() -> Ties { Ties {} }

// `plan` is the schedule that the commit left.
pub fn Ties.record(edit self, commit: Commit, version: Int, plan: Schedule) {
  Commit { made_at, transaction } = commit
  @writers.record(transaction, plan, made_at)
  for rewrite in transaction.rewrites() { @rewritten[rewrite] = version }

  carrier = transaction.name
  if transaction.when.moment(made_at) <= made_at { return }
  for page, _ in transaction.replacements {
    place = plan.place_of(carrier) else return
    source = @writers.last_before(place, page, plan) else continue
    @made.get_or_insert(carrier, []).push(Tie { carrier, version, source, page })
  }
}

fn Ties.is_rewritten(self, bundle: Text, tie: Tie) -> Bool {
  @rewritten.get((bundle, tie.page)) is some(version) and version > tie.version
}

// The tie hasn't ended, and an earlier version didn't leave it broken.
pub fn Ties.holds(self, tie: Tie, waiting: Schedule) -> Bool {
  waiting.get(tie.carrier) is some(carrier)
    and waiting.get(tie.source) is some(source)
    and source.at <= carrier.at
    and not @is_rewritten(tie.carrier, tie)
    and not @is_rewritten(tie.source, tie)
}

// Returns the ties that the transaction would break by turning `waiting` into `plan`, in order of
// their carriers' versions and then their pages.
pub fn Ties.broken_by(
  self,
  transaction: Transaction,
  waiting: Schedule,
  plan: [Bundle],
) -> List<Tie> {
  changed = Set.of(transaction.changed())
  if changed.is_empty() { return [] }
  rewrites = Set.of(transaction.rewrites())

  var at_stake = List<Tie>()
  for carrier in plan {
    for tie in @made.get(carrier.name) else continue {
      if (changed.has(tie.carrier) or changed.has(tie.source))
          and @holds(tie, waiting)
          and not rewrites.has((tie.carrier, tie.page)) {
        at_stake.push(tie)
      }
    }
  }

  if at_stake.is_empty() { return [] }
  times = Map.of(plan, bundle => (bundle.name, bundle.at))
  at_stake.retain(tie => {
    source_at = times.get(tie.source) else return true
    times[tie.carrier] < source_at or rewrites.has((tie.source, tie.page))
  })

  at_stake.sorted_by(tie => (tie.version, tie.page.page[..]))
}
