// A `replace` that's made on a waiting bundle's text holds a copy of a story that isn't out yet. So
// it's tied to that bundle, and can't be left to publish the story by itself.
import ./schedule { Schedule, Writers, has_distinct_names, has_name }
import ./site { Bundle, Field }
import ./transaction { Commit, Transaction }

// The bundle `carrier`, which has this version, replaced a phrase in `source`'s text of the page.
pub data Tie { carrier: Text, version: Int, source: Text, page: Field }

// Ties aren't saved. They follow from the commits, so a store from an earlier version has them too.
pub type Ties {
  pub readonly made: Map<Text, List<Tie>> = Map(),  // These are keyed by carrier.
  // The last version that amended a bundle's field by anything but a `replace`.
  pub readonly rewritten: Map<(Text, Field), Int> = Map(),
  writers: Writers = Writers.new(),
}
  claim every carrier, ties in @made {
    every tie in ties { tie.carrier == carrier }
  }

pub fn Ties.new() -> Ties { Ties {} }

pub spec fn Ties.has(self, tie: Tie) -> Bool {
  @made.get(tie.carrier) is some(ties) and ties.has(tie)
}

// `plan` is the schedule that the commit left.
pub fn Ties.record(edit self, commit: Commit, version: Int, plan: Schedule) {
  // No tie is forgotten, and only a rewrite counts as one.
  claim every tie: Tie {
    if (old self).has(tie) { @has(tie) }
  }

  claim every key: (Text, Field) {
    @rewritten.get(key)
      == if commit.transaction.has_rewrite(key.0, key.1) {
        some(version)
      } else {
        (old @rewritten).get(key)
      }
  }

  Commit { made_at, transaction } = commit
  @writers.record(transaction, plan, made_at)
  rewrites = transaction.rewrites()
  for count, rewrite in rewrites {
    invariant every key: (Text, Field) {
      @rewritten.get(key)
        == if rewrites[..count].has(key) { some(version) } else { (old @rewritten).get(key) }
    }

    @rewritten[rewrite] = version
  }

  prove every key: (Text, Field) {
    rewrites.has((key.0, key.1)) == transaction.has_rewrite(key.0, key.1)
  }

  carrier = transaction.name
  if transaction.when.moment(made_at) <= made_at { return }
  for page, _ in transaction.replacements {
    place = plan.place_of(carrier) else return

    // This is the bundle that the replace took its text from. See writers.stet.
    source = @writers.last_before(place, page, plan) else continue
    @made.get_or_insert(carrier, []).push(Tie { carrier, version, source, page })
  }
}

// Either bundle's text has been rewritten or dropped since the tie was made.
fn Ties.is_rewritten(self, tie: Tie) -> Bool {
  @rewritten.has((tie.carrier, tie.page))
    or (@rewritten.get((tie.source, tie.page)) is some(version) and version > tie.version)
}

// The plan has both bundles, and the carrier doesn't come out before the source.
spec fn is_in_time(tie: Tie, plan: [Bundle]) -> Bool {
  any carrier in plan {
    any source in plan {
      carrier.name == tie.carrier and source.name == tie.source and source.at <= carrier.at
    }
  }
}

fn waits_in_time(tie: Tie, waiting: Schedule) -> Bool {
  claim result == is_in_time(tie, waiting.bundles)

  waiting.get(tie.carrier) is some(carrier)
    and waiting.get(tie.source) is some(source)
    and source.at <= carrier.at
}

// The tie hasn't ended, and an earlier version didn't leave it broken.
spec fn Ties.holds(self, tie: Tie, waiting: [Bundle]) -> Bool {
  @has(tie) and is_in_time(tie, waiting) and not @is_rewritten(tie)
}

spec fn keeps_copy(tie: Tie, transaction: Transaction, plan: [Bundle]) -> Bool {
  has_name(plan, tie.carrier) and not transaction.has_rewrite(tie.carrier, tie.page)
}

// By turning `was` into `plan`, the transaction leaves the carrier's copy to come out by itself.
pub spec fn Ties.is_broken_by(
  self,
  tie: Tie,
  transaction: Transaction,
  was: [Bundle],
  plan: [Bundle],
) -> Bool {
  opaque
  @holds(tie, was)
    and keeps_copy(tie, transaction, plan)
    and (transaction.has_rewrite(tie.source, tie.page) or not is_in_time(tie, plan))
}

// Returns the ties that the transaction would break by turning `waiting` into `plan`, in order of
// their carriers' versions and then their pages.
pub fn Ties.broken_by(
  self,
  transaction: Transaction,
  waiting: Schedule,
  plan: [Bundle],
) -> List<Tie> {
  proved require has_distinct_names(plan)
  proved require every before in waiting.bundles {
    (any step in transaction.steps { step.bundle() == before.name })
      or any after in plan { after.name == before.name and after.at == before.at }
  }

  claim every tie: Tie {
    result.has(tie) == @is_broken_by(tie, transaction, waiting.bundles, plan)
  }

  changed = Set.of(transaction.changed())
  if changed.is_empty() { return [] }
  rewrites = Set.of(transaction.rewrites())

  // A tie is at stake if either bundle changes, it held until now, and the carrier keeps its copy.
  var ties = List<Tie>()
  for count, carrier in plan {
    invariant every tie: Tie {
      ties.has(tie)
        == ((changed.has(tie.carrier) or changed.has(tie.source))
          and @holds(tie, waiting.bundles)
          and keeps_copy(tie, transaction, plan[..count]))
    }

    carried = @made.get(carrier.name) else continue
    ties += carried.filter(tie => {
      (changed.has(tie.carrier) or changed.has(tie.source))
        and waits_in_time(tie, waiting)
        and not @is_rewritten(tie)
        and not rewrites.has((tie.carrier, tie.page))
    })
  }

  if ties.is_empty() { return [] }

  // It's broken if its source is gone, comes out later, or is rewritten.
  times = times_of(plan)
  ties.retain(tie => {
    source_at = times.get(tie.source) else return true
    times[tie.carrier] < source_at or rewrites.has((tie.source, tie.page))
  })

  ties.sorted_by(tie => (tie.version, tie.page.page[..]))
}

fn times_of(plan: [Bundle]) -> Map<Text, Moment> {
  proved require has_distinct_names(plan)
  claim every bundle in plan { result.get(bundle.name) == bundle.at }
  claim every name, _ in result { has_name(plan, name) }

  Map.of(plan, bundle => (bundle.name, bundle.at))
}
