// A move that swaps two bundles changes which has the last word on a field. That could undo an
// expiry or a correction whichever write is newer, so it's judged by order and not by age.
import ./overwrites { Loss, Overwrite }
import ./schedule { Schedule, is_ahead, last_writer }
import ./site { Bundle, Field }
import ./transaction { Transaction }

// The bundles at these two indexes write the field, and none between them does.
data Neighbors { first: Int, second: Int, field: Field }

spec fn Neighbors.are_in(self, plan: [Bundle]) -> Bool {
  0 <= @first < @second < plan.size
    and plan[@second].writes.has(@field)
    and last_writer(plan, @second, @field) == @first
}

// `second` was ahead of `first` until the transaction moved one of them, and the loss is of
// exactly `first`'s write, which `second` changes.
spec fn Neighbors.are_swapped(
  self,
  transaction: Transaction,
  was: [Bundle],
  plan: [Bundle],
  loss: Loss,
) -> Bool {
  if not @are_in(plan) { return false }
  (first, second) = (plan[@first], plan[@second])
  Overwrite { bundle, correction, field, host } = loss.overwrite
  loss.kind is :swap
    and field == @field
    and (transaction.moves(first.name) or transaction.moves(second.name))
    and is_ahead(was, second.name, first.name)
    and first.writes.get(field) != second.writes.get(field)
    and bundle == second.name
    and correction == first.origin(field).transaction
    and host == first.origin(field).host?.name
}

// By turning `was` into `plan`, the transaction makes this swap.
pub spec fn has_swap(transaction: Transaction, was: [Bundle], plan: [Bundle], loss: Loss) -> Bool {
  opaque

  claim if result { loss.kind is :swap and not transaction.steps.is_empty() }

  any pair: Neighbors { pair.are_swapped(transaction, was, plan, loss) }
}

pub fn find(transaction: Transaction, was: Schedule, plan: [Bundle]) -> List<Loss> {
  claim every loss: Loss {
    result.has(loss) == has_swap(transaction, was.bundles, plan, loss)
  }

  moved = Set.of(transaction.moved())
  if moved.is_empty() { return [] }

  var fields = Set<Field>()
  for index, bundle in plan {
    invariant every earlier in plan[..index] {
      every field: Field {
        if moved.has(earlier.name) and earlier.writes.has(field) { fields.has(field) }
      }
    }

    if moved.has(bundle.name) { fields.extend(bundle.writes.keys()) }
  }

  pairs = neighbors(plan, fields)
  var losses = List<Loss>()
  for count, pair in pairs {
    invariant every loss in losses { has_swap(transaction, was.bundles, plan, loss) }
    invariant every done in pairs[..count] {
      every loss: Loss {
        if done.are_swapped(transaction, was.bundles, plan, loss) { losses.has(loss) }
      }
    }

    prove pairs.has(pair) and pair.are_in(plan)
    (first, second, field) = (plan[pair.first], plan[pair.second], pair.field)
    is_swapped =
      (moved.has(first.name) or moved.has(second.name)) and was.has_ahead(second.name, first.name)
    if is_swapped and first.writes[field] != second.writes[field] {
      found = Loss { overwrite: Overwrite.of(second, first.origin(field), field), kind: :swap }
      prove pair.are_swapped(transaction, was.bundles, plan, found)
      losses.push(found)
    }
  }

  losses
}

fn neighbors(plan: [Bundle], fields: Set<Field>) -> List<Neighbors> {
  claim every pair: Neighbors {
    result.has(pair) == (pair.are_in(plan) and fields.has(pair.field))
  }

  var pairs = List<Neighbors>(), last_writers = Map<Field, Int>()
  for second, bundle in plan {
    invariant every pair: Neighbors {
      pairs.has(pair) == (pair.are_in(plan) and fields.has(pair.field) and pair.second < second)
    }

    invariant every other in fields { last_writers.get(other) == last_writer(plan, second, other) }

    for field, _ in bundle.writes {
      invariant every pair: Neighbors {
        is_done = pair.second < second or (pair.second == second and not _rest.has(pair.field))
        pairs.has(pair) == (pair.are_in(plan) and fields.has(pair.field) and is_done)
      }

      invariant every other in fields {
        last_writers.get(other)
          == if bundle.writes.has(other) and not _rest.has(other) {
            some(second)
          } else {
            last_writer(plan, second, other)
          }
      }

      if fields.has(field) and last_writers.put(field, second) is some(first) {
        pairs.push(Neighbors { first, second, field })
      }
    }
  }

  pairs
}

// Orders the losses for a refusal, by bundle and then by edit. A swap is last for its field, and is
// left out if another loss needs the same confirmation.
pub fn merge(take losses: List<Loss>, plan: [Bundle]) -> List<Loss> {
  if losses.all(loss => loss.kind is not :swap) { return losses }
  var asked = Set<Overwrite>()
  losses.retain(loss => asked.add(loss.overwrite))
  by_edit = losses.group_by(loss => (loss.overwrite.bundle, loss.overwrite.field))

  var ordered = List<Loss>()
  for bundle in plan {
    for field, _ in bundle.writes {
      if by_edit.get((bundle.name, field)) is some(found) { ordered += found }
    }
  }

  ordered
}
