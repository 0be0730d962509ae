// A move that swaps two bundles changes which has the last word on a field. That could undo an
// expiry or a correction whichever write is newer, so it's judged by order and not by age.
import ./forecast { Loss, Overwrite }
import ./schedule { Schedule }
import ./site { Bundle, Field }
import ./transaction { Transaction }

// Returns a loss for each write that directly follows one with another value, if the transaction
// swapped their bundles by turning `was` into `plan`.
pub fn find(transaction: Transaction, was: Schedule, plan: [Bundle]) -> List<Loss> {
  moved = Set.of(transaction.moved())
  if moved.is_empty() { return [] }

  var fields = Set<Field>()
  for bundle in plan {
    if moved.has(bundle.name) { fields.extend(bundle.writes.keys()) }
  }

  neighbors(plan, fields).filter_map(pair => {
    (first, second, field) = (plan[pair.first], plan[pair.second], pair.field)
    is_swapped =
      (moved.has(first.name) or moved.has(second.name)) and was.has_ahead(second.name, first.name)
    if not is_swapped or first.writes[field] == second.writes[field] { return none }
    some(Loss { overwrite: Overwrite.of(second, first.origin(field), field), kind: :swap })
  })
}

// The bundles at these two indexes write the field, and none between them does.
data Neighbors { first: Int, second: Int, field: Field }

fn neighbors(plan: [Bundle], fields: Set<Field>) -> List<Neighbors> {
  var pairs = List<Neighbors>(), last_writers = Map<Field, Int>()
  for second, bundle in plan {
    for field, _ in bundle.writes {
      if fields.has(field) and last_writers.put(field, second) is some(first) {
        pairs.push(Neighbors { first, second, field })
      }
    }
  }

  pairs
}

// Orders the losses for a refusal, by bundle and then by edit. A swap is last for its field, and is
// left out if another loss needs the same confirmation.
pub fn merge(take losses: List<Loss>, plan: [Bundle]) -> List<Loss> {
  if losses.all(loss => loss.kind is not :swap) { return losses }
  var asked = Set<Overwrite>()
  losses.retain(loss => asked.add(loss.overwrite))
  by_edit = losses.group_by(loss => (loss.overwrite.bundle, loss.overwrite.field))

  var ordered = List<Loss>()
  for bundle in plan {
    for field, _ in bundle.writes {
      if by_edit.get((bundle.name, field)) is some(found) { ordered += found }
    }
  }

  ordered
}
