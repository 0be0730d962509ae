// A `replace` as one of a transaction's own edits. It's made once, when the transaction is
// committed, and from then on it's a write of the resulting text.
import ./outline { Outline, value_in }
import ./replacement { Replacement, replaced }
import ./schedule { Schedule, due_by }
import ./site { Bundle, Field, Site }
import ./transaction { Refusal, Transaction }

// Each one is made on the text that those before it leave.
spec fn after_replacements(text: [u8], replacements: [Replacement]) -> [u8]? {
  last = replacements.last() else return text
  before = try after_replacements(text, replacements[..replacements.size - 1])
  replaced(before, last)
}

spec fn gives(before: Text?, replacements: [Replacement], after: Text?) -> Bool {
  before is some(first)
    and after is some(last)
    and after_replacements(first, replacements) == some(last.bytes)
}

fn replace_each(page: Field, before: Text?, replacements: [Replacement]) -> Text {
  claim if succeeds { gives(before, replacements, result) }
  claim if before is none { fails Refusal.missing(_) }
  claim if before is some(text) {
    if after_replacements(text, replacements) is none {
      fails Refusal.own_phrase_not_once(_, _, _)
    } else {
      succeeds
    }
  }

  var text = before else fail Refusal.missing(page)
  for count, replacement in replacements {
    invariant gives(before, replacements[..count], text)

    text = replacement.apply(text)
      else fail Refusal.own_phrase_not_once(page, replacement.phrase, replacement.count_in(text))
  }

  text
}

pub data FailedEdit { field: Field, refusal: Refusal } where refusal is not :conflicts(_)

// Each replaced page is published in the plan at that moment, and the transaction writes what its
// replacements make of that text.
pub spec fn is_resolved(made: Transaction, present: Site, plan: [Bundle], at: Moment) -> Bool {
  every field, replacements in made.replacements {
    made.writes.get(field) is some(text)
      and gives(value_in(present, plan, due_by(plan, at), field), replacements, text)
  }
}

// Gives each replaced page its resulting text, and returns the first edit that fails. Another fault
// may have to be reported before that one, so a page whose edit fails is left as it was.
pub fn resolve(
  edit transaction: Transaction,
  present: Site,
  plan: Schedule,
  summary: Outline,
  at: Moment,
) -> FailedEdit? {
  proved require summary.describes(plan.bundles)
  claim transaction.fills_in(old transaction)
  claim if result is none { is_resolved(transaction, present, plan.bundles, at) }

  var failed: FailedEdit? = none
  for field, replacements in transaction.replacements {
    before = summary.value_at(present, plan, field, at)
    text = some(replace_each(field, before, replacements)) catch refusal {
      if failed is none { failed = FailedEdit { field, refusal } }
      before
    }

    transaction.writes.edit_value(writes => writes.set(field, text))
  }

  failed
}
