// A `replace` as one of a transaction's own edits. It's made once, when the transaction is
// committed, and from then on it's a write of the resulting text.
import ./outline { Outline }
import ./phrases { count_occurrences, replace_once }
import ./schedule { Schedule }
import ./site { Field, Site }
import ./transaction { Refusal, Transaction }

pub data Replacement { phrase: Text, new_phrase: Text }

fn replace_each(page: Field, before: Text?, replacements: [Replacement]) -> Text {
  var text = before else fail Refusal.missing(page)
  for replacement in replacements {
    Replacement { phrase, new_phrase } = replacement
    text = replace_once(text, phrase, new_phrase)
      else fail Refusal.not_once_in_page(page, phrase, count_occurrences(text, phrase))
  }

  text
}

pub data FailedEdit { field: Field, refusal: Refusal }

// Gives each replaced page its resulting text, and returns the first edit that fails. Another fault
// may have to be reported before that one, so a page whose edit fails is left as it was.
pub fn resolve(
  edit transaction: Transaction,
  present: Site,
  plan: Schedule,
  summary: Outline,
  at: Moment,
) -> FailedEdit? {
  var failed: FailedEdit? = none
  for field, replacements in transaction.replacements {
    before = summary.value_at(present, plan, field, at)
    text = some(replace_each(field, before, replacements)) catch refusal {
      if failed is none { failed = FailedEdit { field, refusal } }
      before
    }

    transaction.writes.edit_value(writes => writes.set(field, text))
  }

  failed
}
