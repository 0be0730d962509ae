// Short ways for tests to build bundles and transactions.
import ./amendment { Amendment }
import ./replacement { Replacement }
import ./site { Bundle, Field, Site }
import ./timeline { Timeline }
import ./transaction { Step, Transaction, When, unresolved_text }

pub type Write = (Field, Text?)

pub fn second(number: Int) -> Moment { Moment.from_seconds(number) }

pub fn write(page: Str, text: Str) -> Write { (Field { page }, text) }
pub fn withdraw(page: Str) -> Write { (Field { page }, none) }
pub fn link(page: Str, slot: Str, target: Str) -> Write { (Field { page, slot }, target) }
pub fn unlink(page: Str, slot: Str) -> Write { (Field { page, slot }, none) }

// Version 3 is named "v3".
pub fn bundle(version: Int, at: Int, take writes: List<Write>) -> Bundle {
  Bundle { name: "v{version}", version, at: second(at), writes: Frozen.of(Map.of_pairs(writes)) }
}

pub fn site_of(bundles: [Bundle]) -> Site {
  var built = Site.new()
  built.apply_all(bundles)
  built
}

// A schedule has no `==`, so this compares its list.
pub fn expect_same(first: Timeline, other: Timeline) {
  expect first.released == other.released and first.present == other.present
  expect first.waiting.list() == other.waiting.list()
  expect first.confirmed == other.confirmed and first.commits == other.commits
  expect first.ties.made == other.ties.made and first.ties.rewritten == other.ties.rewritten
}

pub fn at_second(number: Int) -> When { :at(second(number)) }

pub fn edits(
  name: Str,
  when: When,
  take writes: List<Write>,
  take steps: List<Step> = [],
) -> Transaction {
  Transaction { name, author: "ann", when, writes: Frozen.of(Map.of_pairs(writes)), steps }
}

pub fn rearrange(name: Str, take steps: List<Step>) -> Transaction { edits(name, :now, [], steps) }

pub fn amend(name: Str, new: Write) -> Step {
  :amend(Amendment { bundle: name, field: new.0, change: :set(new.1) })
}

pub fn drop(name: Str, page: Str, slot: Text? = none) -> Step {
  :amend(Amendment { bundle: name, field: Field { page, slot }, change: :drop })
}

pub fn reword(name: Str, page: Str, phrase: Str, new_phrase: Str) -> Step {
  :amend(Amendment {
    bundle: name,
    field: Field { page },
    change: :replace(Replacement { phrase, new_phrase }),
  })
}

// Adds a `replace` line to the end of the transaction.
pub fn with_replace(
  take made: Transaction,
  page: Str,
  phrase: Str,
  new_phrase: Str,
) -> Transaction {
  made.writes.edit_value(writes => writes.set(Field { page }, unresolved_text))
  made.replacements.get_or_insert(Field { page }, []).push(Replacement { phrase, new_phrase })
  made
}
