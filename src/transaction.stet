// What an editor asks for, and the reasons why it may be refused.
import ./amendment { Amendment }
import ./broken_links { BrokenLink }
import ./overwrites { Loss, Overwrite }
import ./replacement { Replacement }
import ./site { Bundle, Field, Writes }
import ./ties { Tie }

pub type When = now | after(Duration) | at(Moment)

pub fn When.moment(self, now: Moment) -> Moment {
  match self {
    :now => now
    :after(delay) => now + delay
    :at(moment) => moment
  }
}

// A change to the bundles that are already waiting.
pub type Step =
  | cancel(bundle: Text)
  | move(bundle: Text, to: When)
  | confirm(Overwrite)
  | amend(Amendment)

// Returns the name of the bundle that it changes.
pub fn Step.bundle(self) -> Text? {
  match self {
    :cancel(name) | :move(name, _) => name
    :amend(made) => made.bundle
    :confirm(_) => none
  }
}

// The steps happen at once. The writes, if there are any, become a bundle that has the
// transaction's name and takes effect at `when`. A page that has replacements has a place among the
// writes too, which starts as `unresolved_text`.
pub data Transaction {
  name: Text,
  author: Text,
  when: When,
  writes: Frozen<Writes>,
  steps: List<Step>,
  replacements: Map<Field, List<Replacement>> = Map(),
}

// A replaced page is written with this until the engine works out its text, which it does before
// the transaction is saved. No script can write an empty text.
pub const unresolved_text = ""

// It's the transaction that was asked for, and differs only in the texts of its replaced pages.
pub spec fn Transaction.fills_in(self, asked: Transaction) -> Bool {
  identical(self, Transaction { ..asked, writes: @writes })
    and (if @replacements.is_empty() { identical(@writes, asked.writes) })
    and every field: Field {
      if @replacements.has(field) {
        @writes.has(field)
      } else {
        @writes.get(field) == asked.writes.get(field)
      }
    }
}

// The two are equal, apart from the texts that their replacements gave.
pub fn Transaction.asks_same_as(self, other: Transaction) -> Bool {
  claim if @replacements.is_empty() { result == (self == other) }
  claim if result {
    Transaction { ..self, writes: other.writes } == other and every field: Field {
      @replacements.has(field) or @writes.get(field) == other.writes.get(field)
    }
  }

  Transaction { ..self, writes: other.writes } == other
    and other.writes.all((field, _) => @writes.has(field))
    and @writes.all((field, value) => {
      other.writes.get(field) is some(theirs) and (theirs == value or @replacements.has(field))
    })
}

pub fn Transaction.only_steps(self) -> Transaction {
  claim result.name == @name and identical(result.steps, @steps) and result.writes.is_empty()

  Transaction { ..self, writes: Frozen.of(Map()), replacements: Map() }
}

pub fn Transaction.confirmations(self) -> List<Overwrite> {
  claim every overwrite: Overwrite { result.has(overwrite) == @steps.has(:confirm(overwrite)) }

  @steps.filter_map(step => if step is :confirm(overwrite) { some(overwrite) } else { none })
}

pub spec fn Transaction.moves(self, bundle: Text) -> Bool {
  any step in @steps { step is :move(name, _) and name == bundle }
}

// Returns the names of the bundles that it moves.
pub fn Transaction.moved(self) -> List<Text> {
  claim every bundle: Text { result.has(bundle) == @moves(bundle) }

  @steps.filter_map(step => if step is :move(bundle, _) { some(bundle) } else { none })
}

// Returns the names of the bundles that it cancels, moves or amends.
pub fn Transaction.changed(self) -> List<Text> {
  claim every step in @steps {
    if step.bundle() is some(bundle) { result.has(bundle) }
  }

  @steps.filter_map(step => step.bundle())
}

// Returns the fields that it amends in each bundle, in the order in which it first names them.
pub fn Transaction.amended(self) -> Map<Text, Set<Field>> {
  var fields = Map<Text, Set<Field>>()
  for step in @steps {
    if step is :amend(made) { fields.get_or_insert(made.bundle, Set()).add(made.field) }
  }

  fields
}

// It amends that field of the bundle by anything but a `replace`.
pub spec fn Transaction.has_rewrite(self, bundle: Text, field: Field) -> Bool {
  any step in @steps {
    step is :amend(made)
      and made.bundle == bundle
      and made.field == field
      and made.change is not :replace(_)
  }
}

pub fn Transaction.rewrites(self) -> List<(Text, Field)> {
  claim every bundle: Text {
    every field: Field { result.has((bundle, field)) == @has_rewrite(bundle, field) }
  }

  @steps.filter_map(step => {
    :amend(made) = step else return none
    if made.change is :replace(_) { none } else { some((made.bundle, made.field)) }
  })
}

pub data Commit { made_at: Moment, transaction: Transaction }

// Returns the bundle that the transaction's own edits become.
pub fn Commit.own_bundle(self, version: Int) -> Bundle {
  Transaction { name, when, writes, .. } = @transaction
  Bundle { name, version, at: when.moment(@made_at), writes }
}

// It adds its own bundle, at a time that hasn't passed, and touches no other.
pub fn Commit.only_adds(self) -> Bool {
  Transaction { when, writes, steps, .. } = @transaction
  steps.is_empty() and not writes.is_empty() and when.moment(@made_at) >= @made_at
}

pub data Conflicts { broken_links: List<BrokenLink> = [], losses: List<Loss> = [] }

pub type Refusal =
  | name_taken
  | time_has_passed(Moment)
  | not_waiting(bundle: Text)
  | no_edit(bundle: Text, field: Field)
  | amended_phrase_not_once(bundle: Text, field: Field, phrase: Text, count: Int)
  | nothing_to_amend(bundle: Text, field: Field)
  | emptied(bundle: Text)
  | missing(Field)
  | own_phrase_not_once(page: Field, phrase: Text, count: Int)
  | tied(List<Tie>)
  | nothing_to_confirm(Overwrite)
  | conflicts(Conflicts)
