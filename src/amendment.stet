// A change to one of a waiting bundle's edits.
import ./replacement { Replacement, replaced }
import ./site { Bundle, Field, Host, Origin }
import ./transaction { Refusal }

// Setting none makes the edit a withdrawal or an unlink, where `drop` leaves no edit at all.
pub type Change = set(value: Text?) | replace(Replacement) | drop

// The journal has an amendment's two phrases side by side, so a Change is saved as this.
pub type SavedChange = set(value: Text?) | replace(phrase: Text, new_phrase: Text) | drop

pub Change is StandIn {
  is_lossless = true

  fn stand_in(self) -> SavedChange {
    match self {
      :set(value) => :set(value)
      :replace(asked) => :replace(asked.phrase, asked.new_phrase)
      :drop => :drop
    }
  }

  fn from_stand_in(take saved: SavedChange) -> Change? {
    match take saved {
      :set(value) => Change.set(value)
      :replace(phrase, new_phrase) => Change.replace(Replacement { phrase, new_phrase })
      :drop => Change.drop
    }
  }
}

claim every change: Change { Change.from_stand_in(change.stand_in()) == change }

pub data Amendment { bundle: Text, field: Field, change: Change }

fn Amendment.replace_in(self, bundle: Bundle, replacement: Replacement) -> Text {
  claim if succeeds {
    bundle.writes.get(@field) is some(some(text))
      and replaced(text, replacement) == some(result.bytes)
  }

  phrase = replacement.phrase
  some(some(text)) =
    bundle.writes.get(@field) else fail Refusal.amended_phrase_not_once(@bundle, @field, phrase, 0)
  replacement.apply(text)
    else fail Refusal.amended_phrase_not_once(@bundle, @field, phrase, replacement.count_in(text))
}

// The field has the same edit, or lack of one, and is no newer than it was.
pub spec fn is_untouched(before: Bundle, after: Bundle, field: Field) -> Bool {
  after.writes.get(field) == before.writes.get(field)
    and after.origin(field) == before.origin(field)
}

// The field is as this change leaves it, and counts as written by this transaction.
pub spec fn shows_change(
  bundle: Bundle,
  field: Field,
  change: Change,
  name: Text,
  version: Int,
) -> Bool {
  origin = bundle.origin(field)
  origin.transaction == name
    and origin.version == version
    and origin.host == Frozen.of(Host { name: bundle.name, version: bundle.version })
    and match change {
      :set(value) => bundle.writes.get(field) == some(value)
      :replace(_) => bundle.writes.get(field) is some(some(_))
      :drop => not bundle.writes.has(field)
    }
}

pub spec fn Amendment.turns(self, before: Bundle, after: Bundle, name: Text, version: Int) -> Bool {
  after.name == before.name
    and after.version == before.version
    and after.at == before.at
    and after.amended is not none
    and shows_change(after, @field, @change, name, version)
    and every field: Field { field == @field or is_untouched(before, after, field) }
}

// Amends the bundle for the transaction that has this name and version.
pub fn Amendment.apply(self, edit bundle: Bundle, name: Text, version: Int) {
  claim if succeeds {
    @turns(old bundle, bundle, name, version)
  } else {
    identical(bundle, old bundle)
  }

  claim if succeeds and @change is :replace(replacement) {
    (old bundle).writes.get(@field) is some(some(before))
      and bundle.writes.get(@field) is some(some(after))
      and replaced(before, replacement) == some(after.bytes)
  }

  match @change {
    :set(value) => bundle.writes.edit_value(writes => writes.set(@field, value))
    :replace(replacement) => {
      text = @replace_in(bundle, replacement)
      bundle.writes.edit_value(writes => writes.set(@field, text))
    }
    :drop => {
      if not bundle.writes.has(@field) { fail Refusal.no_edit(@bundle, @field) }
      bundle.writes.edit_value(writes => writes.retain((field, _) => field != @field))
    }
  }

  host = Frozen.of(Host { name: bundle.name, version: bundle.version })
  var origins = bundle.amended.take() else Frozen.of(Map<Field, Origin>())
  origins.edit_value(all => all.set(@field, Origin { transaction: name, version, host }))
  bundle.amended = origins
}

// This is `apply` in a form that claims can call. It returns none for a refusal.
pub fn Amendment.applied(self, bundle: Bundle, name: Text, version: Int) -> Bundle? {
  claim if result is some(after) { @turns(bundle, after, name, version) }

  var after = copy bundle
  @apply(edit after, name, version) catch _ { return none }
  after
}
