// A change to one of a waiting bundle's edits.
import ./site { Bundle, Field, Host, Origin }
import ./transaction { Refusal }

// Setting none makes the edit a withdrawal or an unlink, where `drop` leaves no edit at all.
pub type Change = set(value: Text?) | replace(phrase: Text, replacement: Text) | drop

pub data Amendment { bundle: Text, field: Field, change: Change }

// Overlapping occurrences count.
fn count_occurrences(text: [u8], phrase: [u8]) -> Int {
  var count = 0
  for at in 0..text.size {
    if text[at..].starts_with(phrase) { count += 1 }
  }

  count
}

// Returns none unless the phrase's first occurrence is also its last.
fn replace_once(text: Str, phrase: Str, replacement: Str) -> Text? {
  (before, some(after)) = text.cut_text(phrase) else return none
  if text.cut_last_text(phrase).0.size != before.size { return none }
  "{before}{replacement}{after}"
}

fn Amendment.replaced(self, bundle: Bundle, phrase: Text, replacement: Text) -> Text {
  some(some(text)) =
    bundle.writes.get(@field) else fail Refusal.not_once(@bundle, @field, phrase, 0)
  replace_once(text, phrase, replacement)
    else fail Refusal.not_once(@bundle, @field, phrase, count_occurrences(text, phrase))
}

// Amends the bundle for the transaction that has this name and version.
pub fn Amendment.apply(self, edit bundle: Bundle, name: Text, version: Int) {
  match @change {
    :set(value) => bundle.writes.edit_value(writes => writes.set(@field, value))
    :replace(phrase, replacement) => {
      text = @replaced(bundle, phrase, replacement)
      bundle.writes.edit_value(writes => writes.set(@field, text))
    }
    :drop => {
      if not bundle.writes.has(@field) { fail Refusal.no_edit(@bundle, @field) }
      bundle.writes.edit_value(writes => writes.retain((field, _) => field != @field))
    }
  }

  host = Frozen.of(Host { name: bundle.name, version: bundle.version })
  var origins = bundle.amended.take() else Frozen.of(Map<Field, Origin>())
  origins.edit_value(all => all.set(@field, Origin { transaction: name, version, host }))
  bundle.amended = origins
}

// This is `apply` in a form that claims can call. It returns none for a refusal.
pub fn Amendment.applied(self, bundle: Bundle, name: Text, version: Int) -> Bundle? {
  var after = copy bundle
  @apply(edit after, name, version) catch _ { return none }
  after
}
