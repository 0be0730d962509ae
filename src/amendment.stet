// A change to one of a waiting bundle's edits.
import ./site { Bundle, Field, Host, Origin }
import ./transaction { Refusal }

// Setting none makes the edit a withdrawal or an unlink, where `drop` leaves no edit at all.
pub type Change = set(value: Text?) | drop

pub data Amendment { bundle: Text, field: Field, change: Change }

// Amends the bundle for the transaction that has this name and version.
pub fn Amendment.apply(self, edit bundle: Bundle, name: Text, version: Int) {
  match @change {
    :set(value) => bundle.writes.edit_value(writes => writes.set(@field, value))
    :drop => {
      if not bundle.writes.has(@field) { fail Refusal.no_edit(@bundle, @field) }
      bundle.writes.edit_value(writes => writes.retain((field, _) => field != @field))
    }
  }

  host = Frozen.of(Host { name: bundle.name, version: bundle.version })
  bundle.amended.edit_value(amended => amended.set(@field, Origin {
    transaction: name,
    version,
    host,
  }))
}

// This is `apply` in a form that claims can call. It returns none for a refusal.
pub fn Amendment.applied(self, bundle: Bundle, name: Text, version: Int) -> Bundle? {
  var after = copy bundle
  @apply(edit after, name, version) catch _ { return none }
  after
}
