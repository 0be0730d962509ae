// The `OLD => NEW` of a `replace`, whether that's an amendment or a transaction's own edit.

pub data Replacement { phrase: Text, new_phrase: Text }

spec fn occurs_only_at(text: [u8], phrase: [u8], at: Int) -> Bool {
  appears_at(text, phrase, at)
    and every other in 0..=text.size { other == at or not appears_at(text, phrase, other) }
}

// The text with its one occurrence of the phrase replaced, or none if it hasn't just one.
pub spec fn replaced(text: [u8], replacement: Replacement) -> [u8]? {
  Replacement { phrase, new_phrase } = replacement
  at = try range_list(0, text.size + 1).find_where(start => occurs_only_at(text, phrase, start))
  text[..at] + new_phrase.bytes + text[at + phrase.size..]
}

// Returns none unless the phrase's first occurrence is also its last.
pub fn Replacement.apply(self, text: Str) -> Text? {
  claim (result is not none) == any at in 0..=text.size { occurs_only_at(text, @phrase, at) }
  claim match replaced(text, self) {
    some(wanted) => result is some(after) and after.bytes == wanted
    none => result is none
  }

  (before, some(after)) = text.cut_text(@phrase) else return none
  if text.cut_last_text(@phrase).0.size != before.size { return none }
  "{before}{@new_phrase}{after}"
}

// Counts the phrase's occurrences, including those that overlap.
pub fn Replacement.count_in(self, text: [u8]) -> Int {
  phrase = @phrase.bytes
  var count = 0
  for at in 0..text.size {
    if text[at..].starts_with(phrase) { count += 1 }
  }

  count
}
