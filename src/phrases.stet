// Finds and replaces one phrase in a text.

// Overlapping occurrences count.
pub fn count_occurrences(text: [u8], phrase: [u8]) -> Int {
  var count = 0
  for at in 0..text.size {
    if text[at..].starts_with(phrase) { count += 1 }
  }

  count
}

spec fn occurs_only_at(text: [u8], phrase: [u8], at: Int) -> Bool {
  appears_at(text, phrase, at)
    and every other in 0..=text.size { other == at or not appears_at(text, phrase, other) }
}

pub spec fn is_replaced(before: [u8], after: [u8], phrase: [u8], replacement: [u8]) -> Bool {
  opaque
  any at in 0..=before.size {
    occurs_only_at(before, phrase, at)
      and after == before[..at] + replacement + before[at + phrase.size..]
  }
}

// The text with its one occurrence of the phrase replaced, or none if it hasn't just one.
pub spec fn replaced(text: [u8], phrase: [u8], replacement: [u8]) -> [u8]? {
  at = try range_list(0, text.size + 1).find_where(start => occurs_only_at(text, phrase, start))
  text[..at] + replacement + text[at + phrase.size..]
}

// Returns none unless the phrase's first occurrence is also its last.
pub fn replace_once(text: Str, phrase: Str, replacement: Str) -> Text? {
  claim if result is some(after) { is_replaced(text, after, phrase, replacement) }
  claim (result is not none) == any at in 0..=text.size { occurs_only_at(text, phrase, at) }
  claim match replaced(text, phrase, replacement) {
    some(wanted) => result is some(after) and after.bytes == wanted
    none => result is none
  }

  (before, some(after)) = text.cut_text(phrase) else return none
  if text.cut_last_text(phrase).0.size != before.size { return none }
  "{before}{replacement}{after}"
}
