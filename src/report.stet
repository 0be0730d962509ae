// The words that the command prints. Each function returns whole lines.
import time
import ./engine { Outcome }
import ./forecast { BrokenLink, Overwrite }
import ./site { Page }
import ./transaction { Refusal, Transaction }

pub type Lines = List<Text>

fn stamp(moment: Moment) -> Text { "{time.Timestamp.of(moment)}" }

// Every line of text is marked, so that a story can't pass for a link or for another page.
pub fn page(shown: Page) -> Lines {
  var lines: Lines = [shown.name]
  for line in shown.text.split('\n') { lines.push("  | {line}".trim_end()) }
  for link in shown.links { lines.push("  {link.slot} -> {link.target}") }
  lines
}

pub fn outcome(made: Transaction, verdict: Outcome, now: Moment) -> Text {
  release = made.when.moment(now)
  match verdict {
    :already_committed(version) => "{made.name}: already committed as version {version}"
    :committed(version) if release == now => "{made.name}: committed as version {version}"
    :committed(version) =>
      "{made.name}: committed as version {version}, waiting until {stamp(release)}"
  }
}

pub fn refusal(name: Str, reason: Refusal) -> Lines {
  details: Lines = match reason {
    :name_taken => ["a different transaction already has this name"]
    :time_has_passed(moment) => ["{stamp(moment)} has already passed"]
    :not_waiting(bundle) => ["no bundle named {bundle} is waiting"]
    :missing(field) if field.slot is none => ["{field} isn't published at that time"]
    :missing(field) => ["there's no link {field} at that time"]
    :nothing_to_confirm(Overwrite { bundle, correction, field }) => [
      "nothing to confirm: {bundle} wouldn't overwrite {correction} on {field}",
    ]
    :conflicts(findings) =>
      findings.broken_links.map(broken_link) + findings.overwrites.flat_map(overwrite)
  }

  ["{name}: refused"] + details.map(line => "  {line}")
}

fn broken_link(broken: BrokenLink) -> Text {
  "at {stamp(broken.at)}, {broken.link} would link to {broken.target}, which wouldn't be published"
}

fn overwrite(found: Overwrite) -> Lines {
  [
    "{found.bundle} would overwrite the correction of {found.field} that {found.correction} made after it",
    "  to allow that, add: {confirmation(found)}",
  ]
}

fn confirmation(allowed: Overwrite) -> Text {
  "confirm {allowed.bundle} over {allowed.correction} on {allowed.field}"
}
