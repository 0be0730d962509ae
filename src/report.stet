// The words that the command prints. Each function returns whole lines.
import time
import ./amendment { Amendment }
import ./broken_links { BrokenLink }
import ./engine { Outcome }
import ./overwrites { Loss, Overwrite }
import ./replacement { Replacement }
import ./site { Bundle, Field, Page }
import ./ties { Tie }
import ./timeline { Timeline }
import ./transaction { Refusal, Step, Transaction }

pub type Lines = List<Text>

fn stamp(moment: Moment) -> Text { "{time.Timestamp.of(moment)}" }

// Every line of text is marked, so that a story can't pass for a link or for another page.
fn text_line(line: Str) -> Text { "  | {line}".trim_end() }

pub fn page(shown: Page) -> Lines {
  claim every link in shown.links { result.has("  {link.slot} -> {link.target}") }

  var lines: Lines = [shown.name]
  for line in shown.text.split('\n') { lines.push(text_line(line)) }
  for link in shown.links { lines.push("  {link.slot} -> {link.target}") }
  lines
}

pub fn outcome(made: Transaction, verdict: Outcome, now: Moment) -> Text {
  release = made.when.moment(now)
  match verdict {
    :already_committed(version) => "{made.name}: already committed as version {version}"
    :committed(version) if release == now => "{made.name}: committed as version {version}"
    :committed(version) =>
      "{made.name}: committed as version {version}, waiting until {stamp(release)}"
  }
}

pub fn refusal(name: Str, reason: Refusal) -> Lines {
  details: Lines = match reason {
    :name_taken => ["a different transaction already has this name"]
    :time_has_passed(moment) => ["{stamp(moment)} has already passed"]
    :not_waiting(bundle) => ["no bundle named {bundle} is waiting"]
    :no_edit(bundle, field) => ["{bundle} has no edit of {field}"]
    :amended_phrase_not_once(bundle, field, phrase, count) => [
      "\"{phrase}\" occurs {count} times in {bundle}'s {field}",
    ]
    :nothing_to_amend(bundle, field) => ["nothing to amend: {field} would be unchanged in {bundle}"]
    :emptied(bundle) => ["{bundle} would be empty, so cancel it instead"]
    :missing(field) if field.slot is none => ["{field} isn't published at that time"]
    :missing(field) => ["there's no link {field} at that time"]
    :own_phrase_not_once(field, phrase, count) => [
      "\"{phrase}\" occurs {count} times in {field} at that time",
    ]
    :tied(broken) => broken.map(broken_tie)
    :nothing_to_confirm(asked) => [
      "nothing to confirm: {asked.bundle} wouldn't overwrite {correction(asked)} on {asked.field}",
    ]
    :conflicts(conflicts) =>
      conflicts.broken_links.map(broken_link) + conflicts.losses.flat_map(overwrite)
  }

  ["{name}: refused"] + details.map(line => "  {line}")
}

fn broken_tie(tie: Tie) -> Text {
  Tie { carrier, source, .. } = tie
  "{carrier} carries {source}'s text of {tie.page}; cancel {carrier}, or rewrite or drop that edit"
}

fn broken_link(broken: BrokenLink) -> Text {
  "at {stamp(broken.at)}, {broken.link} would link to {broken.target}, which wouldn't be published"
}

fn overwrite(loss: Loss) -> Lines {
  found = loss.overwrite
  reason = if loss.kind is :swap {
    "{found.bundle} would now come after {found.host else found.correction}, and overwrite {found.field}"
  } else {
    "{found.bundle} would overwrite the correction of {found.field} that {found.correction} made{in_host(found)} after it"
  }

  [reason, "  to allow that, add: {confirmation(found)}"]
}

fn confirmation(allowed: Overwrite) -> Text {
  "confirm {allowed.bundle} over {correction(allowed)} on {allowed.field}"
}

fn correction(named: Overwrite) -> Text { "{named.correction}{in_host(named)}" }

fn in_host(named: Overwrite) -> Text {
  if named.host is some(host) { " in {host}" } else { "" }
}

// Lists the bundles in the order in which they take effect. With a page, it's that page's history.
pub fn bundles(history: Timeline, only: Text?) -> Lines {
  amenders = amenders_of(history)
  history.released.flat_map(entry => bundle(history, amenders, entry, "released", only))
    + history.waiting.list().flat_map(entry => bundle(history, amenders, entry, "waiting", only))
}

// For each amended bundle, the transactions that amended it, in order.
type Amenders = Map<Text, Set<Text>>

fn amenders_of(history: Timeline) -> Amenders {
  var amenders = Amenders()
  for name, commit in history.commits {
    for step in commit.transaction.steps {
      if step is :amend(made) { amenders.get_or_insert(made.bundle, Set()).add(name) }
    }
  }

  amenders
}

fn bundle(history: Timeline, amenders: Amenders, shown: Bundle, state: Str, only: Text?) -> Lines {
  writes = shown.writes.filter((field, _) => only is none or only == field.page)
  if writes.is_empty() { return [] }
  var about = "version {shown.version}, by {history.commits[shown.name].transaction.author}"
  if amenders.get(shown.name) is some(names) { about += ", amended in {names.keys().join(", ")}" }
  heading = "{stamp(shown.at)} {state} {shown.name} ({about})"
  [heading] + writes.map((field, value) => edit_lines(field, value)).join([])
}

// Lists the transactions in the order in which they were made, including those whose bundles were
// canceled. It shows who confirmed each overwrite.
pub fn log(history: Timeline) -> Lines {
  var lines = Lines(), version = 0
  for name, commit in history.commits {
    version += 1
    Transaction { author, when, steps, .. } = commit.transaction
    var heading = "{stamp(commit.made_at)} {name} (version {version}, by {author})"
    if when is not :now { heading += " for {stamp(when.moment(commit.made_at))}" }
    lines.push(heading)
    lines += steps.flat_map(step => step_lines(step, commit.made_at))
    lines += own_edit_lines(commit.transaction)
  }

  lines
}

fn own_edit_lines(made: Transaction) -> Lines {
  made.writes
    .map((field, value) => {
      replacements = made.replacements.get(field) else return edit_lines(field, value)
      replacements.map(asked => replace_line(field, asked))
    })
    .join([])
}

fn step_lines(step: Step, made_at: Moment) -> Lines {
  match step {
    :cancel(name) => ["  cancel {name}"]
    :move(name, to) => ["  move {name} to {stamp(to.moment(made_at))}"]
    :confirm(allowed) => ["  {confirmation(allowed)}"]
    :amend(made) => amendment_lines(made)
  }
}

fn amendment_lines(made: Amendment) -> Lines {
  start = "  amend {made.bundle} "
  match made.change {
    :set(value) => edit_lines(made.field, value, start)
    :replace(asked) => [replace_line(made.field, asked, start)]
    :drop => ["{start}drop {made.field}"]
  }
}

fn replace_line(field: Field, asked: Replacement, start: Str = "  ") -> Text {
  "{start}replace {field} {asked.phrase} => {asked.new_phrase}"
}

// These are a script's lines, so that an editor can copy a bundle in order to replace it.
fn edit_lines(field: Field, value: Text?, start: Str = "  ") -> Lines {
  if field.slot is not none {
    target = value else return ["{start}unlink {field}"]
    return ["{start}link {field} {target}"]
  }

  text = value else return ["{start}withdraw {field}"]
  var lines = Lines()
  for line in text.split('\n') {
    lines.push(if lines.is_empty() { "{start}write {field} {line}" } else { text_line(line) })
  }

  lines
}
