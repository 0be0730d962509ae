// Compares the engine with a slow model that shares none of its logic. The model keeps one list of
// entries, and works out each moment from the beginning.
import random
import ./amendment { Amendment, Change }
import ./engine { Engine }
import ./forecast { Overwrite }
import ./samples { at_second, edits, second }
import ./site { Bundle, Field, Link, Page }
import ./timeline { Event }
import ./transaction { Step, Transaction }

const page_names: List<Text> = ["a", "b", "c"]
const slots: List<Text> = ["x", "y"]
const max_delay = 5

// `age` is when its transaction was made, and then when the entry that it amended was, or else -1.
// A `replace` has the name of the entry that it was made on.
data Edit {
  field: Field,
  value: Text?,
  maker: Text,
  host: Text?,
  age: (Int, Int),
  made_on: Text? = none,
}

data Entry { name: Text, made: Int, time: Int, writes: List<Edit> }

// The entries are in the order in which they were last given a time.
data Model { entries: List<Entry> = [], confirmed: List<Overwrite> = [] }

fn Model.values_at(self, time: Int) -> Map<Field, Text> {
  var values = Map<Field, Text>()
  for entry in @entries.filter(entry => entry.time <= time).sorted_by(entry => entry.time) {
    for write in entry.writes {
      Edit { field, value, .. } = write
      if value is some(text) { values[field] = text } else { values.swap_remove(field) }
    }
  }

  values
}

fn Model.pages_at(self, time: Int) -> List<Page> {
  values = @values_at(time)
  page_names.filter_map(page => {
    links =
      slots.filter_map(slot => some(Link { slot, target: try values.get(Field { page, slot }) }))
    some(Page { name: page, text: try values.get(Field { page }), links })
  })
}

fn Model.links_hold_from(self, now: Int) -> Bool {
  for time in now..=now + max_delay {
    pages = @pages_at(time)
    names = pages.map(page => page.name)
    if pages.any(page => page.links.any(link => not names.has(link.target))) { return false }
  }

  true
}

// Each time a field changes, looks back for the newest of the entries that wrote its old value, and
// then for the newest of all that wrote the field. Last, it looks whether the write just before
// came after it in `was`.
fn Model.unconfirmed(self, was: Model, now: Int) -> List<Overwrite> {
  order = was.entries.sorted_by(entry => entry.time).map(entry => entry.name)
  var found = List<Overwrite>(), history = Map<Field, List<Edit>>()
  for entry in @entries.sorted_by(entry => entry.time) {
    for write in entry.writes {
      Edit { field, value, .. } = write
      edit earlier = history.get_or_insert(field, [])
      if earlier.last() is some(before) and before.value != value and entry.time >= now {
        since = (earlier.find_last_where(other => other.value != before.value) else -1) + 1
        for start in [since, 0] {
          newest = earlier[start..].max_by(other => other.age) else continue
          is_own_edit = write.host is none and write.maker == newest.maker
          if newest.age > write.age and newest.value != value and not is_own_edit {
            found.push_unique(Overwrite {
              bundle: entry.name,
              correction: newest.maker,
              field,
              host: newest.host,
            })
          }
        }

        if order.find(entry.name) is some(index)
            and order[index..].has(before.host else before.maker) {
          found.push_unique(Overwrite {
            bundle: entry.name,
            correction: before.maker,
            field,
            host: before.host,
          })
        }
      }

      earlier.push(write)
    }
  }

  found.filter(overwrite => not @confirmed.has(overwrite))
}

// Cancels the entry if there's no time. Like `amend`, it returns whether the request makes sense.
fn Model.move(edit self, name: Str, time: Int?, now: Int) -> Bool {
  index = @entries.find_where(entry => entry.name == name) else return false
  entry = @entries.remove(index)
  later = time else return true
  @entries.push(Entry { ..entry, time: later })
  later >= now
}

fn reworded(text: Str, phrase: Str, replacement: Str) -> Text? {
  starts = List.filled_by(text.size, at => at).filter(at => text[at..].starts_with(phrase))
  [start] = starts else return none
  "{text[..start]}{replacement}{text[start + phrase.size..]}"
}

fn Model.amend(edit self, asked: Amendment, made: Int) -> Bool {
  edit entry = @entries.first_where(entry => entry.name == asked.bundle) else return false
  place = entry.writes.find_where(write => write.field == asked.field)
  value: Text? = match asked.change {
    :set(new) => new
    :drop => {
      index = place else return false
      _ = entry.writes.remove(index)
      return true
    }
    :replace(phrase, replacement) => {
      index = place else return false
      text = entry.writes[index].value else return false
      reworded(text, phrase, replacement) else return false
    }
  }

  write = Edit {
    field: asked.field,
    value,
    maker: "t{made}",
    host: entry.name,
    age: (made, entry.made),
    made_on: if asked.change is :replace(_, _) and place is some(at) {
      entry.writes[at].made_on
    } else {
      none
    },
  }

  if place is some(index) { entry.writes[index] = write } else { entry.writes.push(write) }
  true
}

// Returns the entry's values for the field, of which there's at most one, unless it was canceled.
fn Model.edit_of(self, asked: Amendment) -> List<Text?>? {
  entry = try @entries.first_where(entry => entry.name == asked.bundle)
  entry.writes.filter(write => write.field == asked.field).map(write => write.value)
}

// What the transaction's edits remove is there just before them, and its links are on pages.
fn Model.finds_all(self, made: Int) -> Bool {
  ordered = @entries.sorted_by(entry => entry.time)
  for index, entry in ordered {
    for write in entry.writes.filter(write => write.age.0 == made) {
      before = Model { entries: ordered[..index] }.values_at(entry.time)
      is_there = if write.value is none {
        before.has(write.field)
      } else {
        write.field.slot is none or @values_at(entry.time).has(Field { page: write.field.page })
      }

      if not is_there { return false }
    }
  }

  true
}

fn Model.writer_at(self, field: Field, time: Int) -> Text? {
  due = @entries.filter(entry => entry.time <= time).sorted_by(entry => entry.time)
  due.last_where(entry => entry.writes.any(write => write.field == field))?.name
}

// Returns the carrier, source and page of each tie that the steps have broken.
fn Model.broken_ties(self, waiting: [Entry], amendments: [Amendment]) -> List<(Text, Text, Field)> {
  var broken = List<(Text, Text, Field)>()
  for entry in @entries.sorted_by(entry => entry.made) {
    for write in entry.writes.sorted_by(write => write.field.page[..]) {
      source = write.made_on else continue
      if not [source, entry.name].all(name => waiting.any(other => other.name == name)) { continue }
      is_in_time = @entries.any(other => other.name == source and other.time <= entry.time)
      is_rewritten = amendments.any(asked => {
        asked.bundle == source and asked.field == write.field and asked.change is not :replace(_, _)
      })

      if is_rewritten or not is_in_time { broken.push((entry.name, source, write.field)) }
    }
  }

  broken
}

fn draw_time(edit rng: random.Rng, now: Int) -> Int { now - 1 + rng.below(max_delay + 2) }

fn draw_writes(edit rng: random.Rng) -> List<samples.Write> {
  var writes = Map<Field, Text?>()
  for _ in 0..rng.below(4) {
    (page, target) = (page_names[rng.below(3)], page_names[rng.below(3)])
    slot = slots[rng.below(2)]
    (field, value) = match rng.below(8) {
      0 => samples.withdraw(page)
      1 => samples.unlink(page, slot)
      2 | 3 => samples.link(page, slot, target)
      else => samples.write(page, "text {rng.below(3)}")
    }

    writes[field] = value
  }

  writes.into_list()
}

fn draw_amendment(edit rng: random.Rng, entry: Entry) -> Amendment {
  if draw_writes(edit rng).first() is some((field, value)) and rng.below(4) > 0 {
    return Amendment { bundle: entry.name, field, change: :set(value) }
  }

  field = entry.writes[rng.below(entry.writes.size)].field
  change: Change = match rng.below(4) {
    0 | 1 if field.slot is none => :replace("{rng.below(3)}", "{rng.below(3)}")
    2 if field.slot is none => :replace(["t", "x", "xx"][rng.below(3)], "xxx")
    else => :drop
  }

  Amendment { bundle: entry.name, field, change }
}

// Adds some `replace` lines to the transaction. Returns the writes that they come to, or none if
// one of them can't be made on these values.
fn draw_replaces(
  edit rng: random.Rng,
  edit asked: Transaction,
  values: Map<Field, Text>,
) -> List<samples.Write>? {
  pages = page_names.filter(page => not asked.writes.has(Field { page }))
  var texts = Map<Field, Text?>()
  for _ in 0..[0, 0, 1, 1, 2, 3][rng.below(6)] {
    page = rng.choice(pages) else continue
    edit text = texts.get_or_insert(Field { page }, values.get(Field { page }))

    // It's mostly a piece of the text, which may occur more than once.
    source = if rng.below(8) == 0 { "text 1" } else { text else "text 1" }
    phrase = copy source[rng.below(source.size)..].first_bytes(1 + rng.below(4))
    new_phrase = ["0", "1", "2", "xxx"][rng.below(4)]
    asked = samples.with_replace(asked, page, phrase, new_phrase)
    if text is some(before) { text = reworded(before, phrase, new_phrase) }
  }

  if texts.any((_, text) => text is none) { none } else { texts.into_list() }
}

// Makes a random transaction on both, and expects the same verdict and missing confirmations.
fn try_transaction(
  edit rng: random.Rng,
  edit real: Engine,
  edit model: Model,
  made: Int,
  amends: Bool,
  replaces: Bool,
) {
  now = real.now.seconds()
  waiting = model.entries.filter(entry => entry.time > now)
  var next = copy model, steps = List<Step>(), amendments = List<Amendment>(), is_allowed = true
  for _ in 0..[0, 0, 0, 1, 1, 2, 4][rng.below(7)] {
    // These are mostly waiting ones, so that several steps in a row can succeed.
    choices = if rng.below(4) == 0 { model.entries.last_items(4) } else { waiting[..] }
    chosen = rng.choice(choices) else continue
    if amends and rng.below(4) > 0 {
      // It often goes to other entries too, so that one transaction's writes meet.
      drawn = draw_amendment(edit rng, chosen)
      others = waiting.filter(other => other.name != chosen.name and rng.below(3) == 0)
      for target in others + [chosen] {
        var asked = Amendment { ..drawn, bundle: target.name }
        if asked.field.slot is none and asked.change is :set(some(_)) {
          asked.change = :set("text {rng.below(3)}")
        }

        if target.time <= now or not next.amend(asked, made) { is_allowed = false }
        steps.push(:amend(asked))
        amendments.push(asked)
      }

      continue
    }

    time = if rng.below(2) == 0 { some(draw_time(edit rng, now)) } else { none }
    steps.push(
      if time is some(to) { :move(chosen.name, at_second(to)) } else { :cancel(chosen.name) }
    )
    if chosen.time <= now or not next.move(chosen.name, time, now) { is_allowed = false }
  }

  (name, time) = ("t{made}", draw_time(edit rng, now))
  var writes = draw_writes(edit rng)
  var transaction = edits(name, at_second(time), writes)
  if replaces {
    match draw_replaces(edit rng, edit transaction, next.values_at(time)) {
      some(more) => writes += more
      none => is_allowed = false
    }
  }

  if not writes.is_empty() {
    own = writes.map(((field, value)) => Edit {
      field,
      value,
      maker: name,
      host: none,
      age: (made, -1),
      made_on: if transaction.replacements.has(field) { next.writer_at(field, time) } else { none },
    })

    next.entries.push(Entry { name, made, time, writes: own })
    if time < now { is_allowed = false }
  }

  is_allowed = is_allowed
    and amendments.all(asked => next.edit_of(asked) != model.edit_of(asked))
    and next.entries.all(entry => not entry.writes.is_empty())
    and next.finds_all(made)

  var left_out = List<Overwrite>()
  for overwrite in next.unconfirmed(model, now) {
    if rng.below(4) == 0 {
      left_out.push(overwrite)
    } else {
      steps.push(:confirm(overwrite))
      next.confirmed.push(overwrite)
    }
  }

  ties = next.broken_ties(waiting, amendments)
  var is_accepted = true
  _ = real.commit(Transaction { ..transaction, steps }) catch refusal {
    is_accepted = false
    expect (refusal is :tied(_)) == (is_allowed and not ties.is_empty())
    if refusal is :tied(broken) {
      expect broken.map(tie => (tie.carrier, tie.source, tie.page)) == ties
    }

    if refusal is :conflicts(findings) {
      expect findings.losses.map(loss => loss.overwrite) == left_out
    }
  }

  expect is_accepted
    == (is_allowed and ties.is_empty() and left_out.is_empty() and next.links_hold_from(now))
  if is_accepted { model = next }
}

test "the engine accepts, refuses and shows what the model does" (seed: u32) {
  (amends, replaces) = each((false, false), (true, false), (true, true))
  var rng = random.new(seed), model = Model {}, events = List<Event>(), now = 0
  for run in 0..15 {
    if rng.below(3) == 0 { now += rng.below(4) }
    var real = Engine.open(events, second(now))
    for turn in 0..3 {
      try_transaction(edit rng, edit real, edit model, run * 3 + turn, amends, replaces)
      expect real.timeline.present.pages() == model.pages_at(now)
    }

    time = rng.below(now + max_delay + 1)
    expect real.preview(second(time)).pages() == model.pages_at(time)
    events += real.unsaved
    samples.expect_same(Engine.open(events, second(now)).timeline, real.timeline)
  }
}

test "however the clock jumps, nothing that was released is taken back, and no link breaks" (
  seed: u32,
) {
  var rng = random.new(seed), events = List<Event>(), seen = List<Bundle>(), now = 0
  for run in 0..40 {
    now += rng.below(7) - 3
    var real = Engine.open(events, second(now)), steps = List<Step>()
    if rng.below(2) == 0 and rng.choice(real.timeline.waiting.list()) is some(bundle) {
      steps.push(:move(bundle.name, at_second(draw_time(edit rng, now))))
    }

    if rng.below(4) == 0
        and rng.choice(real.timeline.waiting.list() + seen.last_items(1)) is some(bundle) {
      steps += draw_writes(edit rng).map(write => samples.amend(bundle.name, write))
    }

    when = at_second(draw_time(edit rng, now))
    _ = real.commit(edits("t{run}", when, draw_writes(edit rng), steps)) catch _ {}
    expect real.timeline.released.first_items(seen.size) == seen
    seen = real.timeline.released
    events += real.unsaved

    pages = real.preview(second(now + rng.below(21) - 10)).pages()
    names = pages.map(page => page.name)
    expect pages.all(page => page.links.all(link => names.has(link.target)))
  }
}
