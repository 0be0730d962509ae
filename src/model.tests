// Compares the engine with a slow model that shares none of its logic. The model keeps one list of
// entries, and works out each moment from the beginning.
import random
import ./amendment { Amendment, Change }
import ./engine { Engine }
import ./overwrites { Overwrite }
import ./preview
import ./replacement { Replacement }
import ./samples { at_second, edits, second }
import ./site { Bundle, Field, Link, Page }
import ./timeline { Event }
import ./transaction { Step, Transaction, When }

const page_names: List<Text> = ["a", "b", "c"]
const slots: List<Text> = ["x", "y"]
const max_delay = 5

// `age` is when its transaction was made, and then when the entry that it amended was, or else -1.
// A `replace` has the name of the entry that it was made on.
data Edit {
  field: Field,
  value: Text?,
  maker: Text,
  host: Text?,
  age: (Int, Int),
  made_on: Text? = none,
}

data Entry { name: Text, made: Int, time: Int, writes: List<Edit> }

// The entries are in the order in which they were last given a time.
data Model { entries: List<Entry> = [], confirmed: List<Overwrite> = [] }

fn Model.waiting_at(self, now: Int) -> List<Entry> { @entries.filter(entry => entry.time > now) }

fn Model.values_at(self, time: Int) -> Map<Field, Text> {
  var values = Map<Field, Text>()
  for entry in @entries.filter(entry => entry.time <= time).sorted_by(entry => entry.time) {
    for write in entry.writes {
      Edit { field, value, .. } = write
      if value is some(text) { values[field] = text } else { values.swap_remove(field) }
    }
  }

  values
}

fn Model.pages_at(self, time: Int) -> List<Page> {
  values = @values_at(time)
  page_names.filter_map(page => {
    links =
      slots.filter_map(slot => some(Link { slot, target: try values.get(Field { page, slot }) }))
    some(Page { name: page, text: try values.get(Field { page }), links })
  })
}

fn Model.links_hold_from(self, now: Int) -> Bool {
  for time in now..=now + max_delay {
    pages = @pages_at(time)
    names = pages.map(page => page.name)
    if pages.any(page => page.links.any(link => not names.has(link.target))) { return false }
  }

  true
}

// Each time a field changes, looks back for the newest of the entries that wrote its old value, and
// then for the newest of all that wrote the field. Last, it looks whether the write just before
// came after it in `was`.
fn Model.unconfirmed(self, was: Model, now: Int) -> List<Overwrite> {
  order = was.entries.sorted_by(entry => entry.time).map(entry => entry.name)
  var found = List<Overwrite>(), history = Map<Field, List<Edit>>()
  for entry in @entries.sorted_by(entry => entry.time) {
    for write in entry.writes {
      Edit { field, value, .. } = write
      edit earlier = history.get_or_insert(field, [])
      if earlier.last() is some(before) and before.value != value and entry.time >= now {
        since = (earlier.find_last_where(other => other.value != before.value) else -1) + 1
        for start in [since, 0] {
          newest = earlier[start..].max_by(other => other.age) else continue
          is_own_edit = write.host is none and write.maker == newest.maker
          if newest.age > write.age and newest.value != value and not is_own_edit {
            found.push_unique(Overwrite {
              bundle: entry.name,
              correction: newest.maker,
              field,
              host: newest.host,
            })
          }
        }

        if order.find(entry.name) is some(index)
            and order[index..].has(before.host else before.maker) {
          found.push_unique(Overwrite {
            bundle: entry.name,
            correction: before.maker,
            field,
            host: before.host,
          })
        }
      }

      earlier.push(write)
    }
  }

  found.filter(overwrite => not @confirmed.has(overwrite))
}

// Cancels the entry if there's no time. Like `amend`, it returns whether the request makes sense.
fn Model.move(edit self, name: Str, time: Int?, now: Int) -> Bool {
  index = @entries.find_where(entry => entry.name == name) else return false
  entry = @entries.remove(index)
  later = time else return true
  @entries.push(Entry { ..entry, time: later })
  later >= now
}

fn reworded(text: Str, phrase: Str, new_phrase: Str) -> Text? {
  starts = List.filled_by(text.size, at => at).filter(at => text[at..].starts_with(phrase))
  [start] = starts else return none
  "{text[..start]}{new_phrase}{text[start + phrase.size..]}"
}

fn Model.amend(edit self, asked: Amendment, made: Int) -> Bool {
  edit entry = @entries.first_where(entry => entry.name == asked.bundle) else return false
  place = entry.writes.find_where(write => write.field == asked.field)
  value: Text? = match asked.change {
    :set(new) => new
    :drop => {
      index = place else return false
      _ = entry.writes.remove(index)
      return true
    }
    :replace(line) => {
      index = place else return false
      text = entry.writes[index].value else return false
      reworded(text, line.phrase, line.new_phrase) else return false
    }
  }

  write = Edit {
    field: asked.field,
    value,
    maker: "t{made}",
    host: entry.name,
    age: (made, entry.made),
    made_on: if asked.change is :replace(_) and place is some(at) {
      entry.writes[at].made_on
    } else {
      none
    },
  }

  if place is some(index) { entry.writes[index] = write } else { entry.writes.push(write) }
  true
}

// Returns the entry's values for the field, of which there's at most one, unless it was canceled.
fn Model.edit_of(self, asked: Amendment) -> List<Text?>? {
  entry = try @entries.first_where(entry => entry.name == asked.bundle)
  entry.writes.filter(write => write.field == asked.field).map(write => write.value)
}

// What the transaction's edits remove is there just before them, and its links are on pages.
fn Model.finds_all(self, made: Int) -> Bool {
  ordered = @entries.sorted_by(entry => entry.time)
  for index, entry in ordered {
    for write in entry.writes.filter(write => write.age.0 == made) {
      before = Model { entries: ordered[..index] }.values_at(entry.time)
      is_there = if write.value is none {
        before.has(write.field)
      } else {
        write.field.slot is none or @values_at(entry.time).has(Field { page: write.field.page })
      }

      if not is_there { return false }
    }
  }

  true
}

fn Model.writer_at(self, field: Field, time: Int) -> Text? {
  due = @entries.filter(entry => entry.time <= time).sorted_by(entry => entry.time)
  due.last_where(entry => entry.writes.any(write => write.field == field))?.name
}

// A carrier, its source and their page.
type BrokenTie = (Text, Text, Field)

fn Model.broken_ties(self, waiting: [Entry], amendments: [Amendment]) -> List<BrokenTie> {
  var broken = List<BrokenTie>()
  for entry in @entries.sorted_by(entry => entry.made) {
    for write in entry.writes.sorted_by(write => write.field.page[..]) {
      source = write.made_on else continue
      if not [source, entry.name].all(name => waiting.any(other => other.name == name)) { continue }
      is_in_time = @entries.any(other => other.name == source and other.time <= entry.time)
      is_rewritten = amendments.any(asked => {
        asked.bundle == source and asked.field == write.field and asked.change is not :replace(_)
      })

      if is_rewritten or not is_in_time { broken.push((entry.name, source, write.field)) }
    }
  }

  broken
}

fn seconds_of(when: When) -> Int {
  :at(moment) = when else panic("only exact times are drawn")
  moment.seconds()
}

// Takes every step that it can, and returns whether they all made sense.
fn Model.take_steps(edit self, steps: [Step], made: Int, now: Int) -> Bool {
  waiting = @waiting_at(now).map(entry => entry.name)
  var makes_sense = true
  for step in steps {
    is_taken = match step {
      :amend(asked) => waiting.has(asked.bundle) and @amend(asked, made)
      :move(name, to) => waiting.has(name) and @move(name, seconds_of(to), now)
      :cancel(name) => waiting.has(name) and @move(name, none, now)
      :confirm(_) => panic("confirmations are drawn after the prediction")
    }

    if not is_taken { makes_sense = false }
  }

  makes_sense
}

// Returns the writes that the `replace` lines come to, or none if one of them can't be made.
fn Model.replaced_pages(self, asked: Transaction) -> List<samples.Write>? {
  values = @values_at(seconds_of(asked.when))
  var writes = List<samples.Write>()
  for page, lines in asked.replacements {
    var text = try values.get(page)
    for line in lines { text = try reworded(text, line.phrase, line.new_phrase) }
    writes.push((page, text))
  }

  writes
}

// Adds the transaction's own edits as an entry, and returns whether they make sense.
fn Model.add_entry(edit self, asked: Transaction, made: Int, now: Int) -> Bool {
  if asked.writes.is_empty() { return true }
  time = seconds_of(asked.when)
  replaced = @replaced_pages(asked)
  var writes = asked.writes.filter((field, _) => not asked.replacements.has(field)).into_list()
  if replaced is some(more) { writes += more }
  own = writes.map(((field, value)) => Edit {
    field,
    value,
    maker: asked.name,
    host: none,
    age: (made, -1),
    made_on: if asked.replacements.has(field) { @writer_at(field, time) } else { none },
  })

  @entries.push(Entry { name: asked.name, made, time, writes: own })
  replaced is not none and time >= now
}

// What a transaction would lead to, with the ties that it breaks and its unconfirmed overwrites.
data Prediction {
  next: Model,
  makes_sense: Bool,
  ties: List<BrokenTie>,
  overwrites: List<Overwrite>,
}

fn Model.predict(self, asked: Transaction, made: Int, now: Int) -> Prediction {
  var next = copy self
  took_steps = next.take_steps(asked.steps, made, now)
  added_entry = next.add_entry(asked, made, now)
  amendments = asked.steps.filter_map(step => if step is :amend(one) { some(one) } else { none })
  makes_sense = took_steps
    and added_entry
    and amendments.all(one => next.edit_of(one) != @edit_of(one))
    and next.entries.all(entry => not entry.writes.is_empty())
    and next.finds_all(made)

  ties = next.broken_ties(@waiting_at(now), amendments)
  overwrites = next.unconfirmed(self, now)
  Prediction { next, makes_sense, ties, overwrites }
}

// The kinds of line that may be drawn, besides plain edits, cancels and moves.
data Mix { amends: Bool, replaces: Bool }

fn draw_time(edit rng: random.Rng, now: Int) -> Int { now - 1 + rng.below(max_delay + 2) }

fn draw_writes(edit rng: random.Rng) -> List<samples.Write> {
  var writes = Map<Field, Text?>()
  for _ in 0..rng.below(4) {
    (page, target) = (page_names[rng.below(3)], page_names[rng.below(3)])
    slot = slots[rng.below(2)]
    (field, value) = match rng.below(8) {
      0 => samples.withdraw(page)
      1 => samples.unlink(page, slot)
      2 | 3 => samples.link(page, slot, target)
      else => samples.write(page, "text {rng.below(3)}")
    }

    writes[field] = value
  }

  writes.into_list()
}

fn draw_amendment(edit rng: random.Rng, entry: Entry) -> Amendment {
  if draw_writes(edit rng).first() is some((field, value)) and rng.below(4) > 0 {
    return Amendment { bundle: entry.name, field, change: :set(value) }
  }

  field = entry.writes[rng.below(entry.writes.size)].field
  change: Change = match rng.below(4) {
    0 | 1 if field.slot is none =>
      :replace(Replacement { phrase: "{rng.below(3)}", new_phrase: "{rng.below(3)}" })
    2 if field.slot is none =>
      :replace(Replacement { phrase: ["t", "x", "xx"][rng.below(3)], new_phrase: "xxx" })
    else => :drop
  }

  Amendment { bundle: entry.name, field, change }
}

// An amendment often goes to other entries too, so that one transaction's writes meet.
fn draw_amend_steps(edit rng: random.Rng, chosen: Entry, waiting: [Entry]) -> List<Step> {
  drawn = draw_amendment(edit rng, chosen)
  others = waiting.filter(other => other.name != chosen.name and rng.below(3) == 0)
  (others + [chosen]).map(target => {
    var asked = Amendment { ..drawn, bundle: target.name }
    if asked.field.slot is none and asked.change is :set(some(_)) {
      asked.change = :set("text {rng.below(3)}")
    }

    Step.amend(asked)
  })
}

fn draw_steps(edit rng: random.Rng, model: Model, now: Int, mix: Mix) -> List<Step> {
  waiting = model.waiting_at(now)
  var steps = List<Step>()
  for _ in 0..[0, 0, 0, 1, 1, 2, 4][rng.below(7)] {
    // These are mostly waiting ones, so that several steps in a row can succeed.
    choices = if rng.below(4) == 0 { model.entries.last_items(4) } else { waiting[..] }
    chosen = rng.choice(choices) else continue
    if mix.amends and rng.below(4) > 0 {
      steps += draw_amend_steps(edit rng, chosen, waiting)
    } else if rng.below(2) == 0 {
      steps.push(:move(chosen.name, at_second(draw_time(edit rng, now))))
    } else {
      steps.push(:cancel(chosen.name))
    }
  }

  steps
}

// Adds some `replace` lines to the transaction, for pages that hold these values.
fn draw_replaces(edit rng: random.Rng, edit asked: Transaction, values: Map<Field, Text>) {
  pages = page_names.filter(page => not asked.writes.has(Field { page }))
  var texts = Map<Field, Text?>()
  for _ in 0..[0, 0, 1, 1, 2, 3][rng.below(6)] {
    page = rng.choice(pages) else continue
    edit text = texts.get_or_insert(Field { page }, values.get(Field { page }))

    // It's mostly a piece of the text, which may occur more than once.
    source = if rng.below(8) == 0 { "text 1" } else { text else "text 1" }
    phrase = copy source[rng.below(source.size)..].first_bytes(1 + rng.below(4))
    new_phrase = ["0", "1", "2", "xxx"][rng.below(4)]
    asked = samples.with_replace(asked, page, phrase, new_phrase)
    if text is some(before) { text = reworded(before, phrase, new_phrase) }
  }
}

fn draw_transaction(
  edit rng: random.Rng,
  model: Model,
  made: Int,
  now: Int,
  mix: Mix,
) -> Transaction {
  steps = draw_steps(edit rng, model, now, mix)
  time = draw_time(edit rng, now)
  var asked = edits("t{made}", at_second(time), draw_writes(edit rng), steps)
  if mix.replaces {
    var rearranged = copy model
    _ = rearranged.take_steps(asked.steps, made, now)
    draw_replaces(edit rng, edit asked, rearranged.values_at(time))
  }

  asked
}

// Confirms most of the predicted overwrites, and leaves the others in the prediction.
fn draw_confirmations(edit rng: random.Rng, edit asked: Transaction, edit expected: Prediction) {
  for overwrite in replace(edit expected.overwrites, []) {
    if rng.below(4) == 0 {
      expected.overwrites.push(overwrite)
    } else {
      asked.steps.push(:confirm(overwrite))
      expected.next.confirmed.push(overwrite)
    }
  }
}

// Expects the predicted verdict, ties and missing confirmations. Returns whether it was accepted.
fn commit_and_compare(edit real: Engine, asked: Transaction, expected: Prediction) -> Bool {
  Prediction { next, makes_sense, ties, overwrites } = expected
  var is_accepted = true
  _ = real.commit(asked) catch refusal {
    is_accepted = false
    expect (refusal is :tied(_)) == (makes_sense and not ties.is_empty())
    if refusal is :tied(broken) {
      expect broken.map(tie => (tie.carrier, tie.source, tie.page)) == ties
    }

    if refusal is :conflicts(conflicts) {
      expect conflicts.losses.map(loss => loss.overwrite) == overwrites
    }
  }

  expect is_accepted
    == (makes_sense
      and ties.is_empty()
      and overwrites.is_empty()
      and next.links_hold_from(real.now.seconds()))
  is_accepted
}

test "the engine accepts, refuses and shows what the model does" (seed: u32) {
  (amends, replaces) = each((false, false), (true, false), (true, true))
  var rng = random.new(seed), model = Model {}, events = List<Event>(), now = 0
  for run in 0..15 {
    if rng.below(3) == 0 { now += rng.below(4) }
    var real = Engine.open(events, second(now))
    for turn in 0..3 {
      made = run * 3 + turn
      var asked = draw_transaction(edit rng, model, made, now, Mix { amends, replaces })
      var expected = model.predict(asked, made, now)
      draw_confirmations(edit rng, edit asked, edit expected)
      if commit_and_compare(edit real, asked, expected) { model = expected.next }
      expect real.timeline.present.pages() == model.pages_at(now)
    }

    time = rng.below(now + max_delay + 1)
    expect preview.site_at(real, second(time)).pages() == model.pages_at(time)
    events += real.unsaved
    samples.expect_same(Engine.open(events, second(now)).timeline, real.timeline)
  }
}

test "however the clock jumps, nothing that was released is taken back, and no link breaks" (
  seed: u32,
) {
  var rng = random.new(seed), events = List<Event>(), seen = List<Bundle>(), now = 0
  for run in 0..40 {
    now += rng.below(7) - 3
    var real = Engine.open(events, second(now)), steps = List<Step>()
    if rng.below(2) == 0 and rng.choice(real.timeline.waiting.list()) is some(bundle) {
      steps.push(:move(bundle.name, at_second(draw_time(edit rng, now))))
    }

    if rng.below(4) == 0
        and rng.choice(real.timeline.waiting.list() + seen.last_items(1)) is some(bundle) {
      steps += draw_writes(edit rng).map(write => samples.amend(bundle.name, write))
    }

    when = at_second(draw_time(edit rng, now))
    _ = real.commit(edits("t{run}", when, draw_writes(edit rng), steps)) catch _ {}
    expect real.timeline.released.first_items(seen.size) == seen
    seen = real.timeline.released
    events += real.unsaved

    pages = preview.site_at(real, second(now + rng.below(21) - 10)).pages()
    names = pages.map(page => page.name)
    expect pages.all(page => page.links.all(link => names.has(link.target)))
  }
}
