// Compares the engine with a slow model that shares none of its logic. The model keeps one list of
// entries, and works out each moment from the beginning.
import random
import ./engine { Engine }
import ./forecast { Overwrite }
import ./samples { at_second, edits, second }
import ./site { Bundle, Field, Link, Page }
import ./timeline { Event }
import ./transaction { Step }

const page_names: List<Text> = ["a", "b", "c"]
const slots: List<Text> = ["x", "y"]
const max_delay = 5

data Entry { name: Text, made: Int, time: Int, writes: List<samples.Write> }

// The entries are in the order in which they were last given a time.
data Model { entries: List<Entry> = [], confirmed: List<Overwrite> = [] }

fn Model.values_at(self, time: Int) -> Map<Field, Text> {
  var values = Map<Field, Text>()
  for entry in @entries.filter(entry => entry.time <= time).sorted_by(entry => entry.time) {
    for (field, value) in entry.writes {
      if value is some(text) { values[field] = text } else { values.swap_remove(field) }
    }
  }

  values
}

fn Model.pages_at(self, time: Int) -> List<Page> {
  values = @values_at(time)
  page_names.filter_map(page => {
    links =
      slots.filter_map(slot => some(Link { slot, target: try values.get(Field { page, slot }) }))
    some(Page { name: page, text: try values.get(Field { page }), links })
  })
}

fn Model.links_hold_from(self, now: Int) -> Bool {
  for time in now..=now + max_delay {
    pages = @pages_at(time)
    names = pages.map(page => page.name)
    if pages.any(page => page.links.any(link => not names.has(link.target))) { return false }
  }

  true
}

// Each time a field changes, looks back for the newest of the entries that wrote its old value, and
// then for the newest of all that wrote the field.
fn Model.unconfirmed(self, now: Int) -> List<Overwrite> {
  var found = List<Overwrite>(), writers = Map<Field, List<(Entry, Text?)>>()
  for entry in @entries.sorted_by(entry => entry.time) {
    for (field, value) in entry.writes {
      edit earlier = writers.get_or_insert(field, [])
      if earlier.last() is some((_, before)) and before != value and entry.time >= now {
        since = (earlier.find_last_where(writer => writer.1 != before) else -1) + 1
        for start in [since, 0] {
          (newest, corrected) = earlier[start..].max_by(writer => writer.0.made) else continue
          if newest.made > entry.made and corrected != value {
            found.push_unique(Overwrite { bundle: entry.name, correction: newest.name, field })
          }
        }
      }

      earlier.push((entry, value))
    }
  }

  found.filter(overwrite => not @confirmed.has(overwrite))
}

// Cancels the entry if there's no time. Like `add`, it returns whether the request makes sense.
fn Model.move(edit self, name: Str, time: Int?, now: Int) -> Bool {
  index = @entries.find_where(entry => entry.name == name) else return false
  entry = @entries.remove(index)
  later = time else return true
  @entries.push(Entry { ..entry, time: later })
  later >= now
}

fn Model.add(edit self, entry: Entry, now: Int) -> Bool {
  before = @values_at(entry.time)
  @entries.push(entry)
  after = @values_at(entry.time)
  entry.time >= now and entry.writes.all(((field, value)) => {
    if value is none { before.has(field) } else { after.has(Field { page: field.page }) }
  })
}

fn draw_time(edit rng: random.Rng, now: Int) -> Int { now - 1 + rng.below(max_delay + 2) }

fn draw_writes(edit rng: random.Rng) -> List<samples.Write> {
  var writes = Map<Field, Text?>()
  for _ in 0..rng.below(4) {
    (page, target) = (page_names[rng.below(3)], page_names[rng.below(3)])
    slot = slots[rng.below(2)]
    (field, value) = match rng.below(8) {
      0 => samples.withdraw(page)
      1 => samples.unlink(page, slot)
      2 | 3 => samples.link(page, slot, target)
      else => samples.write(page, "text {rng.below(3)}")
    }

    writes[field] = value
  }

  writes.into_list()
}

// Makes a random transaction on both, and expects the same verdict and missing confirmations.
fn try_transaction(edit rng: random.Rng, edit real: Engine, edit model: Model, made: Int) {
  now = real.now.seconds()
  var next = copy model, steps = List<Step>(), is_allowed = true
  for _ in 0..[0, 0, 0, 1, 1, 2, 4][rng.below(7)] {
    // These are mostly waiting ones, so that several steps in a row can succeed.
    waiting = model.entries.filter(entry => entry.time > now)
    choices = if rng.below(4) == 0 { model.entries.last_items(4) } else { waiting[..] }
    chosen = rng.choice(choices) else continue
    time = if rng.below(2) == 0 { some(draw_time(edit rng, now)) } else { none }
    steps.push(
      if time is some(to) { :move(chosen.name, at_second(to)) } else { :cancel(chosen.name) }
    )
    if chosen.time <= now or not next.move(chosen.name, time, now) { is_allowed = false }
  }

  entry = Entry {
    name: "t{made}",
    made,
    time: draw_time(edit rng, now),
    writes: draw_writes(edit rng),
  }

  if not entry.writes.is_empty() and not next.add(entry, now) { is_allowed = false }
  var left_out = List<Overwrite>()
  for overwrite in next.unconfirmed(now) {
    if rng.below(4) == 0 {
      left_out.push(overwrite)
    } else {
      steps.push(:confirm(overwrite))
      next.confirmed.push(overwrite)
    }
  }

  var is_accepted = true
  _ = real.commit(edits(entry.name, at_second(entry.time), entry.writes, steps)) catch refusal {
    is_accepted = false
    if refusal is :conflicts(findings) {
      expect findings.losses.map(loss => loss.overwrite) == left_out
    }
  }

  expect is_accepted == (is_allowed and left_out.is_empty() and next.links_hold_from(now))
  if is_accepted { model = next }
}

test "the engine accepts, refuses and shows what the model does" (seed: u32) {
  var rng = random.new(seed), model = Model {}, events = List<Event>(), now = 0
  for run in 0..15 {
    if rng.below(3) == 0 { now += rng.below(4) }
    var real = Engine.open(events, second(now))
    for turn in 0..3 {
      try_transaction(edit rng, edit real, edit model, run * 3 + turn)
      expect real.timeline.present.pages() == model.pages_at(now)
    }

    time = rng.below(now + max_delay + 1)
    expect real.preview(second(time)).pages() == model.pages_at(time)
    events += real.unsaved
    expect Engine.open(events, second(now)).timeline == real.timeline
  }
}

test "however the clock jumps, nothing that was released is taken back, and no link breaks" (
  seed: u32,
) {
  var rng = random.new(seed), events = List<Event>(), seen = List<Bundle>(), now = 0
  for run in 0..40 {
    now += rng.below(7) - 3
    var real = Engine.open(events, second(now)), steps = List<Step>()
    if rng.below(2) == 0 and rng.choice(real.timeline.waiting.bundles) is some(bundle) {
      steps.push(:move(bundle.name, at_second(draw_time(edit rng, now))))
    }

    when = at_second(draw_time(edit rng, now))
    _ = real.commit(edits("t{run}", when, draw_writes(edit rng), steps)) catch _ {}
    expect real.timeline.released.first_items(seen.size) == seen
    seen = real.timeline.released
    events += real.unsaved

    pages = real.preview(second(now + rng.below(21) - 10)).pages()
    names = pages.map(page => page.name)
    expect pages.all(page => page.links.all(link => names.has(link.target)))
  }
}
