import random
import ./samples { amend, at_second, drop, edits, second, withdraw, write }

const pages: List<Text> = ["a", "b", "c"]

fn draw_transaction(edit rng: random.Rng, waiting: [Bundle], name: Str, now: Int) -> Transaction {
  var steps = List<Step>()
  for _ in 0..rng.below(3) {
    bundle = (rng.choice(waiting) else break).name
    page = pages[rng.below(3)]
    steps.push(match rng.below(6) {
      0 => :cancel(bundle)
      1 => amend(bundle, write(page, name))
      2 => amend(bundle, withdraw(page))
      3 => drop(bundle, page)
      else => :move(bundle, at_second(now + rng.below(5)))
    })
  }

  edits(name, at_second(now + rng.below(5)), [write(pages[rng.below(3)], name)], steps)
}

test "a replace is tied to the very bundle that it takes its text from" (seed: u32) {
  var rng = random.new(seed), waiting = Schedule.new(), writers = Writers.new()
  for version in 1..=60 {
    now = second(version / 10)
    _ = waiting.take_due(now)
    transaction = draw_transaction(edit rng, waiting.list(), "t{version}", now.seconds())

    // The text is found after the transaction's steps, and the tie after its own bundle is added.
    var rearranged = copy waiting
    only_steps = Commit { made_at: now, transaction: transaction.only_steps() }
    rearranged.apply(only_steps, version) catch _ { continue }
    waiting.apply(Commit { made_at: now, transaction }, version)
    writers.record(transaction, waiting, now)

    // The index catches up when it's asked, so it's often left to fall behind.
    if rng.below(3) > 0 { continue }
    page = Field { page: pages[rng.below(3)] }
    place = waiting.place_of(transaction.name) else panic("its bundle was just added")
    expect writers.last_before(place, page, waiting) == rearranged.last_writer(page, place.0)?.name
  }
}
