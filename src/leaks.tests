// Follows each story's words through random transactions, with no notion of a tie.
import random
import ./engine { Engine }
import ./samples { amend, at_second, drop, edits, reword, second, with_replace, withdraw, write }
import ./transaction { Refusal, Step, Transaction }
import ./timeline { Event }

// A story starts with its bundle's name and its transaction's, which no replace touches.
fn story(bundle: Str, maker: Str) -> Text { "{bundle} {maker}: news" }

fn draw_transaction(edit rng: random.Rng, current: Engine, name: Str) -> Transaction {
  now = current.now.seconds()
  waiting = current.timeline.waiting.list()
  var steps = List<Step>()
  for _ in 0..rng.below(4) {
    bundle = (rng.choice(waiting) else break).name
    page = ["a", "b"][rng.below(2)]
    steps.push(match rng.below(7) {
      0 => :cancel(bundle)
      1 => amend(bundle, write(page, story(bundle, name)))
      2 => amend(bundle, withdraw(page))
      3 => drop(bundle, page)
      4 => reword(bundle, page, "news", "more news")
      else => :move(bundle, at_second(now + rng.below(8)))
    })
  }

  (page, when) = (["a", "b"][rng.below(2)], at_second(now + rng.below(8)))
  if rng.below(3) == 0 {
    return edits(name, when, [write(page, story(name, name))], steps)
  }

  with_replace(edits(name, when, [], steps), page, "news", "late news")
}

fn commit_confirming_all(edit current: Engine, take asked: Transaction) {
  _ = current.commit(asked) catch Refusal.conflicts(conflicts) {
    asked.steps += conflicts.losses.map(loss => Step.confirm(loss.overwrite))
    current.commit(asked)
  }
}

test "whatever is confirmed, a story comes out only if its own bundle has brought it out" (
  seed: u32,
) {
  var rng = random.new(seed), events = List<Event>()
  for turn in 0..60 {
    var current = Engine.open(events, second(turn / 10))
    commit_confirming_all(edit current, draw_transaction(edit rng, current, "t{turn}")) catch _ {}
    events += current.unsaved

    bundles = current.timeline.released + current.timeline.waiting.list()
    for bundle in bundles {
      for page, value in bundle.writes {
        heading = (value else continue).cut(':').0
        expect bundles.any(own => {
          own.name == heading.cut(' ').0
            and own.at <= bundle.at
            and own.writes.get(page) is some(some(text))
            and text.cut(':').0 == heading
        })
      }
    }
  }
}
