// Small stores for the tests that drive an engine, and transactions that suit them.
import ./engine { Engine }
import ./overwrites { Overwrite }
import ./samples { at_second, edits, link, second, with_replace, write }
import ./site { Field }
import ./timeline { Event }
import ./transaction { Commit, Refusal, Step, Transaction }

// Opens a new engine for each thing that it does, as each run of the command does.
pub data Newsroom { events: List<Event> = [], clock: Int = 0 }

pub fn Newsroom.open(self) -> Engine { Engine.open(@events, second(@clock)) }

pub fn Newsroom.commit(edit self, transaction: Transaction) {
  var engine = @open()
  _ = engine.commit(transaction)
  @events += engine.unsaved
}

// Saves the transaction as an earlier version would have, whatever today's rules say.
pub fn Newsroom.save_unchecked(edit self, take transaction: Transaction) {
  @events.push(:committed(Commit { made_at: second(@clock), transaction }))
}

pub fn Newsroom.read_at(edit self, clock: Int, page: Str) -> Text? {
  @clock = clock
  engine = @open()
  @events += engine.unsaved
  engine.timeline.present.page(page)?.text
}

// Returns the confirmations that the transaction is missing.
pub fn Newsroom.asks(self, transaction: Transaction) -> List<Step> {
  var engine = @open()
  _ = engine.commit(transaction) catch Refusal.conflicts(conflicts) {
    return conflicts.losses.map(loss => Step.confirm(loss.overwrite))
  }

  []
}

// The storm story is out. At 10, "morning" updates it and adds a story that links to it.
pub fn newsroom() -> Newsroom {
  var room = Newsroom {}
  room.commit(edits("launch", :now, [write("storm", "Two")]))
  room.commit(edits("morning", at_second(10), [
    write("storm", "Over"),
    write("vote", "Yes"),
    link("vote", "also", "storm"),
  ]))
  room
}

// As it was saved when only the first old bundle needed confirming. Noon undoes the fix.
pub fn older_newsroom() -> Newsroom {
  var room = newsroom()
  room.commit(edits("noon", at_second(20), [write("storm", "Two")]))
  room.save_unchecked(fix([confirm("morning", "fix")]))
  room
}

pub fn confirm(bundle: Str, correction: Str, host: Text? = none) -> Step {
  :confirm(Overwrite { bundle, correction, field: Field { page: "storm" }, host })
}

pub fn fix(take steps: List<Step>) -> Transaction {
  edits("fix", :now, [write("storm", "Three")], steps)
}

pub fn replace_in_storm(at: Int, phrase: Str, take steps: List<Step> = []) -> Transaction {
  with_replace(edits("fix", at_second(at), [], steps), "storm", phrase, "X")
}
