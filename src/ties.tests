import ./newsrooms { Newsroom, confirm, newsroom, replace_in_storm }
import ./samples { amend, at_second, drop, edits, rearrange, withdraw, write }
import ./transaction { Refusal, Step }

// At 20, "fix" carries morning's storm.
fn tied_newsroom() -> Newsroom {
  var room = newsroom()
  room.commit(replace_in_storm(20, "v"))
  room
}

fn tie_breakers() -> List<Step> {
  [
    :cancel("morning"),
    amend("morning", write("storm", "Calm")),
    amend("morning", withdraw("storm")),
    drop("morning", "storm"),
    :move("morning", at_second(21)),
    :move("fix", at_second(9)),
  ]
}

test "a tie is checked after a transaction's own edits, and before needless confirmations" {
  var room = tied_newsroom()
  steps: List<Step> = [each(tie_breakers()), confirm("a", "b")]
  expect room.commit(edits("x", :now, [withdraw("sport")], steps)) fails Refusal.missing(_)
  expect room.commit(rearrange("x", steps)) fails Refusal.tied(_)
}

test "a tie allows equal times, and ends once its source is out" {
  var room = tied_newsroom()
  room.commit(rearrange("x", [:move("morning", at_second(20)), confirm("morning", "fix")]))
  expect room.commit(rearrange("y", [:cancel("morning")])) fails Refusal.tied(_)

  room = tied_newsroom()
  expect room.read_at(10, "storm") == "Over"
  room.clock = 5
  room.commit(rearrange("x", [:move("fix", :now)]))
}

test "a tie that an older store left broken blocks nothing" {
  cases: List<List<Step>> = [
    [drop("morning", "storm")],
    [amend("morning", write("storm", "Calm")), confirm("fix", "old", "morning")],
    [:move("morning", at_second(21)), confirm("morning", "fix")],
  ]

  var room = tied_newsroom()
  room.save_unchecked(rearrange("old", each(cases)))
  room.commit(rearrange("x", [:move("fix", at_second(15))]))
  room.commit(rearrange("y", [:cancel("morning")]))
  room.commit(rearrange("z", [:move("fix", :now)]))
  expect room.read_at(0, "storm") == "OXer"
}

test "a tie that an older store left out of order holds again once it's back in order" {
  var room = tied_newsroom()
  room.save_unchecked(rearrange("old", [
    :move("morning", at_second(21)),
    confirm("morning", "fix"),
  ]))
  room.save_unchecked(rearrange("back", [:move("morning", at_second(10))]))
  expect room.commit(rearrange("x", [each(tie_breakers())])) fails Refusal.tied(_)
}
