import ./newsrooms { confirm, fix, newsroom, older_newsroom }
import ./samples { at_second, drop, edits, link, rearrange, second, unlink, withdraw, write }
import ./transaction { Step }

test "a bundle appears at its time, and stays if the clock goes back" {
  var room = newsroom()
  expect room.read_at(9, "vote") is none
  expect room.read_at(10, "vote") == "Yes"
  expect room.read_at(9, "vote") == "Yes"
  expect room.commit(rearrange("x", [:cancel("morning")])) fails Refusal.not_waiting("morning")
}

test "a story can't be withdrawn while a waiting bundle links to it" {
  var room = newsroom()
  expect room.commit(edits("x", :now, [withdraw("storm")])) fails Refusal.conflicts(_)
  expect room.commit(edits("x", at_second(20), [withdraw("storm")])) fails Refusal.conflicts(_)
}

test "a bundle can't be canceled or delayed while another needs its story" {
  var room = newsroom()
  room.commit(edits("noon", at_second(20), [link("storm", "next", "vote")]))
  expect room.commit(rearrange("x", [:cancel("morning")])) fails Refusal.conflicts(_)
  expect room.commit(rearrange("x", [:move("morning", at_second(21))])) fails Refusal.conflicts(_)
  expect room.commit(rearrange("x", [:move("noon", :now)])) fails Refusal.conflicts(_)
  room.commit(rearrange("x", [:cancel("morning"), :cancel("noon")]))
  expect room.read_at(30, "vote") is none
}

test "a correction that would be overwritten needs confirming, once" {
  var room = newsroom()
  expect room.commit(fix([])) fails Refusal.conflicts(_)
  room.commit(fix([confirm("morning", "fix")]))
  room.commit(rearrange("delay", [:move("morning", at_second(15))]))
  expect room.read_at(14, "storm") == "Three"
  expect room.read_at(15, "storm") == "Over"
}

test "moving a bundle past a later-made write needs confirming" {
  var room = newsroom()
  room.commit(edits("noon", at_second(20), [write("storm", "Cleared")]))
  delay = Step.move("morning", at_second(20))
  expect room.commit(rearrange("x", [delay])) fails Refusal.conflicts(_)
  room.commit(rearrange("x", [delay, confirm("morning", "noon")]))
}

test "canceling a bundle exposes the correction to the next one" {
  var room = newsroom()
  room.commit(edits("noon", at_second(20), [write("storm", "Over")]))  // This repeats morning.
  expect room.commit(fix([
    confirm("morning", "fix"),
    confirm("noon", "fix"),
  ])) fails Refusal.nothing_to_confirm(_)
  room.commit(fix([confirm("morning", "fix")]))
  expect room.commit(rearrange("x", [:cancel("morning")])) fails Refusal.conflicts(_)
  expect room.commit(rearrange("x", [:move("noon", :now)])) fails Refusal.conflicts(_)
  room.commit(rearrange("x", [:cancel("morning"), confirm("noon", "fix")]))
}

test "an older store opens, and releases as it was scheduled" {
  var room = older_newsroom()
  for (clock, text) in [(9, "Three"), (10, "Over"), (19, "Over"), (20, "Two")] {
    expect room.read_at(clock, "storm") == text
  }
}

test "an older store's overwrite doesn't block a transaction that leaves it as it is" {
  var room = older_newsroom()
  room.commit(edits("sport", at_second(30), [write("sport", "Won")]))
  room.commit(rearrange("drop", [:cancel("sport")]))
  room.commit(rearrange("hurry", [:move("morning", :now)]))
  room.commit(edits("night", at_second(30), [write("storm", "Calm")]))
  room.commit(rearrange("delay", [:move("night", at_second(40))]))
  room.commit(rearrange("allow", [confirm("noon", "fix")]))
}

test "an older store's overwrite needs confirming once it's changed" {
  room = older_newsroom()
  noon = [confirm("noon", "fix")]
  expect room.asks(rearrange("x", [:cancel("morning")])) == noon
  expect room.asks(rearrange("x", [:move("morning", at_second(30))])).has(noon[0])
  expect room.asks(rearrange("x", [:move("noon", at_second(each(0, 15, 30)))])).has(noon[0])
  expect room.asks(edits("x", :now, [write("storm", "Four")]))
    == [confirm("morning", "x"), confirm("noon", "x")]
}

test "an older store's overwrite that has gone can't come back unconfirmed" {
  var engine = older_newsroom().open()
  _ = engine.commit(edits("shield", at_second(15), [write("storm", "Two")]))
  expect engine.commit(rearrange("x", [:cancel("shield")])) fails Refusal.conflicts(_)
}

test "a saved history that breaks a rule isn't opened" {
  for transaction in [
    fix([]),
    edits("x", :now, [link("storm", "next", "vote")]),
    rearrange("x", [:cancel("y")]),
    rearrange("x", [drop("morning", "sport")]),
    edits("morning", at_second(20), [write("sport", "Won")]),
  ] {
    events = newsroom().events + [:committed(Commit { made_at: second(1), transaction })]
    expect Engine.open(events, second(1)) fails InvalidHistory {}
  }
}

test "a name is committed once" {
  var engine = newsroom().open()
  expect engine.commit(edits("launch", :now, [write("storm", "Two")])) == :already_committed(1)
  expect engine.commit(edits("launch", :now, [write("other", "Two")])) fails :name_taken
  expect engine.unsaved.is_empty()
}

test "an edit of something that isn't there at its time is refused" {
  var room = newsroom()
  for stray in [withdraw("vote"), unlink("vote", "also"), link("vote", "top", "storm")] {
    expect room.commit(edits("x", at_second(9), [stray])) fails Refusal.missing(_)
  }

  room.commit(edits("x", at_second(10), [withdraw("vote"), unlink("vote", "also")]))
}
