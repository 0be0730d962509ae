import ./newsrooms { confirm, fix, newsroom, older_newsroom }
import ./samples { at_second, edits, link, rearrange, unlink, withdraw, write }
import ./transaction { Step }

test "a story can't be withdrawn while a waiting bundle links to it" {
  var room = newsroom()
  expect room.commit(edits("x", :now, [withdraw("storm")])) fails Refusal.conflicts(_)
  expect room.commit(edits("x", at_second(20), [withdraw("storm")])) fails Refusal.conflicts(_)
}

test "a bundle can't be canceled or delayed while another needs its story" {
  var room = newsroom()
  room.commit(edits("noon", at_second(20), [link("storm", "next", "vote")]))
  expect room.commit(rearrange("x", [:cancel("morning")])) fails Refusal.conflicts(_)
  expect room.commit(rearrange("x", [:move("morning", at_second(21))])) fails Refusal.conflicts(_)
  expect room.commit(rearrange("x", [:move("noon", :now)])) fails Refusal.conflicts(_)
  room.commit(rearrange("x", [:cancel("morning"), :cancel("noon")]))
  expect room.read_at(30, "vote") is none
}

test "a correction that would be overwritten needs confirming, once" {
  var room = newsroom()
  expect room.commit(fix([])) fails Refusal.conflicts(_)
  room.commit(fix([confirm("morning", "fix")]))
  room.commit(rearrange("delay", [:move("morning", at_second(15))]))
  expect room.read_at(14, "storm") == "Three"
  expect room.read_at(15, "storm") == "Over"
}

test "moving a bundle past a later-made write needs confirming" {
  var room = newsroom()
  room.commit(edits("noon", at_second(20), [write("storm", "Cleared")]))
  delay = Step.move("morning", at_second(20))
  expect room.commit(rearrange("x", [delay])) fails Refusal.conflicts(_)
  room.commit(rearrange("x", [delay, confirm("morning", "noon")]))
}

test "canceling a bundle exposes the correction to the next one" {
  var room = newsroom()
  room.commit(edits("noon", at_second(20), [write("storm", "Over")]))  // This repeats morning.
  expect room.commit(fix([
    confirm("morning", "fix"),
    confirm("noon", "fix"),
  ])) fails Refusal.nothing_to_confirm(_)
  room.commit(fix([confirm("morning", "fix")]))
  expect room.commit(rearrange("x", [:cancel("morning")])) fails Refusal.conflicts(_)
  expect room.commit(rearrange("x", [:move("noon", :now)])) fails Refusal.conflicts(_)
  room.commit(rearrange("x", [:cancel("morning"), confirm("noon", "fix")]))
}

test "an edit of something that isn't there at its time is refused" {
  var room = newsroom()
  for stray in [withdraw("vote"), unlink("vote", "also"), link("vote", "top", "storm")] {
    expect room.commit(edits("x", at_second(9), [stray])) fails Refusal.missing(_)
  }

  room.commit(edits("x", at_second(10), [withdraw("vote"), unlink("vote", "also")]))
}

test "an older store's overwrite doesn't block a transaction that leaves it as it is" {
  var room = older_newsroom()
  room.commit(edits("sport", at_second(30), [write("sport", "Won")]))
  room.commit(rearrange("drop", [:cancel("sport")]))
  room.commit(rearrange("hurry", [:move("morning", :now)]))
  room.commit(edits("night", at_second(30), [write("storm", "Calm")]))
  room.commit(rearrange("delay", [:move("night", at_second(40))]))
  room.commit(rearrange("allow", [confirm("noon", "fix")]))
}

test "an older store's overwrite needs confirming once it's changed" {
  room = older_newsroom()
  noon = [confirm("noon", "fix")]
  expect room.asks(rearrange("x", [:cancel("morning")])) == noon
  expect room.asks(rearrange("x", [:move("morning", at_second(30))])).has(noon[0])
  expect room.asks(rearrange("x", [:move("noon", at_second(each(0, 15, 30)))])).has(noon[0])
  expect room.asks(edits("x", :now, [write("storm", "Four")]))
    == [confirm("morning", "x"), confirm("noon", "x")]
}

test "an older store's overwrite that has gone can't come back unconfirmed" {
  var engine = older_newsroom().open()
  _ = engine.commit(edits("shield", at_second(15), [write("storm", "Two")]))
  expect engine.commit(rearrange("x", [:cancel("shield")])) fails Refusal.conflicts(_)
}
