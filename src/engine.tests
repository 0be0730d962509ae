import ./newsrooms { fix, newsroom, older_newsroom }
import ./samples { at_second, drop, edits, link, rearrange, second, write }
import ./transaction { Step }

test "a bundle appears at its time, and stays if the clock goes back" {
  var room = newsroom()
  expect room.read_at(9, "vote") is none
  expect room.read_at(10, "vote") == "Yes"
  expect room.read_at(9, "vote") == "Yes"
  expect room.commit(rearrange("x", [:cancel("morning")])) fails Refusal.not_waiting("morning")
}

test "an older store opens, and releases as it was scheduled" {
  var room = older_newsroom()
  for (clock, text) in [(9, "Three"), (10, "Over"), (19, "Over"), (20, "Two")] {
    expect room.read_at(clock, "storm") == text
  }
}

test "a saved history that breaks a rule isn't opened" {
  for transaction in [
    fix([]),
    edits("x", :now, [link("storm", "next", "vote")]),
    rearrange("x", [:cancel("y")]),
    rearrange("x", [drop("morning", "sport")]),
    edits("morning", at_second(20), [write("sport", "Won")]),
  ] {
    events = newsroom().events + [:committed(Commit { made_at: second(1), transaction })]
    expect Engine.open(events, second(1)) fails InvalidHistory {}
  }
}

test "a name is committed once" {
  var engine = newsroom().open()
  expect engine.commit(edits("launch", :now, [write("storm", "Two")])) == :already_committed(1)
  expect engine.commit(edits("launch", :now, [write("other", "Two")])) fails :name_taken
  expect engine.unsaved.is_empty()
}
