import ./newsrooms { confirm, newsroom, replace_in_storm }
import ./samples {
  amend, at_second, drop, edits, expect_same, link, rearrange, reword, with_replace, withdraw,
  write,
}
import ./transaction { Step }

test "a replace is made on the text at its time, after its transaction's steps" {
  cases: List<(Int, List<Step>, Text, Text)> = [
    (0, [confirm("morning", "fix")], "w", "TXo"),
    (9, [confirm("morning", "fix")], "w", "TXo"),
    (10, [], "v", "OXer"),
    (20, [], "v", "OXer"),
    (20, [:cancel("morning")], "w", "TXo"),
    (20, [drop("morning", "storm")], "w", "TXo"),
    (20, [amend("morning", write("storm", "Calm"))], "a", "CXlm"),
    (0, [:move("morning", :now)], "v", "OXer"),
    (20, [:move("morning", at_second(21)), confirm("morning", "fix")], "w", "TXo"),
  ]

  for (at, steps, phrase, text) in cases {
    var room = newsroom()
    room.commit(replace_in_storm(at, phrase, steps))
    if at > 0 { expect room.read_at(at - 1, "storm") != text }
    expect room.read_at(at, "storm") == text
  }
}

test "a replace needs its page and one occurrence at its time, and a refusal changes nothing" {
  var engine = newsroom().open()
  expect engine.commit(replace_in_storm(10, "Two")) fails Refusal.own_phrase_not_once(_, "Two", 0)
  early = with_replace(edits("x", at_second(9), []), "vote", "Yes", "No")
  expect engine.commit(early) fails Refusal.missing(Field { page: "vote", .. })
  pulled = replace_in_storm(10, "Two", [amend("morning", withdraw("storm"))])
  expect engine.commit(pulled) fails Refusal.missing(Field { page: "storm", .. })
  banana = with_replace(replace_in_storm(10, "v"), "storm", "X", "banana")
  twice = with_replace(banana, "storm", "ana", "Y")
  expect engine.commit(twice) fails Refusal.own_phrase_not_once(_, "ana", 2)
  expect engine.unsaved.is_empty()
  expect_same(engine.timeline, newsroom().open().timeline)
}

test "once it's committed, a replace is a write of the resulting text" {
  var room = newsroom()
  expect room.asks(replace_in_storm(0, "w")) == [confirm("morning", "fix")]
  room.commit(replace_in_storm(20, "v"))
  expect room.asks(rearrange("x", [reword("morning", "storm", "er", "al")]))
    == [confirm("fix", "x", "morning")]
  same = rearrange("x", [amend("fix", write("storm", "OXer"))])
  expect room.commit(same) fails Refusal.nothing_to_amend("fix", _)
  room.commit(rearrange("x", [reword("fix", "storm", "er", "en")]))
  expect room.commit(rearrange("y", [:cancel("morning")])) fails Refusal.tied(_)
  expect room.read_at(19, "storm") == "Over" and room.read_at(20, "storm") == "OXen"
}

test "a replace that's sent again is known by its lines, and not by its result" {
  var room = newsroom()
  room.commit(replace_in_storm(20, "v"))
  room.clock = each(0, 30)
  var engine = room.open()
  expect engine.commit(replace_in_storm(20, "v")) == :already_committed(3)
  for other in [
    replace_in_storm(20, "e"),
    edits("fix", at_second(20), [write("storm", "OXer")]),
    edits("fix", at_second(20), [withdraw("storm")]),
    with_replace(edits("fix", at_second(20), [write("sport", "Won")]), "storm", "v", "X"),
  ] {
    expect engine.commit(other) fails :name_taken
  }
}

test "a replace that fails neither withdraws its page nor publishes it" {
  var room = newsroom()
  links = edits("x", at_second(10), [link("storm", "a", "vote"), link("vote", "b", "storm")])
  both = with_replace(with_replace(links, "storm", "Two", "X"), "vote", each("Yes", "No"), "X")
  expect room.commit(both) fails Refusal.own_phrase_not_once(_, "Two", 0)

  stray = with_replace(edits("x", :now, [link("sport", "a", "storm")]), "storm", "Over", "X")
  expect room.commit(with_replace(stray, "sport", "Won", "X")) fails Refusal.missing(_)

  steps: List<Step> = [drop("morning", "storm"), amend("morning", link("storm", "a", "vote"))]
  expect room.commit(replace_in_storm(0, "Over", steps)) fails Refusal.own_phrase_not_once(_, _, 0)
}
