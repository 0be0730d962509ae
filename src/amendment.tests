import ./newsrooms { confirm, fix, newsroom, older_newsroom }
import ./samples {
  amend, at_second, bundle, drop, edits, link, rearrange, reword, unlink, withdraw, write,
}
import ./transaction { Step }

fn replace_in(edit_of_storm: samples.Write, phrase: Str, new_phrase: Str = "X") -> Text? {
  field = Field { page: "storm" }
  var morning = bundle(2, 10, [edit_of_storm])
  change = Change.replace(Replacement { phrase, new_phrase })
  Amendment { bundle: "v2", field, change }.apply(edit morning, "fix", 3)
  morning.writes[field]
}

expect replace_in(write("storm", "Two\nhurt, two"), "two") == "Two\nhurt, X"
expect replace_in(write("storm", "café"), "café", "café café") == "café café"

test "a replace is refused unless its text occurs once, counting overlaps" {
  for (found, phrase, count) in [
    (write("storm", "Two hurt"), "two", 0),
    (write("storm", "Two\nhurt"), "Two hurt", 0),
    (write("storm", "hurt\nunhurt"), "hurt", 2),
    (write("storm", "banana"), "ana", 2),
    (write("storm", "éééé"), "éé", 3),
    (write("vote", "Two"), "Two", 0),
    (withdraw("storm"), "Two", 0),
  ] {
    expect replace_in(found, phrase) fails Refusal.amended_phrase_not_once("v2", _, _, reported)
      and reported == count
  }
}

test "an amendment comes out with its bundle, and never after it" {
  var room = newsroom()
  room.commit(rearrange("x", [amend("morning", write("vote", "No")), drop("morning", "storm")]))
  expect room.read_at(9, "vote") is none
  expect room.read_at(10, "vote") == "No" and room.read_at(10, "storm") == "Two"
  room.clock = each(9, 10)
  late = rearrange("y", [amend("morning", write("vote", "Tied"))])
  expect room.commit(late) fails Refusal.not_waiting("morning")
}

test "amendments act in order with cancels and moves" {
  var room = newsroom()
  no = amend("morning", write("vote", "No"))
  expect room.commit(rearrange("x", [:cancel("morning"), no])) fails Refusal.not_waiting("morning")
  own = edits("x", at_second(5), [write("sport", "Won")], [amend("x", write("sport", "Lost"))])
  expect room.commit(own) fails Refusal.not_waiting("x")

  steps: List<Step> = [no, :move("morning", :now)]
  room.commit(rearrange("x", if each(true, false) { steps } else { steps.reversed() }))
  expect room.read_at(0, "vote") == "No"
}

test "amending a field carries a correction, and excuses no other field" {
  room = newsroom()
  expect room.asks(fix([amend("morning", write("storm", "Over, three"))])).is_empty()
  expect room.asks(fix([amend("morning", write("vote", "No"))])) == [confirm("morning", "fix")]
}

test "no confirmation over another write covers an amendment" {
  var room = newsroom()
  room.commit(edits("noon", at_second(20), [write("storm", "Calm")]))
  room.commit(fix([
    amend("morning", write("storm", "Over, three")),
    :move("noon", at_second(5)),
    confirm("noon", "fix"),
    confirm("morning", "noon"),
  ]))
  delay = Step.move("noon", at_second(20))
  expect room.asks(rearrange("x", [delay])) == [confirm("noon", "fix", "morning")]
  expect room.commit(rearrange("x", [
    delay,
    confirm("noon", each("fix", "morning")),
  ])) fails Refusal.nothing_to_confirm(_)
  room.commit(rearrange("x", [delay, confirm("noon", "fix", "morning")]))
  expect room.asks(rearrange("y", [amend("morning", write("storm", "Over, four"))]))
    == [confirm("noon", "y", "morning")]
}

test "an older store's overwrite doesn't block amending its bundle's other fields" {
  var room = older_newsroom()
  room.commit(rearrange("x", [amend("noon", write("sport", "Won"))]))
  for step in [Step.move("noon", at_second(30)), drop("morning", "storm")] {
    expect room.asks(rearrange("y", [step])) == [confirm("noon", "fix")]
  }
}

test "amendments that leave a field as they found it are refused, unless the bundle is canceled" {
  cases: List<List<Step>> = [
    [amend("morning", write("vote", "Yes"))],
    [reword("morning", "vote", "Yes", "No"), reword("morning", "vote", "No", "Yes")],
    [drop("morning", "vote"), amend("morning", write("vote", "Yes"))],
    [amend("morning", write("sport", "Won")), drop("morning", "sport")],
  ]

  for steps in cases {
    var room = newsroom()
    useful = amend("morning", write("storm", "Calm"))
    expect room.commit(rearrange("x", [useful] + steps)) fails Refusal.nothing_to_amend(
      "morning",
      _,
    )
    room.commit(rearrange("x", steps + [:cancel("morning")]))
  }
}

test "a bundle may be emptied on the way, but not left so" {
  var room = newsroom()
  steps: List<Step> = [
    drop("morning", "storm"),
    drop("morning", "vote"),
    drop("morning", "vote", "also"),
  ]
  expect room.commit(rearrange("x", steps)) fails Refusal.emptied("morning")
  room.commit(rearrange("x", steps + [amend("morning", write("sport", "Won"))]))
}

test "an amended edit needs its page or link, and one that has become pointless is let be" {
  var room = newsroom()
  for stray in [withdraw("vote"), unlink("vote", "also"), link("sport", "top", "storm")] {
    expect room.commit(rearrange("x", [amend("morning", stray)])) fails Refusal.missing(_)
  }

  room.commit(edits("match", :now, [write("sport", "Won")]))
  room.commit(rearrange("expire", [amend("morning", withdraw("sport"))]))
  room.commit(edits("pull", :now, [withdraw("sport")]))
  room.commit(rearrange("x", [amend("morning", write("vote", "No"))]))
}

test "a page that comes out together with an amended bundle can take a link, but not be withdrawn" {
  var room = newsroom()
  room.commit(edits("match", at_second(10), [write("sport", "Won")]))
  expect room.commit(rearrange("x", [amend("morning", withdraw("sport"))])) fails Refusal.missing(_)
  top = amend("morning", link("sport", "top", "storm"))
  expect room.commit(rearrange("x", [top, :move("morning", at_second(9))])) fails Refusal.missing(_)
  room.commit(rearrange("x", [top]))
}
