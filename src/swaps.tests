import ./newsrooms { Newsroom, confirm, newsroom }
import ./samples { amend, at_second, edits, rearrange, withdraw, write }
import ./transaction { Refusal, Step }

// At 5, "flash" has a newer storm than morning, which is confirmed over it.
fn flash_newsroom() -> Newsroom {
  var room = newsroom()
  room.commit(
    edits("flash", at_second(5), [write("storm", "Worse")], [confirm("morning", "flash")])
  )
  room
}

test "no move changes which of two bundles has the last word, unless that's confirmed" {
  (early, late) = each(("a", "b"), ("b", "a"))
  var room = Newsroom {}
  room.commit(edits("launch", :now, [write("storm", "Two")]))

  // Either may be the older one, be amended, or withdraw the page.
  var made = ["a", "b"].map(name => {
    edits(name, at_second(if name == early { 10 } else { 20 }), [write("storm", name)])
  })

  if each(false, true) { made[1].steps.push(amend("a", write("storm", "By b"))) }
  if each(false, true) {
    made.push(rearrange("c", [
      amend(each("a", "b"), each(write("storm", "By c"), withdraw("storm"))),
    ]))
  }

  for asked in made {
    room.commit(Transaction { ..asked, steps: asked.steps + room.asks(asked) })
  }

  move =
    each(Step.move(early, at_second(20)), Step.move(early, at_second(30)), Step.move(late, :now))
  expect room.commit(rearrange("x", [move])) fails Refusal.conflicts(_)
  room.commit(rearrange("x", [move] + room.asks(rearrange("x", [move]))))
}

test "a swap can be confirmed only as it's made, and that still counts the next time" {
  var room = flash_newsroom()
  (delay, allow) = (Step.move("flash", at_second(15)), confirm("flash", "morning"))
  expect room.commit(rearrange("x", [allow])) fails Refusal.nothing_to_confirm(_)
  expect room.asks(rearrange("x", [delay])) == [allow]
  room.commit(rearrange("there-and-back", [delay, :move("flash", at_second(6))]))
  room.commit(rearrange("x", [delay, allow]))
  room.commit(rearrange("y", [:move("flash", at_second(5))]))
  room.commit(rearrange("z", [delay]))
}

test "a swap in an older store stands" {
  var room = flash_newsroom()
  room.save_unchecked(rearrange("old", [:move("flash", at_second(15))]))
  room.commit(rearrange("x", [:move("flash", at_second(20)), :move("morning", at_second(11))]))
  expect room.commit(rearrange("y", [
    confirm("flash", "morning"),
  ])) fails Refusal.nothing_to_confirm(_)
  expect room.read_at(20, "storm") == "Worse"
}
