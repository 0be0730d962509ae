import ./samples {
  amend, at_second, drop, edits, link, rearrange, reword, second, unlink, with_replace, withdraw,
  write,
}
import ./site { Field }
import ./transaction { Step }

// Opens a new engine for each thing that it does, as each run of the command does.
data Newsroom { events: List<Event> = [], clock: Int = 0 }

fn Newsroom.open(self) -> Engine { Engine.open(@events, second(@clock)) }

fn Newsroom.commit(edit self, transaction: Transaction) {
  var engine = @open()
  _ = engine.commit(transaction)
  @events += engine.unsaved
}

fn Newsroom.read_at(edit self, clock: Int, page: Str) -> Text? {
  @clock = clock
  engine = @open()
  @events += engine.unsaved
  engine.timeline.present.page(page)?.text
}

// The storm story is out. At 10, "morning" updates it and adds a story that links to it.
fn newsroom() -> Newsroom {
  var room = Newsroom {}
  room.commit(edits("launch", :now, [write("storm", "Two")]))
  room.commit(edits("morning", at_second(10), [
    write("storm", "Over"),
    write("vote", "Yes"),
    link("vote", "also", "storm"),
  ]))
  room
}

fn confirm(bundle: Str, correction: Str, host: Text? = none) -> Step {
  :confirm(Overwrite { bundle, correction, field: Field { page: "storm" }, host })
}

fn fix(take steps: List<Step>) -> Transaction {
  edits("fix", :now, [write("storm", "Three")], steps)
}

test "a bundle appears at its time, and stays if the clock goes back" {
  var room = newsroom()
  expect room.read_at(9, "vote") is none
  expect room.read_at(10, "vote") == "Yes"
  expect room.read_at(9, "vote") == "Yes"
  expect room.commit(rearrange("x", [:cancel("morning")])) fails Refusal.not_waiting("morning")
}

test "a preview reads the past or the future, and releases nothing" {
  var room = newsroom()
  expect room.open().preview(second(10)).page("storm")?.text == "Over"
  expect room.read_at(0, "storm") == "Two"
  room.clock = 20
  expect room.open().preview(second(9)).page("storm")?.text == "Two"
  expect room.open().preview(second(-1)).pages().is_empty()
}

test "a preview of the past has all the bundles of its moment, however long the history" {
  var engine = Engine.open([], second(0))
  for at in 1..=100 {
    _ = engine.commit(edits("front-{at}", at_second(at), [write("front", "{at}")]))
    _ = engine.commit(edits("story-{at}", at_second(at), [write("story-{at}", "News")]))
  }

  later = Engine.open(engine.unsaved, second(200))
  for at in 1..=100 {
    for moment in [second(at), second(at + 1) - 1us] {
      past = later.preview(moment)
      expect past.page("front")?.text == "{at}" and past.pages().size == at + 1
    }
  }
}

test "after the clock is set back, a preview of the past keeps the stories that it links to" {
  var room = newsroom()
  expect room.read_at(10, "vote") == "Yes"
  room.clock = 5
  room.commit(edits("more", :now, [link("storm", "next", "vote")]))
  seen = room.open().timeline.present.pages()
  room.clock = 20
  expect room.open().preview(second(5)).pages() == seen
  expect room.open().preview(second(4)).page("vote") is none
}

test "a story can't be withdrawn while a waiting bundle links to it" {
  var room = newsroom()
  expect room.commit(edits("x", :now, [withdraw("storm")])) fails Refusal.conflicts(_)
  expect room.commit(edits("x", at_second(20), [withdraw("storm")])) fails Refusal.conflicts(_)
}

test "a bundle can't be canceled or delayed while another needs its story" {
  var room = newsroom()
  room.commit(edits("noon", at_second(20), [link("storm", "next", "vote")]))
  expect room.commit(rearrange("x", [:cancel("morning")])) fails Refusal.conflicts(_)
  expect room.commit(rearrange("x", [:move("morning", at_second(21))])) fails Refusal.conflicts(_)
  expect room.commit(rearrange("x", [:move("noon", :now)])) fails Refusal.conflicts(_)
  room.commit(rearrange("x", [:cancel("morning"), :cancel("noon")]))
  expect room.read_at(30, "vote") is none
}

test "a correction that would be overwritten needs confirming, once" {
  var room = newsroom()
  expect room.commit(fix([])) fails Refusal.conflicts(_)
  room.commit(fix([confirm("morning", "fix")]))
  room.commit(rearrange("delay", [:move("morning", at_second(15))]))
  expect room.read_at(14, "storm") == "Three"
  expect room.read_at(15, "storm") == "Over"
}

test "moving a bundle past a later-made write needs confirming" {
  var room = newsroom()
  room.commit(edits("noon", at_second(20), [write("storm", "Cleared")]))
  delay = Step.move("morning", at_second(20))
  expect room.commit(rearrange("x", [delay])) fails Refusal.conflicts(_)
  room.commit(rearrange("x", [delay, confirm("morning", "noon")]))
}

test "canceling a bundle exposes the correction to the next one" {
  var room = newsroom()
  room.commit(edits("noon", at_second(20), [write("storm", "Over")]))  // This repeats morning.
  expect room.commit(fix([
    confirm("morning", "fix"),
    confirm("noon", "fix"),
  ])) fails Refusal.nothing_to_confirm(_)
  room.commit(fix([confirm("morning", "fix")]))
  expect room.commit(rearrange("x", [:cancel("morning")])) fails Refusal.conflicts(_)
  expect room.commit(rearrange("x", [:move("noon", :now)])) fails Refusal.conflicts(_)
  room.commit(rearrange("x", [:cancel("morning"), confirm("noon", "fix")]))
}

// As it was saved when only the first old bundle needed confirming. Noon undoes the fix.
fn older_newsroom() -> Newsroom {
  var room = newsroom()
  room.commit(edits("noon", at_second(20), [write("storm", "Two")]))
  transaction = fix([confirm("morning", "fix")])
  room.events.push(:committed(Commit { made_at: second(0), transaction }))
  room
}

fn Newsroom.asks(self, transaction: Transaction) -> List<Step> {
  var engine = @open()
  _ = engine.commit(transaction) catch Refusal.conflicts(findings) {
    return findings.losses.map(loss => Step.confirm(loss.overwrite))
  }

  []
}

test "an older store opens, and releases as it was scheduled" {
  var room = older_newsroom()
  for (clock, text) in [(9, "Three"), (10, "Over"), (19, "Over"), (20, "Two")] {
    expect room.read_at(clock, "storm") == text
  }
}

test "an older store's overwrite doesn't block a transaction that leaves it as it is" {
  var room = older_newsroom()
  room.commit(edits("sport", at_second(30), [write("sport", "Won")]))
  room.commit(rearrange("drop", [:cancel("sport")]))
  room.commit(rearrange("hurry", [:move("morning", :now)]))
  room.commit(edits("night", at_second(30), [write("storm", "Calm")]))
  room.commit(rearrange("delay", [:move("night", at_second(40))]))
  room.commit(rearrange("allow", [confirm("noon", "fix")]))
}

test "an older store's overwrite needs confirming once it's changed" {
  room = older_newsroom()
  noon = [confirm("noon", "fix")]
  expect room.asks(rearrange("x", [:cancel("morning")])) == noon
  expect room.asks(rearrange("x", [:move("morning", at_second(30))])).has(noon[0])
  expect room.asks(rearrange("x", [:move("noon", at_second(each(0, 15, 30)))])).has(noon[0])
  expect room.asks(edits("x", :now, [write("storm", "Four")]))
    == [confirm("morning", "x"), confirm("noon", "x")]
}

test "an older store's overwrite that has gone can't come back unconfirmed" {
  var engine = older_newsroom().open()
  _ = engine.commit(edits("shield", at_second(15), [write("storm", "Two")]))
  expect engine.commit(rearrange("x", [:cancel("shield")])) fails Refusal.conflicts(_)
}

test "a saved history that breaks a rule isn't opened" {
  for transaction in [
    fix([]),
    edits("x", :now, [link("storm", "next", "vote")]),
    rearrange("x", [:cancel("y")]),
    rearrange("x", [drop("morning", "sport")]),
    edits("morning", at_second(20), [write("sport", "Won")]),
  ] {
    events = newsroom().events + [:committed(Commit { made_at: second(1), transaction })]
    expect Engine.open(events, second(1)) fails InvalidHistory {}
  }
}

test "a name is committed once" {
  var engine = newsroom().open()
  expect engine.commit(edits("launch", :now, [write("storm", "Two")])) == :already_committed(1)
  expect engine.commit(edits("launch", :now, [write("other", "Two")])) fails :name_taken
  expect engine.unsaved.is_empty()
}

test "an edit of something that isn't there at its time is refused" {
  var room = newsroom()
  for stray in [withdraw("vote"), unlink("vote", "also"), link("vote", "top", "storm")] {
    expect room.commit(edits("x", at_second(9), [stray])) fails Refusal.missing(_)
  }

  room.commit(edits("x", at_second(10), [withdraw("vote"), unlink("vote", "also")]))
}

test "an amendment comes out with its bundle, and never after it" {
  var room = newsroom()
  room.commit(rearrange("x", [amend("morning", write("vote", "No")), drop("morning", "storm")]))
  expect room.read_at(9, "vote") is none
  expect room.read_at(10, "vote") == "No" and room.read_at(10, "storm") == "Two"
  room.clock = each(9, 10)
  late = rearrange("y", [amend("morning", write("vote", "Tied"))])
  expect room.commit(late) fails Refusal.not_waiting("morning")
}

test "amendments act in order with cancels and moves" {
  var room = newsroom()
  no = amend("morning", write("vote", "No"))
  expect room.commit(rearrange("x", [:cancel("morning"), no])) fails Refusal.not_waiting("morning")
  own = edits("x", at_second(5), [write("sport", "Won")], [amend("x", write("sport", "Lost"))])
  expect room.commit(own) fails Refusal.not_waiting("x")

  steps: List<Step> = [no, :move("morning", :now)]
  room.commit(rearrange("x", if each(true, false) { steps } else { steps.reversed() }))
  expect room.read_at(0, "vote") == "No"
}

test "amending a field carries a correction, and excuses no other field" {
  room = newsroom()
  expect room.asks(fix([amend("morning", write("storm", "Over, three"))])).is_empty()
  expect room.asks(fix([amend("morning", write("vote", "No"))])) == [confirm("morning", "fix")]
}

test "no confirmation over another write covers an amendment" {
  var room = newsroom()
  room.commit(edits("noon", at_second(20), [write("storm", "Calm")]))
  room.commit(fix([
    amend("morning", write("storm", "Over, three")),
    :move("noon", at_second(5)),
    confirm("noon", "fix"),
    confirm("morning", "noon"),
  ]))
  delay = Step.move("noon", at_second(20))
  expect room.asks(rearrange("x", [delay])) == [confirm("noon", "fix", "morning")]
  expect room.commit(rearrange("x", [
    delay,
    confirm("noon", each("fix", "morning")),
  ])) fails Refusal.nothing_to_confirm(_)
  room.commit(rearrange("x", [delay, confirm("noon", "fix", "morning")]))
  expect room.asks(rearrange("y", [amend("morning", write("storm", "Over, four"))]))
    == [confirm("noon", "y", "morning")]
}

test "an older store's overwrite doesn't block amending its bundle's other fields" {
  var room = older_newsroom()
  room.commit(rearrange("x", [amend("noon", write("sport", "Won"))]))
  for step in [Step.move("noon", at_second(30)), drop("morning", "storm")] {
    expect room.asks(rearrange("y", [step])) == [confirm("noon", "fix")]
  }
}

test "amendments that leave a field as they found it are refused, unless the bundle is canceled" {
  cases: List<List<Step>> = [
    [amend("morning", write("vote", "Yes"))],
    [reword("morning", "vote", "Yes", "No"), reword("morning", "vote", "No", "Yes")],
    [drop("morning", "vote"), amend("morning", write("vote", "Yes"))],
    [amend("morning", write("sport", "Won")), drop("morning", "sport")],
  ]

  for steps in cases {
    var room = newsroom()
    useful = amend("morning", write("storm", "Calm"))
    expect room.commit(rearrange("x", [useful] + steps)) fails Refusal.nothing_to_amend(
      "morning",
      _,
    )
    room.commit(rearrange("x", steps + [:cancel("morning")]))
  }
}

test "a bundle may be emptied on the way, but not left so" {
  var room = newsroom()
  steps: List<Step> = [
    drop("morning", "storm"),
    drop("morning", "vote"),
    drop("morning", "vote", "also"),
  ]
  expect room.commit(rearrange("x", steps)) fails Refusal.emptied("morning")
  room.commit(rearrange("x", steps + [amend("morning", write("sport", "Won"))]))
}

test "an amended edit needs its page or link, and one that has become pointless is let be" {
  var room = newsroom()
  for stray in [withdraw("vote"), unlink("vote", "also"), link("sport", "top", "storm")] {
    expect room.commit(rearrange("x", [amend("morning", stray)])) fails Refusal.missing(_)
  }

  room.commit(edits("match", :now, [write("sport", "Won")]))
  room.commit(rearrange("expire", [amend("morning", withdraw("sport"))]))
  room.commit(edits("pull", :now, [withdraw("sport")]))
  room.commit(rearrange("x", [amend("morning", write("vote", "No"))]))
}

test "a page that comes out together with an amended bundle can take a link, but not be withdrawn" {
  var room = newsroom()
  room.commit(edits("match", at_second(10), [write("sport", "Won")]))
  expect room.commit(rearrange("x", [amend("morning", withdraw("sport"))])) fails Refusal.missing(_)
  top = amend("morning", link("sport", "top", "storm"))
  expect room.commit(rearrange("x", [top, :move("morning", at_second(9))])) fails Refusal.missing(_)
  room.commit(rearrange("x", [top]))
}

fn replace_in_storm(at: Int, phrase: Str, take steps: List<Step> = []) -> Transaction {
  with_replace(edits("fix", at_second(at), [], steps), "storm", phrase, "X")
}

test "a replace is made on the text at its time, after its transaction's steps" {
  cases: List<(Int, List<Step>, Text, Text)> = [
    (0, [confirm("morning", "fix")], "w", "TXo"),
    (9, [confirm("morning", "fix")], "w", "TXo"),
    (10, [], "v", "OXer"),
    (20, [], "v", "OXer"),
    (20, [:cancel("morning")], "w", "TXo"),
    (20, [drop("morning", "storm")], "w", "TXo"),
    (20, [amend("morning", write("storm", "Calm"))], "a", "CXlm"),
    (0, [:move("morning", :now)], "v", "OXer"),
    (20, [:move("morning", at_second(21)), confirm("morning", "fix")], "w", "TXo"),
  ]

  for (at, steps, phrase, text) in cases {
    var room = newsroom()
    room.commit(replace_in_storm(at, phrase, steps))
    if at > 0 { expect room.read_at(at - 1, "storm") != text }
    expect room.read_at(at, "storm") == text
  }
}

test "a replace needs its page and one occurrence at its time, and a refusal changes nothing" {
  var engine = newsroom().open()
  expect engine.commit(replace_in_storm(10, "Two")) fails Refusal.not_once_in_page(_, "Two", 0)
  early = with_replace(edits("x", at_second(9), []), "vote", "Yes", "No")
  expect engine.commit(early) fails Refusal.missing(Field { page: "vote", .. })
  pulled = replace_in_storm(10, "Two", [amend("morning", withdraw("storm"))])
  expect engine.commit(pulled) fails Refusal.missing(Field { page: "storm", .. })
  banana = with_replace(replace_in_storm(10, "v"), "storm", "X", "banana")
  twice = with_replace(banana, "storm", "ana", "Y")
  expect engine.commit(twice) fails Refusal.not_once_in_page(_, "ana", 2)
  expect engine.unsaved.is_empty()
  samples.expect_same(engine.timeline, newsroom().open().timeline)
}

test "once it's committed, a replace is a write of the resulting text" {
  var room = newsroom()
  expect room.asks(replace_in_storm(0, "w")) == [confirm("morning", "fix")]
  room.commit(replace_in_storm(20, "v"))
  expect room.asks(rearrange("x", [reword("morning", "storm", "er", "al")]))
    == [confirm("fix", "x", "morning")]
  same = rearrange("x", [amend("fix", write("storm", "OXer"))])
  expect room.commit(same) fails Refusal.nothing_to_amend("fix", _)
  room.commit(rearrange("x", [reword("fix", "storm", "er", "en")]))
  expect room.commit(rearrange("y", [:cancel("morning")])) fails Refusal.tied(_)
  expect room.read_at(19, "storm") == "Over" and room.read_at(20, "storm") == "OXen"
}

test "a replace that's sent again is known by its lines, and not by its result" {
  var room = newsroom()
  room.commit(replace_in_storm(20, "v"))
  room.clock = each(0, 30)
  var engine = room.open()
  expect engine.commit(replace_in_storm(20, "v")) == :already_committed(3)
  for other in [
    replace_in_storm(20, "e"),
    edits("fix", at_second(20), [write("storm", "OXer")]),
    edits("fix", at_second(20), [withdraw("storm")]),
    with_replace(edits("fix", at_second(20), [write("sport", "Won")]), "storm", "v", "X"),
  ] {
    expect engine.commit(other) fails :name_taken
  }
}

test "a replace that fails neither withdraws its page nor publishes it" {
  var room = newsroom()
  links = edits("x", at_second(10), [link("storm", "a", "vote"), link("vote", "b", "storm")])
  both = with_replace(with_replace(links, "storm", "Two", "X"), "vote", each("Yes", "No"), "X")
  expect room.commit(both) fails Refusal.not_once_in_page(_, "Two", 0)

  stray = with_replace(edits("x", :now, [link("sport", "a", "storm")]), "storm", "Over", "X")
  expect room.commit(with_replace(stray, "sport", "Won", "X")) fails Refusal.missing(_)

  steps: List<Step> = [drop("morning", "storm"), amend("morning", link("storm", "a", "vote"))]
  expect room.commit(replace_in_storm(0, "Over", steps)) fails Refusal.not_once_in_page(_, _, 0)
}

// At 20, "fix" carries morning's storm.
fn tied_newsroom() -> Newsroom {
  var room = newsroom()
  room.commit(replace_in_storm(20, "v"))
  room
}

fn tie_breakers() -> List<Step> {
  [
    :cancel("morning"),
    amend("morning", write("storm", "Calm")),
    amend("morning", withdraw("storm")),
    drop("morning", "storm"),
    :move("morning", at_second(21)),
    :move("fix", at_second(9)),
  ]
}

test "a tie is checked after a transaction's own edits, and before needless confirmations" {
  var room = tied_newsroom()
  steps: List<Step> = [each(tie_breakers()), confirm("a", "b")]
  expect room.commit(edits("x", :now, [withdraw("sport")], steps)) fails Refusal.missing(_)
  expect room.commit(rearrange("x", steps)) fails Refusal.tied(_)
}

test "a tie allows equal times, and ends once its source is out" {
  var room = tied_newsroom()
  room.commit(rearrange("x", [:move("morning", at_second(20)), confirm("morning", "fix")]))
  expect room.commit(rearrange("y", [:cancel("morning")])) fails Refusal.tied(_)

  room = tied_newsroom()
  expect room.read_at(10, "storm") == "Over"
  room.clock = 5
  room.commit(rearrange("x", [:move("fix", :now)]))
}

// Saves the transaction as an earlier version would have, whatever today's rules say.
fn Newsroom.save_unchecked(edit self, take transaction: Transaction) {
  @events.push(:committed(Commit { made_at: second(@clock), transaction }))
}

test "a tie that an older store left broken blocks nothing" {
  cases: List<List<Step>> = [
    [drop("morning", "storm")],
    [amend("morning", write("storm", "Calm")), confirm("fix", "old", "morning")],
    [:move("morning", at_second(21)), confirm("morning", "fix")],
  ]

  var room = tied_newsroom()
  room.save_unchecked(rearrange("old", each(cases)))
  room.commit(rearrange("x", [:move("fix", at_second(15))]))
  room.commit(rearrange("y", [:cancel("morning")]))
  room.commit(rearrange("z", [:move("fix", :now)]))
  expect room.read_at(0, "storm") == "OXer"
}

test "a tie that an older store left out of order holds again once it's back in order" {
  var room = tied_newsroom()
  room.save_unchecked(rearrange("old", [
    :move("morning", at_second(21)),
    confirm("morning", "fix"),
  ]))
  room.save_unchecked(rearrange("back", [:move("morning", at_second(10))]))
  expect room.commit(rearrange("x", [each(tie_breakers())])) fails Refusal.tied(_)
}

test "no move changes which of two bundles has the last word, unless that's confirmed" {
  (early, late) = each(("a", "b"), ("b", "a"))
  var room = Newsroom {}
  room.commit(edits("launch", :now, [write("storm", "Two")]))

  // Either may be the older one, be amended, or withdraw the page.
  var made = ["a", "b"].map(name => {
    edits(name, at_second(if name == early { 10 } else { 20 }), [write("storm", name)])
  })

  if each(false, true) { made[1].steps.push(amend("a", write("storm", "By b"))) }
  if each(false, true) {
    made.push(rearrange("c", [
      amend(each("a", "b"), each(write("storm", "By c"), withdraw("storm"))),
    ]))
  }

  for asked in made {
    room.commit(Transaction { ..asked, steps: asked.steps + room.asks(asked) })
  }

  move =
    each(Step.move(early, at_second(20)), Step.move(early, at_second(30)), Step.move(late, :now))
  expect room.commit(rearrange("x", [move])) fails Refusal.conflicts(_)
  room.commit(rearrange("x", [move] + room.asks(rearrange("x", [move]))))
}

// At 5, "flash" has a newer storm than morning, which is confirmed over it.
fn flash_newsroom() -> Newsroom {
  var room = newsroom()
  room.commit(
    edits("flash", at_second(5), [write("storm", "Worse")], [confirm("morning", "flash")])
  )
  room
}

test "a swap can be confirmed only as it's made, and that still counts the next time" {
  var room = flash_newsroom()
  (delay, allow) = (Step.move("flash", at_second(15)), confirm("flash", "morning"))
  expect room.commit(rearrange("x", [allow])) fails Refusal.nothing_to_confirm(_)
  expect room.asks(rearrange("x", [delay])) == [allow]
  room.commit(rearrange("there-and-back", [delay, :move("flash", at_second(6))]))
  room.commit(rearrange("x", [delay, allow]))
  room.commit(rearrange("y", [:move("flash", at_second(5))]))
  room.commit(rearrange("z", [delay]))
}

test "a swap in an older store stands" {
  var room = flash_newsroom()
  room.save_unchecked(rearrange("old", [:move("flash", at_second(15))]))
  room.commit(rearrange("x", [:move("flash", at_second(20)), :move("morning", at_second(11))]))
  expect room.commit(rearrange("y", [
    confirm("flash", "morning"),
  ])) fails Refusal.nothing_to_confirm(_)
  expect room.read_at(20, "storm") == "Worse"
}
