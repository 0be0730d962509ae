import ./samples { amend, at_second, drop, edits, rearrange, second, write }

fn Schedule.apply_at_5(edit self, take transaction: Transaction, version: Int = 9) {
  @apply(Commit { made_at: second(5), transaction }, version)
}

fn three_waiting() -> Schedule {
  var waiting = Schedule.new()
  for index, (name, at) in [("a", 20), ("b", 10), ("c", 20)] {
    waiting.apply_at_5(edits(name, at_second(at), [write(name, "text")]), index + 1)
  }

  waiting
}

fn summary(bundles: [Bundle]) -> Text {
  bundles.map(bundle => "{bundle.name}{bundle.version}@{bundle.at.seconds()}").join(" ")
}

expect summary(three_waiting().list()) == "b2@10 a1@20 c3@20"

test "a bundle is due at its time, and not a microsecond before" {
  var waiting = three_waiting()
  expect summary(waiting.take_due(second(20) - 1us)) == "b2@10"
  expect summary(waiting.take_due(second(20))) == "a1@20 c3@20"
  expect waiting.list().is_empty()
}

test "a moved bundle keeps its version, and goes last among those with its time" {
  var waiting = three_waiting()
  waiting.apply_at_5(rearrange("x", [:move("a", :after(5s)), :cancel("c")]))
  expect summary(waiting.list()) == "b2@10 a1@10"
}

test "a bundle ends up where its last step puts it" {
  var waiting = three_waiting()
  waiting.apply_at_5(rearrange("x", [
    :move("b", at_second(6)),
    :move("a", at_second(40)),
    :move("b", at_second(30)),
    :cancel("a"),
  ]))
  expect summary(waiting.list()) == "c3@20 b2@30"
  expect waiting.apply_at_5(rearrange("y", [:cancel("b"), :move("b", :now)])) fails :not_waiting(
    "b"
  )
}

test "the past and unknown bundles are refused" {
  var waiting = three_waiting()
  expect waiting.apply_at_5(edits("x", at_second(4), [write("x", "")])) fails :time_has_passed(_)
  expect waiting.apply_at_5(rearrange("x", [:move("a", at_second(4))])) fails :time_has_passed(_)
  expect waiting.apply_at_5(rearrange("x", [:cancel("d")])) fails :not_waiting("d")
}

test "an amended bundle and its changed edits keep their places, and added edits go last" {
  var waiting = three_waiting()
  waiting.apply_at_5(rearrange("x", ["p", "q", "r", "s"].map(page => amend("a", write(page, "1")))))
  waiting.apply_at_5(
    rearrange("y", [
      drop("a", "p"),
      amend("a", write("q", "2")),
      drop("a", "a"),
      amend("a", write("a", "2")),
    ]),
    10,
  )
  expect summary(waiting.list()) == "b2@10 a1@20 c3@20"
  expect waiting.list()[1].writes.map((field, text) => "{field}{text else ""}")
    == ["q2", "r1", "s1", "a2"]
}
