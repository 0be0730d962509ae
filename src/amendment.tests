import ./samples { bundle, withdraw, write }

fn replace_in(edit_of_storm: samples.Write, phrase: Str, replacement: Str = "X") -> Text? {
  field = Field { page: "storm" }
  var morning = bundle(2, 10, [edit_of_storm])
  Amendment { bundle: "v2", field, change: :replace(phrase, replacement) }.apply(
    edit morning,
    "fix",
    3,
  )
  morning.writes[field]
}

expect replace_in(write("storm", "Two\nhurt, two"), "two") == "Two\nhurt, X"
expect replace_in(write("storm", "café"), "café", "café café") == "café café"

test "a replace is refused unless its text occurs once, counting overlaps" {
  for (found, phrase, count) in [
    (write("storm", "Two hurt"), "two", 0),
    (write("storm", "Two\nhurt"), "Two hurt", 0),
    (write("storm", "hurt\nunhurt"), "hurt", 2),
    (write("storm", "banana"), "ana", 2),
    (write("storm", "éééé"), "éé", 3),
    (write("vote", "Two"), "Two", 0),
    (withdraw("storm"), "Two", 0),
  ] {
    expect replace_in(found, phrase) fails Refusal.not_once("v2", _, _, reported)
      and reported == count
  }
}
