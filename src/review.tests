import ./broken_links { BrokenLink }
import ./overwrites { Overwrite }
import ./samples { bundle, link, second, site_of, unlink, withdraw, write }
import ./site { Host, Origin }
import ./transaction { Conflicts }

fn released() -> List<Bundle> {
  [
    bundle(1, 0, [write("front", "Today"), write("storm", "Two"), link("front", "lead", "storm")]),
    bundle(5, 0, [write("storm", "Three")]),
  ]
}

fn conflicts_in(plan: [Bundle]) -> Conflicts {
  present = site_of(released())
  Review { breaks_link, losses } = Review.of(present, plan)
  listed = broken_links.list(released(), present, plan)
  expect breaks_link == not listed.is_empty()
  Conflicts { broken_links: listed, losses }
}

fn broken_lead(at: Int, target: Str) -> Conflicts {
  lead = Field { page: "front", slot: "lead" }
  Conflicts { broken_links: [BrokenLink { at: second(at), link: lead, target }] }
}

fn storm_overwritten(bundle_name: Str, correction: Str) -> Conflicts {
  field = Field { page: "storm" }
  overwrite = Overwrite { bundle: bundle_name, correction, field }
  Conflicts { losses: [Loss { overwrite, kind: :direct }] }
}

test "a link is broken even if its story follows a second later" {
  plan = [bundle(6, 10, [link("front", "lead", "vote")]), bundle(7, 11, [write("vote", "Yes")])]
  expect conflicts_in(plan) == broken_lead(10, "vote")
}

test "bundles with the same time are judged together" {
  plan = [bundle(6, 10, [link("front", "lead", "vote")]), bundle(7, 10, [write("vote", "Yes")])]
  expect conflicts_in(plan) == Conflicts {}
}

test "a withdrawal breaks a link that's there today, unless it removes that too" {
  expect conflicts_in([bundle(6, 10, [withdraw("storm")])]) == broken_lead(10, "storm")
  expect conflicts_in([bundle(6, 10, [withdraw("storm"), unlink("front", "lead")])]) == Conflicts {}
}

test "a withdrawal breaks a link that's only scheduled" {
  plan = [
    bundle(6, 10, [write("vote", "Yes"), link("front", "lead", "vote")]),
    bundle(7, 20, [withdraw("vote")]),
  ]
  expect conflicts_in(plan) == broken_lead(20, "vote")
}

test "a withdrawn page's links are checked again when it comes back" {
  plan = [
    bundle(6, 10, [withdraw("front"), withdraw("storm")]),
    bundle(7, 20, [write("front", "Back")]),
  ]
  expect conflicts_in(plan) == broken_lead(20, "storm")
}

test "a link is still watched after both of its ends have come and gone" {
  plan = [
    bundle(6, 10, [withdraw("front")]),
    bundle(7, 20, [withdraw("storm")]),
    bundle(8, 30, [write("storm", "Back")]),
    bundle(9, 40, [write("front", "Back")]),
    bundle(10, 50, [withdraw("storm")]),
  ]
  expect conflicts_in(plan) == broken_lead(50, "storm")
}

test "only a bundle that was made before a correction overwrites it" {
  expect conflicts_in([bundle(2, 10, [write("storm", "Over")])]) == storm_overwritten("v2", "v5")
  expect conflicts_in([bundle(2, 10, [write("front", "Tomorrow")])]) == Conflicts {}
  expect conflicts_in([bundle(6, 10, [write("storm", "Over")])]) == Conflicts {}
}

test "a correction that's itself scheduled is protected" {
  plan = [bundle(7, 10, [write("storm", "Four")]), bundle(6, 20, [write("storm", "Over")])]
  expect conflicts_in(plan) == storm_overwritten("v6", "v7")
}

test "a bundle that repeats a correction doesn't hide it from the next" {
  plan = [bundle(2, 10, [write("storm", "Three")]), bundle(3, 20, [write("storm", "Over")])]
  expect conflicts_in(plan) == storm_overwritten("v3", "v5")
}

// The bundle's text for the storm is an amendment, which version 9 made.
fn amended_by_v9(version: Int, at: Int, take others: List<samples.Write> = []) -> Bundle {
  made = bundle(version, at, [write("storm", "Amended in v{version}")] + others)
  origin = Origin {
    transaction: "v9",
    version: 9,
    host: Frozen.of(Host { name: made.name, version }),
  }

  Bundle { ..made, amended: Frozen.of(Map.of_pairs([(Field { page: "storm" }, origin)])) }
}

fn overwrites_in(plan: [Bundle]) -> List<Text> {
  conflicts_in(plan).losses.map(loss => {
    Overwrite { bundle: name, correction, host, .. } = loss.overwrite
    "{name} over {correction} in {host else "itself"}"
  })
}

test "an amended field is as new as its amendment, and the others stay old" {
  expect overwrites_in([amended_by_v9(2, 20)]).is_empty()
  plan = [bundle(6, 10, [write("front", "Fixed")]), amended_by_v9(2, 20, [write("front", "Old")])]
  expect overwrites_in(plan) == ["v2 over v6 in itself"]
}

test "an amendment is a correction to each older write that follows it" {
  rest = [bundle(6, 20, [write("storm", "Over")]), bundle(7, 30, [write("storm", "Calm")])]
  expect overwrites_in([amended_by_v9(2, 10)] + rest) == ["v6 over v9 in v2", "v7 over v9 in v2"]
}

test "one transaction's amendments rank by their bundles' versions" {
  expect overwrites_in([amended_by_v9(2, 10), amended_by_v9(3, 20)]).is_empty()
  expect overwrites_in([amended_by_v9(3, 10), amended_by_v9(2, 20)]) == ["v2 over v9 in v3"]
}

test "a transaction's own edit may follow its amendment, which is still the newest correction" {
  plan = [amended_by_v9(2, 10), bundle(9, 20, [write("storm", "Over")])]
  expect overwrites_in(plan).is_empty()
  expect overwrites_in(plan + [bundle(6, 30, [write("storm", "Calm")])])
    == ["v6 over v9 in itself", "v6 over v9 in v2"]
}
