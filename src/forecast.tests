import ./samples { bundle, link, second, site_of, unlink, withdraw, write }

fn today() -> Site {
  site_of([
    bundle(1, 0, [write("front", "Today"), write("storm", "Two"), link("front", "lead", "storm")]),
    bundle(5, 0, [write("storm", "Three")]),
  ])
}

fn broken_lead(at: Int, target: Str) -> Findings {
  lead = Field { page: "front", slot: "lead" }
  Findings { broken_links: [BrokenLink { at: second(at), link: lead, target }] }
}

fn storm_overwritten(bundle_name: Str, correction: Str) -> Findings {
  field = Field { page: "storm" }
  overwrite = Overwrite { bundle: bundle_name, correction, field }
  Findings { losses: [Loss { overwrite, is_direct: true }] }
}

test "a link is broken even if its story follows a second later" {
  plan = [bundle(6, 10, [link("front", "lead", "vote")]), bundle(7, 11, [write("vote", "Yes")])]
  expect review(today(), plan) == broken_lead(10, "vote")
}

test "bundles with the same time are judged together" {
  plan = [bundle(6, 10, [link("front", "lead", "vote")]), bundle(7, 10, [write("vote", "Yes")])]
  expect review(today(), plan) == Findings {}
}

test "a withdrawal breaks a link that's there today, unless it removes that too" {
  expect review(today(), [bundle(6, 10, [withdraw("storm")])]) == broken_lead(10, "storm")
  expect review(today(), [bundle(6, 10, [withdraw("storm"), unlink("front", "lead")])])
    == Findings {}
}

test "a withdrawal breaks a link that's only scheduled" {
  plan = [
    bundle(6, 10, [write("vote", "Yes"), link("front", "lead", "vote")]),
    bundle(7, 20, [withdraw("vote")]),
  ]
  expect review(today(), plan) == broken_lead(20, "vote")
}

test "a withdrawn page's links are checked again when it comes back" {
  plan = [
    bundle(6, 10, [withdraw("front"), withdraw("storm")]),
    bundle(7, 20, [write("front", "Back")]),
  ]
  expect review(today(), plan) == broken_lead(20, "storm")
}

test "only a bundle that was made before a correction overwrites it" {
  expect review(today(), [bundle(2, 10, [write("storm", "Over")])]) == storm_overwritten("v2", "v5")
  expect review(today(), [bundle(2, 10, [write("front", "Tomorrow")])]) == Findings {}
  expect review(today(), [bundle(6, 10, [write("storm", "Over")])]) == Findings {}
}

test "a correction that's itself scheduled is protected" {
  plan = [bundle(7, 10, [write("storm", "Four")]), bundle(6, 20, [write("storm", "Over")])]
  expect review(today(), plan) == storm_overwritten("v6", "v7")
}

test "a bundle that repeats a correction doesn't hide it from the next" {
  plan = [bundle(2, 10, [write("storm", "Three")]), bundle(3, 20, [write("storm", "Over")])]
  expect review(today(), plan) == storm_overwritten("v3", "v5")
}
