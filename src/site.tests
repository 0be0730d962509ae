import ./samples { bundle, link, site_of, unlink, withdraw, write }

fn launch() -> Bundle {
  bundle(1, 0, [
    write("storm", "Two hurt"),
    write("front", "Today"),
    link("front", "top", "storm"),
    link("front", "lead", "storm"),
  ])
}

test "pages and their links come in order of name" {
  links: List<Link> = [
    Link { slot: "lead", target: "storm" },
    Link { slot: "top", target: "storm" },
  ]
  expect site_of([launch()]).pages() == [
    Page { name: "front", text: "Today", links },
    Page { name: "storm", text: "Two hurt", links: [] },
  ]
}

test "a withdrawn page is hidden, and comes back with the links that it still has" {
  var site = site_of([launch(), bundle(2, 0, [withdraw("front"), unlink("front", "top")])])
  expect site.page("front") is none
  site.apply(bundle(3, 0, [write("front", "Back")]))
  expect site.page("front")
    == Page { name: "front", text: "Back", links: [Link { slot: "lead", target: "storm" }] }
}

test "repeating a correction leaves it as the field's source" {
  site = site_of([bundle(2, 0, [write("storm", "Two hurt")]), launch()])
  expect site.cells[Field { page: "storm" }].origin.transaction == "v2"
}
