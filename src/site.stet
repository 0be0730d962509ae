// The pages at one moment, and the bundles that change them.
import bytes { Bytes }

// The smallest thing that can be written: a page's text, or the link in one of its named slots.
pub data Field { page: Text, slot: Text? = none }
pub Field is Bytes

pub Field is Shown {
  fn text(self) -> Text {
    if @slot is some(slot) { "{@page}:{slot}" } else { @page }
  }
}

// The new value of each field: a page's text, or the name of the page that a link leads to. A value
// of none withdraws the page, or removes the link.
pub type Writes = Map<Field, Text?>

// Writes that take effect together. `version` says when they were made, and `at` when they take
// effect. Moving a bundle changes only `at`, so it can't make old words pass for new ones.
pub data Bundle { name: Text, version: Int, at: Moment, writes: Frozen<Writes> }

// What a bundle wrote to a field.
pub data Correction { wrote: Text?, bundle: Text, version: Int }

// A field's value, with the name and the version of the bundle that it came from. If an older
// bundle has replaced the field's newest correction, `displaced` keeps that correction.
pub data Cell { value: Text?, bundle: Text, version: Int, displaced: Frozen<Correction>? = none }

// Of all the writes that the field has had, the one with the highest version.
pub fn Cell.newest(self) -> Frozen<Correction> {
  @displaced else Frozen.of(Correction { wrote: @value, bundle: @bundle, version: @version })
}

// Returns what a field holds once this bundle has written `value` over `before`. A bundle that only
// repeats a later-made correction leaves it in place, so that it's still protected from the next.
pub fn Bundle.write_over(self, before: read Cell?, value: Text?) -> Cell {
  claim result == written(self, before, value)

  var after = Cell { value, bundle: @name, version: @version }
  cell = before else return after
  if cell.version > @version and cell.value == value { return cell }
  newest_version = cell.displaced?.version else cell.version
  if newest_version > @version { after.displaced = cell.newest() }
  after
}

pub spec fn written(bundle: Bundle, before: Cell?, value: Text?) -> Cell {
  own = Cell { value, bundle: bundle.name, version: bundle.version }
  match before {
    some(cell) if cell.value == value and cell.version > bundle.version => cell
    some(cell) if cell.newest().version > bundle.version => Cell { ..own, displaced: cell.newest() }
    else => own
  }
}

// What a field that held `start` holds after the first `count` bundles.
pub spec fn cell_after(start: Cell?, field: Field, bundles: [Bundle], count: Int) -> Cell? {
  if count <= 0 or count > bundles.size { return start }
  before = cell_after(start, field, bundles, count - 1)
  value = bundles[count - 1].writes.get(field) else return before
  written(bundles[count - 1], before, value)
}

// A cell is never newer than all of the bundles that were applied to it.
pub proof fn no_newer_than(
  version: Int,
  start: Cell?,
  field: Field,
  bundles: [Bundle],
  count: Int,
) {
  require if start is some(cell) { cell.version <= version and cell.newest().version <= version }
  require every bundle in bundles { bundle.version <= version }

  claim if cell_after(start, field, bundles, count) is some(cell) {
    cell.version <= version and cell.newest().version <= version
  }

  if count > 0 { no_newer_than(version, start, field, bundles, count - 1) }
}

// Bundles can be applied in two goes, with the same outcome.
pub proof fn resume(
  start: Cell?,
  field: Field,
  all: [Bundle],
  done: Int,
  rest: [Bundle],
  count: Int,
) {
  require 0 <= done, 0 <= count <= rest.size, done + count <= all.size
  require every index in 0..count { identical(rest[index], all[done + index]) }

  claim cell_after(cell_after(start, field, all, done), field, rest, count)
    == cell_after(start, field, all, done + count)

  if count > 0 { resume(start, field, all, done, rest, count - 1) }
}

pub data Link { slot: Text, target: Text }
pub data Page { name: Text, text: Text, links: List<Link> }

pub type Site {
  pub readonly cells: Map<Field, Cell>,
  // For each page, the links that have ever been on it or led to it.
  pub readonly mentions: Map<Text, Set<Field>>,
}
  claim every link, cell in @cells {
    if link.slot is not none and cell.value is some(target) {
      is_listed(@mentions, link.page, link) and is_listed(@mentions, target, link)
    }
  }

pub spec fn is_listed(mentions: Map<Text, Set<Field>>, page: Text, link: Field) -> Bool {
  mentions.get(page) is some(links) and links.has(link)
}

pub fn Site.new() -> Site { Site { cells: Map(), mentions: Map() } }

pub fn Site.put(edit self, field: Field, take cell: Cell) {
  claim @cells.get(field) == old cell
  claim every other: Field {
    other == field or @cells.get(other) == (old @cells).get(other)
  }

  if field.slot is not none and cell.value is some(target) {
    @mentions.get_or_insert(field.page, Set()).add(field)
    @mentions.get_or_insert(target, Set()).add(field)
  }

  @cells[field] = cell
}

pub fn Site.apply(edit self, bundle: Bundle) {
  claim every field: Field {
    @cells.get(field) == match bundle.writes.get(field) {
      some(value) => some(written(bundle, (old @cells).get(field), value))
      none => (old @cells).get(field)
    }
  }

  for field, value in bundle.writes { @put(field, bundle.write_over(@cells.get(field), value)) }
}

pub fn Site.apply_all(edit self, bundles: [Bundle]) {
  claim every field: Field {
    @cells.get(field) == cell_after((old @cells).get(field), field, bundles, bundles.size)
  }

  for bundle in bundles { @apply(bundle) }
}

spec fn Site.value(self, field: Field) -> Text? { (try @cells.get(field)).value }

// The page has its stored text and all of its stored links, and nothing else.
spec fn Site.is_whole(self, page: Page) -> Bool {
  @value(Field { page: page.name }) == page.text and every link: Link {
    page.links.has(link) == (@value(Field { page: page.name, slot: link.slot }) == link.target)
  }
}

// Returns the page with its links in order of slot, or none if it isn't published.
pub fn Site.page(self, name: Str) -> Page? {
  claim result?.text == @value(Field { page: name })
  claim if result is some(page) { page.name == name and @is_whole(page) }
  claim if result is some(page) {
    every index in 1..page.links.size { page.links[index - 1].slot < page.links[index].slot }
  }

  text = try (try @cells.get(Field { page: name })).value
  var links = List<Link>()
  if @mentions.get(name) is some(fields) {
    for field in fields {
      invariant every link: Link {
        stored = Field { page: name, slot: link.slot }
        links.has(link) == (@value(stored) == link.target and not _rest.has(stored))
      }

      invariant every later in 0..links.size {
        every earlier in 0..later { links[earlier].slot != links[later].slot }
      }

      invariant every link in links { not _rest.has(Field { page: name, slot: link.slot }) }

      if field.page == name and field.slot is some(slot) and @cells[field].value is some(target) {
        links.push(Link { slot, target })
      }
    }
  }

  links.sort_by(link => link.slot[..])
  prove every later in 0..links.size {
    every earlier in 0..later { links[earlier].slot != links[later].slot }
  }

  Page { name, text, links }
}

// Returns the published pages in order of name.
pub fn Site.pages(self) -> List<Page> {
  claim every page in result { @is_whole(page) }
  claim every name: Text {
    if @value(Field { page: name }) is not none {
      any page in result { page.name == name }
    }
  }

  claim every index in 1..result.size { result[index - 1].name < result[index].name }

  var pages =
    @cells.filter_map((field, _) => if field.slot is none { @page(field.page) } else { none })
  pages.sort_by(page => page.name[..])
  pages
}
