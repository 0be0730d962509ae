// The pages at one moment, and the bundles that change them.
import bytes { Bytes }

// The smallest thing that can be written: a page's text, or the link in one of its named slots.
pub data Field { page: Text, slot: Text? = none }
pub Field is Bytes

pub Field is Shown {
  fn text(self) -> Text {
    if @slot is some(slot) { "{@page}:{slot}" } else { @page }
  }
}

// The new value of each field: a page's text, or the name of the page that a link leads to. A value
// of none withdraws the page, or removes the link.
pub type Writes = Map<Field, Text?>

// The bundle that an amendment was made in.
pub data Host { name: Text, version: Int }

// The transaction that made a write. Only an amendment has a host.
pub data Origin { transaction: Text, version: Int, host: Frozen<Host>? = none }

// Among one transaction's writes to a field, its own edit is the oldest, and its amendments follow
// in the order of their bundles' versions.
pub spec fn is_newer(first: Origin, second: Origin) -> Bool {
  if first.version != second.version { return first.version > second.version }
  match (first.host, second.host) {
    (none, _) => false
    (some(_), none) => true
    (some(one), some(other)) => one.version > other.version
  }
}

// `write` needs confirming to replace `correction`. A transaction's own edit never does over that
// transaction's amendments.
pub spec fn is_protected(correction: Origin, write: Origin) -> Bool {
  is_newer(correction, write) and not (write.host is none and write.version == correction.version)
}

fn Origin.is_newer_than(self, other: Origin) -> Bool {
  claim result == is_newer(self, other)

  if @version != other.version { return @version > other.version }
  host = @host else return false
  other_host = other.host else return true
  host.version > other_host.version
}

pub fn Origin.is_protected_from(self, write: Origin) -> Bool {
  claim result == is_protected(self, write)

  if write.host is none { @version > write.version } else { @is_newer_than(write) }
}

// Writes that take effect together. `version` says when they were made, and `at` when they take
// effect. Moving a bundle changes only `at`, so it can't make old words pass for new ones.
pub data Bundle {
  name: Text,
  version: Int,
  at: Moment,
  writes: Frozen<Writes>,
  amended: Frozen<Map<Field, Origin>>? = none,  // This has each field's last amendment.
}

pub fn Bundle.origin(self, field: Field) -> Origin {
  if @amended is some(origins) and origins.get(field) is some(origin) { return origin }
  Origin { transaction: @name, version: @version }
}

// What was written to a field.
pub data Correction { wrote: Text?, origin: Origin }

// A field's value, and where it came from. If an older write has replaced the field's newest
// correction, `displaced` keeps that correction.
pub data Cell { value: Text?, origin: Origin, displaced: Frozen<Correction>? = none }

// The newest of all the writes that the field has had.
pub fn Cell.newest(self) -> Frozen<Correction> {
  @displaced else Frozen.of(Correction { wrote: @value, origin: @origin })
}

// Returns what a field holds once this bundle has written `value` over `before`. A bundle that only
// repeats a later-made correction leaves it in place, so that it's still protected from the next.
pub fn Bundle.write_over(self, field: Field, before: read Cell?, value: Text?) -> Cell {
  claim result == written(@origin(field), before, value)

  var after = Cell { value, origin: @origin(field) }
  cell = before else return after
  if cell.origin.is_newer_than(after.origin) and cell.value == value { return cell }
  newest = cell.displaced?.origin else cell.origin
  if newest.is_newer_than(after.origin) { after.displaced = cell.newest() }
  after
}

pub spec fn written(origin: Origin, before: Cell?, value: Text?) -> Cell {
  own = Cell { value, origin }
  match before {
    some(cell) if cell.value == value and is_newer(cell.origin, origin) => cell
    some(cell) if is_newer(cell.newest().origin, origin) => Cell { ..own, displaced: cell.newest() }
    else => own
  }
}

// What a field that held `start` holds after the first `count` bundles.
pub spec fn cell_after(start: Cell?, field: Field, bundles: [Bundle], count: Int) -> Cell? {
  if count <= 0 or count > bundles.size { return start }
  before = cell_after(start, field, bundles, count - 1)
  value = bundles[count - 1].writes.get(field) else return before
  written(bundles[count - 1].origin(field), before, value)
}

// A cell is never newer than all of the bundles that were applied to it.
pub proof fn no_newer_than(
  version: Int,
  start: Cell?,
  field: Field,
  bundles: [Bundle],
  count: Int,
) {
  require if start is some(cell) {
    cell.origin.version <= version and cell.newest().origin.version <= version
  }

  require every bundle in bundles { bundle.origin(field).version <= version }

  claim if cell_after(start, field, bundles, count) is some(cell) {
    cell.origin.version <= version and cell.newest().origin.version <= version
  }

  if count > 0 { no_newer_than(version, start, field, bundles, count - 1) }
}

// Bundles can be applied in two goes, with the same outcome.
pub proof fn resume(
  start: Cell?,
  field: Field,
  all: [Bundle],
  done: Int,
  rest: [Bundle],
  count: Int,
) {
  require 0 <= done, 0 <= count <= rest.size, done + count <= all.size
  require every index in 0..count { identical(rest[index], all[done + index]) }

  claim cell_after(cell_after(start, field, all, done), field, rest, count)
    == cell_after(start, field, all, done + count)

  if count > 0 { resume(start, field, all, done, rest, count - 1) }
}

pub data Link { slot: Text, target: Text }
pub data Page { name: Text, text: Text, links: List<Link> }

pub type Site {
  pub readonly cells: Map<Field, Cell>,
  // For each page, the links that are on it or lead to it.
  pub readonly mentions: Map<Text, Set<Field>>,
}
  claim every link, cell in @cells {
    if link.slot is not none and cell.value is some(target) {
      is_listed(@mentions, link.page, link) and is_listed(@mentions, target, link)
    }
  }
  // A link that has gone makes no more work.
  claim every page: Text {
    every link: Field {
      if is_listed(@mentions, page, link) {
        link.slot is not none
          and @cells.get(link) is some(cell)
          and cell.value is some(target)
          and (page == link.page or page == target)
      }
    }
  }

pub spec fn is_listed(mentions: Map<Text, Set<Field>>, page: Text, link: Field) -> Bool {
  mentions.get(page) is some(links) and links.has(link)
}

fn unlist(edit mentions: Map<Text, Set<Field>>, page: Text, link: Field) {
  claim every name: Text {
    every other: Field {
      is_listed(mentions, name, other)
        == (is_listed(old mentions, name, other) and not (name == page and other == link))
    }
  }

  edit links = mentions.get(page) else return
  links.swap_remove(link)
  if links.is_empty() { mentions.swap_remove(page) }
}

pub fn Site.new() -> Site { Site { cells: Map(), mentions: Map() } }

pub fn Site.put(edit self, field: Field, take cell: Cell) {
  claim @cells.get(field) == old cell
  claim every other: Field {
    other == field or @cells.get(other) == (old @cells).get(other)
  }

  if field.slot is not none and @cells.get(field) is some(before) and before.value is some(target) {
    unlist(edit @mentions, field.page, field)
    unlist(edit @mentions, target, field)
  }

  if field.slot is not none and cell.value is some(target) {
    @mentions.get_or_insert(field.page, Set()).add(field)
    @mentions.get_or_insert(target, Set()).add(field)
  }

  @cells[field] = cell
}

pub fn Site.apply(edit self, bundle: Bundle) {
  claim every field: Field {
    @cells.get(field) == match bundle.writes.get(field) {
      some(value) => some(written(bundle.origin(field), (old @cells).get(field), value))
      none => (old @cells).get(field)
    }
  }

  for field, value in bundle.writes {
    @put(field, bundle.write_over(field, @cells.get(field), value))
  }
}

pub fn Site.apply_all(edit self, bundles: [Bundle]) {
  claim every field: Field {
    @cells.get(field) == cell_after((old @cells).get(field), field, bundles, bundles.size)
  }

  for bundle in bundles { @apply(bundle) }
}

spec fn Site.value(self, field: Field) -> Text? { (try @cells.get(field)).value }

// The page has its stored text and all of its stored links, and nothing else.
spec fn Site.is_whole(self, page: Page) -> Bool {
  @value(Field { page: page.name }) == page.text and every link: Link {
    page.links.has(link) == (@value(Field { page: page.name, slot: link.slot }) == link.target)
  }
}

// Returns the page with its links in order of slot, or none if it isn't published.
pub fn Site.page(self, name: Str) -> Page? {
  claim result?.text == @value(Field { page: name })
  claim if result is some(page) { page.name == name and @is_whole(page) }
  claim if result is some(page) {
    every index in 1..page.links.size { page.links[index - 1].slot < page.links[index].slot }
  }

  text = try (try @cells.get(Field { page: name })).value
  var links = List<Link>()
  if @mentions.get(name) is some(fields) {
    for field in fields {
      invariant every link: Link {
        stored = Field { page: name, slot: link.slot }
        links.has(link) == (@value(stored) == link.target and not _rest.has(stored))
      }

      invariant every later in 0..links.size {
        every earlier in 0..later { links[earlier].slot != links[later].slot }
      }

      invariant every link in links { not _rest.has(Field { page: name, slot: link.slot }) }

      if field.page == name and field.slot is some(slot) and @cells[field].value is some(target) {
        links.push(Link { slot, target })
      }
    }
  }

  links.sort_by(link => link.slot[..])
  prove every later in 0..links.size {
    every earlier in 0..later { links[earlier].slot != links[later].slot }
  }

  Page { name, text, links }
}

// Returns the published pages in order of name.
pub fn Site.pages(self) -> List<Page> {
  claim every page in result { @is_whole(page) }
  claim every name: Text {
    if @value(Field { page: name }) is not none {
      any page in result { page.name == name }
    }
  }

  claim every index in 1..result.size { result[index - 1].name < result[index].name }

  var pages =
    @cells.filter_map((field, _) => if field.slot is none { @page(field.page) } else { none })
  pages.sort_by(page => page.name[..])
  pages
}
