// The pages at one moment, and the bundles that change them.
import bytes { Bytes }

// The smallest thing that can be written: a page's text, or the link in one of its named slots.
pub data Field { page: Text, slot: Text? = none }
pub Field is Bytes

pub Field is Shown {
  fn text(self) -> Text {
    if @slot is some(slot) { "{@page}:{slot}" } else { @page }
  }
}

// The new value of each field: a page's text, or the name of the page that a link leads to. A value
// of none withdraws the page, or removes the link.
pub type Writes = Map<Field, Text?>

// Writes that take effect together. `version` says when they were made, and `at` when they take
// effect. Moving a bundle changes only `at`, so it can't make old words pass for new ones.
pub data Bundle { name: Text, version: Int, at: Moment, writes: Frozen<Writes> }

// A field's value, with the name and the version of the bundle that it came from.
pub data Cell { value: Text?, bundle: Text, version: Int }

// Returns what a field holds once this bundle has written `value` over `before`. A bundle that only
// repeats a later-made correction leaves it in place, so that it's still protected from the next.
pub fn Bundle.write_over(self, before: read Cell?, value: Text?) -> Cell {
  if before is some(cell) and cell.version > @version and cell.value == value { return cell }
  Cell { value, bundle: @name, version: @version }
}

pub data Link { slot: Text, target: Text }
pub data Page { name: Text, text: Text, links: List<Link> }

pub type Site {
  pub readonly cells: Map<Field, Cell>,
  // For each page, the links that have ever been on it or led to it.
  pub readonly mentions: Map<Text, Set<Field>>,
}

pub fn Site.new() -> Site { Site { cells: Map(), mentions: Map() } }

pub fn Site.put(edit self, field: Field, take cell: Cell) {
  if field.slot is not none and cell.value is some(target) {
    @mentions.get_or_insert(field.page, Set()).add(field)
    @mentions.get_or_insert(target, Set()).add(field)
  }

  @cells[field] = cell
}

pub fn Site.apply(edit self, bundle: Bundle) {
  for field, value in bundle.writes { @put(field, bundle.write_over(@cells.get(field), value)) }
}

pub fn Site.apply_all(edit self, bundles: [Bundle]) {
  for bundle in bundles { @apply(bundle) }
}

// Returns the page with its links in order of slot, or none if it isn't published.
pub fn Site.page(self, name: Str) -> Page? {
  text = try (try @cells.get(Field { page: name })).value
  var links = List<Link>()
  if @mentions.get(name) is some(fields) {
    for field in fields {
      if field.page == name and field.slot is some(slot) and @cells[field].value is some(target) {
        links.push(Link { slot, target })
      }
    }
  }

  links.sort_by(link => link.slot[..])
  Page { name, text, links }
}

// Returns the published pages in order of name.
pub fn Site.pages(self) -> List<Page> {
  var pages =
    @cells.filter_map((field, _) => if field.slot is none { @page(field.page) } else { none })
  pages.sort_by(page => page.name[..])
  pages
}
