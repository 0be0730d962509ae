// Notices whether a forecast breaks any link, while looking at as few links as it can.
import ./forecast { Forecast }
import ./site { Bundle, Field, Site, is_listed }

// A sound link relies on one page: its target stays published, or else its own page stays
// withdrawn. So it needs no second look, however often the page at its other end comes and goes.
pub data Watch {
  suspects: Set<Field> = Set(),            // These links are to be looked at next.
  relying: Map<Text, Set<Field>> = Map(),  // These have been, and are kept by the page relied on.
  // The pages that the plan has flipped so far, of those with links on them or to them today. A
  // page's first flip makes suspects of all those links, and later ones need only `relying`.
  flipped: Set<Text> = Set(),
}

spec fn Watch.covers(self, present: Site, page: Text, link: Field) -> Bool {
  is_listed(@relying, page, link)
    or (not @flipped.has(page) and is_listed(present.mentions, page, link))
}

pub spec fn Watch.guards(self, forecast: Forecast, link: Field) -> Bool {
  @suspects.has(link) or @has_filed(forecast, link)
}

// The link is sound, and will become a suspect before it can break.
spec fn Watch.has_filed(self, forecast: Forecast, link: Field) -> Bool {
  if link.slot is not none and forecast.cell(link) is some(cell) and cell.value is some(target) {
    (forecast.is_published(target) and @covers(forecast.present, target, link))
      or (not forecast.is_published(link.page) and @covers(forecast.present, link.page, link))
  }
}

// All that has changed is that some links have become suspects.
spec fn Watch.extends(self, before: Watch, present: Site) -> Bool {
  (every link in before.suspects { @suspects.has(link) }) and every page: Text {
    every link: Field {
      if before.covers(present, page, link) { @suspects.has(link) or @covers(present, page, link) }
    }
  }
}

spec fn Watch.is_ready_for(self, forecast: Forecast, field: Field, value: Text?) -> Bool {
  if field.slot is not none { return @suspects.has(field) }
  if forecast.is_flipped_by(field, value) {
    every link: Field { not @covers(forecast.present, field.page, link) }
  }
}

// Adds the links that the bundle writes, and those that rely on a page which it flips.
pub fn Watch.add_suspects(edit self, forecast: Forecast, bundle: Bundle) {
  claim @extends(old self, forecast.present)
  claim every field, value in bundle.writes { @is_ready_for(forecast, field, value) }

  for field, value in bundle.writes {
    invariant @extends(old self, forecast.present)
    invariant every done, wrote in bundle.writes {
      _rest.has(done) or @is_ready_for(forecast, done, wrote)
    }

    if field.slot is not none {
      @suspects.add(field)
    } else if forecast.is_flipped_by(field, value) {
      @flip(forecast.present, field.page)
    }
  }
}

fn Watch.flip(edit self, present: Site, page: Text) {
  claim @extends(old self, present)
  claim every other: Text {
    every link: Field {
      @covers(present, other, link) == (other != page and (old self).covers(present, other, link))
    }
  }

  if present.mentions.get(page) is some(links) and @flipped.add(page) { @suspects.add_all(links) }
  if @relying.swap_remove(page) is some(links) { @suspects.add_all(links) }
}

// Returns false if one of the suspects is broken.
pub fn Watch.clear_suspects(edit self, forecast: Forecast) -> Bool {
  claim result == every link in old @suspects { not forecast.is_broken(link) }
  claim if result { @suspects.is_empty() }
  claim every link: Field {
    if (old self).guards(forecast, link) { @guards(forecast, link) }
  }

  for link in @suspects {
    invariant every other: Field {
      if (old self).has_filed(forecast, other) or (@suspects.has(other) and not _rest.has(other)) {
        @has_filed(forecast, other)
      }
    }

    target = (forecast.cell(link) else continue).value else continue
    if forecast.is_published(target) {
      @relying.get_or_insert(target, Set()).add(link)
    } else if forecast.broken_target(link) is none {
      @relying.get_or_insert(link.page, Set()).add(link)
    } else {
      return false
    }
  }

  @suspects = Set()
  true
}
