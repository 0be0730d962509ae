// Works out the site at a moment other than now.
import ./engine { Engine }
import ./rules
import ./schedule { is_in_order }
import ./site { Bundle, Field, Site, cell_after }
import ./timeline { Timeline }

// Returns the site as it was at a past moment, or as it's scheduled to be at a future one.
pub fn site_at(current: Engine, moment: Moment) -> Site {
  spec state = current.timeline
  claim if moment >= current.now { rules.links_hold_in(result, [], 0) }
  claim if moment >= current.now {
    due = schedule.due_by(state.waiting.bundles, moment)
    every field: Field {
      result.cells.get(field) == rules.cell_in(state.present, state.waiting.bundles, due, field)
    }
  }

  claim if moment < current.now {
    shown = count_shown(state.released, moment)
    every field: Field {
      result.cells.get(field) == cell_after(none, field, state.released, shown)
    }
  }

  Timeline { released, present, waiting, .. } = current.timeline
  if moment < current.now { return past_site(released, moment) }
  var future = copy present
  plan = waiting.list()
  count = schedule.count_due(plan, moment)
  future.apply_all(plan[..count])
  prove every field: Field {
    future.cells.get(field) == rules.cell_in(present, plan, count, field)
  }

  future
}

// How many of the released bundles had come out by a past moment.
spec fn count_shown(released: [Bundle], moment: Moment) -> Int {
  claim 0 <= result <= released.size
  claim every index in result..released.size { released[index].at > moment }
  claim result == 0 or released[result - 1].at <= moment

  // If their times are in order, those are exactly the bundles whose time had come.
  claim if is_in_order(released) {
    every index, bundle in released { (index < result) == (bundle.at <= moment) }
  }

  last = released.last() else return 0
  if last.at <= moment { released.size } else { count_shown(released[..released.size - 1], moment) }
}

// If the clock was ever set back, the released bundles' times aren't in order. Taking all of them
// up to the last one that fits still gives a site that really existed.
fn past_site(released: [Bundle], moment: Moment) -> Site {
  spec shown = count_shown(released, moment)
  claim every field: Field {
    result.cells.get(field) == cell_after(none, field, released, shown)
  }

  var past = Site.new()
  if released.find_last_where(bundle => bundle.at <= moment) is some(last) {
    past.apply_all(released[..last + 1])
    prove every field: Field {
      past.cells.get(field) == cell_after(none, field, released, shown)
    } by {
      site.resume(none, field, released, 0, released[..last + 1], shown)
    }
  }

  past
}
