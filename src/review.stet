// Finds what would go wrong in a plan. The work grows with what's waiting and the links that it
// touches, and not with the size of the site.
import ./forecast { Walk }
import ./overwrites { Loss }
import ./rules
import ./site { Bundle, Field, Site }
import ./watch { Watch }

pub data Review { breaks_link: Bool = false, losses: List<Loss> = [] }

pub fn Review.of(present: Site, plan: [Bundle]) -> Review {
  // It misses nothing, and raises no false alarm.
  claim if rules.links_hold_in(present, plan, 0) {
    result.breaks_link == not rules.links_hold(present, plan)
  }

  claim every loss: Loss {
    result.losses.has(loss) == rules.has_loss(present, plan, loss)
  }

  var walk = Walk(present, plan), found = Review {}, watch = Watch {}
  for index, bundle in plan {
    invariant walk.count == index
      and identical(walk.plan, plan)
      and identical(walk.forecast.present, present)
    invariant every loss: Loss {
      found.losses.has(loss)
        == any earlier in 0..index { rules.loses_at(present, plan, earlier, loss) }
    }

    invariant if rules.links_hold(present, plan) { not found.breaks_link }
    invariant if rules.links_hold_in(present, plan, 0) and not found.breaks_link {
      (every link: Field { watch.guards(walk.forecast, link) }) and every count in 0..=index {
        if rules.is_visible(plan, count) { rules.links_hold_in(present, plan, count) }
      }
    }

    found.losses += walk.forecast.lost_to(bundle)
    spec watched = watch
    watch.add_suspects(walk.forecast, bundle)
    spec before = walk.forecast
    walk.advance()
    prove every field: Field {
      walk.forecast.cell(field) == rules.cell_in(present, plan, index + 1, field)
    }

    prove every loss: Loss {
      before.loses(bundle, loss) == rules.loses_at(present, plan, index, loss)
    }

    prove every link: Field {
      walk.forecast.is_broken(link) == rules.is_broken(present, plan, index + 1, link)
    }

    prove every link: Field {
      if watched.guards(before, link) { watch.guards(walk.forecast, link) }
    }

    if walk.is_visible() and not found.breaks_link {
      found.breaks_link = not watch.clear_suspects(walk.forecast)
    }
  }

  found
}
