// How the driver chooses which load to fetch.
import ./cane { Load }
import ./hex { Hex }
import ./route { Route, can_follow, routes_from }
import ./track { Track }
import ./train { Train }

// The load to fetch, by its position among those that are waiting, and the way there.
pub data Errand { index: Size, route: Route }

// Whether no journey at all, however long, takes the train to this hexagon.
pub spec fn is_out_of_reach(track: Track, train: Train, hex: Hex) -> Bool {
  every route: Route {
    not (can_follow(track, train, route) and route.leads_to(hex))
  }
}

// The oldest load that the train can reach. Of those that were cut on the same day, it's the
// nearest, which keeps the train from dithering between them.
pub fn choose_errand(track: Track, train: Train, loads: [Load]) -> Errand? {
  claim if result is some(errand) {
    errand.index < loads.size
      and can_follow(track, train, errand.route)
      and errand.route.leads_to(loads[errand.index].hex)
  }

  claim every load in loads {
    is_out_of_reach(track, train, load.hex) or is_as_old(result, loads, load)
  }

  routes = routes_from(track, train)
  var best: Errand? = none
  for index, load in loads {
    invariant if best is some(errand) {
      errand.index < loads.size
        and can_follow(track, train, errand.route)
        and errand.route.leads_to(loads[errand.index].hex)
    }

    invariant every i in 0..index {
      is_out_of_reach(track, train, loads[i].hex) or is_as_old(best, loads, loads[i])
    }

    route = routes.first_where(found => found.leads_to(load.hex)) else continue
    candidate = Errand { index, route }
    if best is some(rival) and not candidate.comes_before(rival, loads) { continue }
    best = candidate
  }

  best
}

// Whether there's an errand, and it's for a load that's at least as old as `other`.
pub spec fn is_as_old(choice: Errand?, loads: [Load], other: Load) -> Bool {
  choice is some(errand)
    and errand.index < loads.size
    and loads[errand.index].cut_on <= other.cut_on
}

fn Errand.comes_before(self, other: Errand, loads: [Load]) -> Bool {
  (loads[@index].cut_on, @route.length()) < (loads[other.index].cut_on, other.route.length())
}
