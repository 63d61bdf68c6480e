// How the driver chooses which load to fetch.
import ./cane { Load }
import ./hex { Hex }
import ./route { Route, can_follow, is_shortest_way, routes_from }
import ./track { Track }
import ./train { Train }

// The load to fetch, by its index among those that are waiting, and the way there.
pub data Errand { index: Size, route: Route }

// The oldest load that the train can reach. Of those that were cut on the same day, it's the
// nearest, which keeps the train from dithering between them.
pub fn choose_errand(track: Track, train: Train, loads: [Load]) -> Errand? {
  claim if result is some(errand) {
    errand.index < loads.size
      and is_shortest_way(track, train, errand.route, loads[errand.index].hex)
  }

  claim every load in loads { is_as_urgent(track, train, result, loads, load) }

  routes = routes_from(track, train)
  var best: Errand? = none
  for index, load in loads {
    invariant if best is some(errand) {
      errand.index < loads.size
        and is_shortest_way(track, train, errand.route, loads[errand.index].hex)
    }

    invariant every i in 0..index { is_as_urgent(track, train, best, loads, loads[i]) }

    route = routes.first_where(found => found.leads_to(load.hex)) else continue
    candidate = Errand { index, route }
    if best is some(rival) and not candidate.comes_before(rival, loads) { continue }
    best = candidate
  }

  best
}

// Whether `other` is out of reach, or else there's an errand for a load that's older, or that's as
// old and no farther.
pub spec fn is_as_urgent(
  track: Track,
  train: Train,
  choice: Errand?,
  loads: [Load],
  other: Load,
) -> Bool {
  every way: Route {
    if can_follow(track, train, way) and way.leads_to(other.hex) {
      choice is some(errand)
        and errand.index < loads.size
        and loads[errand.index].cut_on <= other.cut_on
        and (loads[errand.index].cut_on < other.cut_on or errand.route.length() <= way.length())
    }
  }
}

fn Errand.comes_before(self, other: Errand, loads: [Load]) -> Bool {
  (loads[@index].cut_on, @route.length()) < (loads[other.index].cut_on, other.route.length())
}
