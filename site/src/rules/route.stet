// Finds everywhere that the train can get to.
import ./hex { Hex }
import ./track { Track }
import ./train { Train, is_move }

// Each place where the train stands on a journey, beginning with where it is now.
pub data Route { places: List<Train> } where places.size > 0

pub fn Route.end(self) -> Train { @places[@places.size - 1] }

pub fn Route.length(self) -> Int { @places.size - 1 }

pub fn Route.leads_to(self, hex: Hex) -> Bool { @end().touches(hex) }

pub spec fn can_follow(track: Track, start: Train, route: Route) -> Bool {
  route.places[0] == start
    and every i in 1..route.places.size { is_move(track, route.places[i - 1], route.places[i]) }
}

// A route to each place that the train can reach. The search is breadth first, so the routes are
// as short as they can be, and the shortest come first.
pub fn routes_from(track: Track, start: Train) -> List<Route> {
  claim every route in result { can_follow(track, start, route) }
  claim every possible: Route {
    if can_follow(track, start, possible) { has_route_to(result, possible.end()) }
  }

  var routes: List<Route> = [Route { places: [start] }]
  var explored = 0
  while explored < routes.size {
    // Every move from a place that has been explored leads to a place that has been found.
    invariant every i in 0..explored { is_explored(track, routes, routes[i].end()) }

    branch_out(edit routes, explored, track, start)
    explored += 1
  }

  prove every possible: Route {
    if can_follow(track, start, possible) { has_route_to(routes, possible.end()) }
  } by {
    misses_nothing(track, start, routes, possible, possible.places.size - 1)
  }

  routes
}

fn has_route_to(routes: [Route], place: Train) -> Bool { routes.any(route => route.end() == place) }

// Adds a route to each new place that's one move beyond the route at `index`.
fn branch_out(edit routes: List<Route>, index: Int, track: Track, start: Train) {
  proved require 0 <= index < routes.size
  proved require every route in routes { can_follow(track, start, route) }
  claim every route in routes { can_follow(track, start, route) }
  claim extends(routes, old routes)
  claim is_explored(track, routes, routes[index].end())

  so_far = copy routes[index]
  moves = so_far.end().moves(track)
  for at, next in moves {
    invariant every i in 0..at { has_route_to(routes, moves[i]) }

    if not has_route_to(routes, next) { routes.push(Route { places: so_far.places + [next] }) }
  }
}

spec fn extends(routes: [Route], earlier: [Route]) -> Bool {
  routes.size >= earlier.size and every i in 0..earlier.size { identical(routes[i], earlier[i]) }
}

spec fn is_explored(track: Track, routes: [Route], place: Train) -> Bool {
  every next: Train {
    if is_move(track, place, next) { has_route_to(routes, next) }
  }
}

// Once every place that was found has been explored, no journey can leave those places.
proof fn misses_nothing(track: Track, start: Train, routes: [Route], journey: Route, step: Int) {
  require has_route_to(routes, start)
  require every route in routes { is_explored(track, routes, route.end()) }
  require can_follow(track, start, journey) and 0 <= step < journey.places.size
  claim has_route_to(routes, journey.places[step])

  if step > 0 { misses_nothing(track, start, routes, journey, step - 1) }
}
