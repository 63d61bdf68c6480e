// Finds everywhere that the train can get to.
import ./hex { Hex, last_column, last_row }
import ./track { Piece, Track }
import ./train { Train, is_move }

// Each position of the train on a journey, beginning with where it is now.
pub data Route { positions: List<Train> } where positions.size > 0

pub fn Route.end(self) -> Train { @positions[@positions.size - 1] }

pub fn Route.length(self) -> Int { @positions.size - 1 }

pub fn Route.leads_to(self, hex: Hex) -> Bool { @end().touches(hex) }

// The search and the claims about it share these helpers, so this says what they have to mean. A
// journey of any length gets to a peg if it leaves the train on a piece that ends there.
pub proof fn journeys_end_where_the_train_stands(route: Route, last: Train, hex: Hex) {
  require route.positions.last() == last
  claim route.end() == last and route.length() == route.positions[1..].size
  claim route.leads_to(hex) == any piece: Piece {
    last.stands_on(piece) and (piece.west == hex or piece.east == hex)
  }

  prove last.stands_on(Piece(last.middle, last.head))
    and last.stands_on(Piece(last.middle, last.tail))
}

pub spec fn can_follow(track: Track, start: Train, route: Route) -> Bool {
  route.positions[0] == start and every i in 1..route.positions.size {
    is_move(track, route.positions[i - 1], route.positions[i])
  }
}

// Whether the train can follow this route to the hexagon, and no shorter one.
pub spec fn is_shortest_way(track: Track, start: Train, route: Route, hex: Hex) -> Bool {
  can_follow(track, start, route) and route.leads_to(hex) and every other: Route {
    if can_follow(track, start, other) and other.leads_to(hex) { route.length() <= other.length() }
  }
}

// Whether no journey at all, however long, takes the train to this hexagon.
pub spec fn is_out_of_reach(track: Track, train: Train, hex: Hex) -> Bool {
  every route: Route {
    not (can_follow(track, train, route) and route.leads_to(hex))
  }
}

// Whether there's a way from `next` to the hexagon that's shorter than any way from `start`.
pub spec fn is_nearer(track: Track, start: Train, next: Train, hex: Hex) -> Bool {
  any way: Route {
    can_follow(track, next, way) and way.leads_to(hex) and every other: Route {
      if can_follow(track, start, other) and other.leads_to(hex) { way.length() < other.length() }
    }
  }
}

pub proof fn first_move_is_nearer(track: Track, start: Train, route: Route, hex: Hex) {
  require is_shortest_way(track, start, route, hex) and route.length() > 0
  claim is_nearer(track, start, route.positions[1], hex)

  rest = Route { positions: route.positions[1..] }
  prove can_follow(track, route.positions[1], rest) and rest.leads_to(hex)
}

// To call at a platform, the train has to stand on its piece, and not just touch one end.
pub spec fn is_shortest_way_onto(track: Track, start: Train, route: Route, piece: Piece) -> Bool {
  can_follow(track, start, route) and route.end().stands_on(piece) and every other: Route {
    if can_follow(track, start, other) and other.end().stands_on(piece) {
      route.length() <= other.length()
    }
  }
}

// Whether `next` is one move along a shortest way onto the piece.
pub spec fn is_on_the_way_onto(track: Track, start: Train, next: Train, piece: Piece) -> Bool {
  any way: Route {
    is_shortest_way_onto(track, start, way, piece) and way.length() > 0 and way.positions[1] == next
  }
}

// A route to each position that the train can reach. The search is breadth first, so the routes are
// as short as they can be, and the shortest come first.
pub fn routes_from(track: Track, start: Train) -> List<Route> {
  claim terminates
  claim every route in result { can_follow(track, start, route) }
  claim are_shortest_first(result)
  claim every possible: Route {
    if can_follow(track, start, possible) { gets_to(result, possible.end(), possible.length()) }
  }

  var routes: List<Route> = [Route { positions: [start] }]
  var explored = 0
  while explored < routes.size {
    decreases most_positions - explored

    // No position is found twice, so the search runs out of them.
    invariant end_apart(routes) and routes.size <= most_positions

    // Every move from a position that has been explored leads to a position that has been found.
    invariant every i in 0..explored { is_explored(track, routes, routes[i]) }

    // A new route is as long as any so far, which keeps the shortest first.
    invariant if explored < routes.size {
      every route in routes { route.length() <= routes[explored].length() + 1 }
    }

    branch_out(edit routes, explored, track, start)
    proof positions_run_out(routes)
    explored += 1
  }

  prove every possible: Route {
    if can_follow(track, start, possible) { gets_to(routes, possible.end(), possible.length()) }
  } by {
    misses_nothing(track, start, routes, possible, possible.positions.size - 1)
  }

  routes
}

fn has_route_to(routes: [Route], position: Train) -> Bool {
  routes.any(route => route.end() == position)
}

// Adds a route to each new position that's one move beyond the route at `index`.
fn branch_out(edit routes: List<Route>, index: Int, track: Track, start: Train) {
  proved require 0 <= index < routes.size and are_shortest_first(routes)
  proved require every route in routes { can_follow(track, start, route) }
  proved require every route in routes { route.length() <= routes[index].length() + 1 }
  claim extends(routes, old routes) and are_shortest_first(routes)
  claim every route in routes { can_follow(track, start, route) }
  claim every route in routes { route.length() <= routes[index].length() + 1 }
  claim is_explored(track, routes, routes[index])
  claim if end_apart(old routes) { end_apart(routes) }

  so_far = copy routes[index]
  moves = so_far.end().moves(track)
  for at, next in moves {
    invariant every i in 0..at { gets_to(routes, moves[i], so_far.length() + 1) }

    if not has_route_to(routes, next) {
      routes.push(Route { positions: so_far.positions + [next] })
    }
  }
}

pub spec fn are_shortest_first(routes: [Route]) -> Bool {
  every later in 0..routes.size {
    every earlier in 0..later { routes[earlier].length() <= routes[later].length() }
  }
}

// Whether one of the routes ends at this position, after no more than this many moves.
pub spec fn gets_to(routes: [Route], position: Train, moves: Int) -> Bool {
  any route in routes { route.end() == position and route.length() <= moves }
}

spec fn extends(routes: [Route], earlier: [Route]) -> Bool {
  routes.size >= earlier.size and every i in 0..earlier.size { identical(routes[i], earlier[i]) }
}

spec fn is_explored(track: Track, routes: [Route], route: Route) -> Bool {
  every next: Train {
    if is_move(track, route.end(), next) { gets_to(routes, next, route.length() + 1) }
  }
}

// Once every position that was found has been explored, no journey can leave those positions, or
// get to one of them sooner.
proof fn misses_nothing(track: Track, start: Train, routes: [Route], journey: Route, step: Int) {
  require gets_to(routes, start, 0)
  require every route in routes { is_explored(track, routes, route) }
  require can_follow(track, start, journey) and 0 <= step < journey.positions.size
  claim gets_to(routes, journey.positions[step], step)

  if step > 0 { misses_nothing(track, start, routes, journey, step - 1) }
}

const most_pegs = (last_column + 1) * (last_row + 1)
const most_positions = most_pegs * most_pegs * most_pegs

spec fn end_apart(routes: [Route]) -> Bool {
  every later in 0..routes.size {
    every earlier in 0..later { routes[earlier].end() != routes[later].end() }
  }
}

// The search ends, because it finds no position twice and there are only so many.
proof fn positions_run_out(routes: [Route]) {
  require end_apart(routes)
  claim routes.size <= most_positions

  pigeonhole_in_range(routes, route => position_number(route.end()), 0, most_positions)
}

spec fn position_number(position: Train) -> Int {
  (peg_number(position.head) * most_pegs + peg_number(position.middle)) * most_pegs
    + peg_number(position.tail)
}

spec fn peg_number(hex: Hex) -> Int { hex.row * (last_column + 1) + hex.column }
