part of game

// What the engine does in one step.

// It takes a step to roll one piece, to fill a wagon or to unload at the mill.
pub const steps_a_day = 16

// What the engine did in one step.
pub type Job = fetching(Load) | loading(Load) | going_home | unloading(sacks: Int) | resting

// Takes one step. The engine fetches cane while it has an empty wagon, and otherwise goes home.
pub fn Game.work(edit self) -> Job {
  claim identical(@railway.track, old @railway.track)
  claim @railway.train == old @railway.train
    or is_move(@railway.track, old @railway.train, @railway.train)
  claim if result is :fetching(load) {
    (old self).is_oldest_reachable(load)
      and is_nearer(@railway.track, old @railway.train, @railway.train, load.hex)
  }

  claim if result is :going_home {
    is_nearer(@railway.track, old @railway.train, @railway.train, @valley.yard())
  }

  claim if result is :fetching(load) { (old self).is_nearest_of_its_day(load) }
  claim if result is :loading(load) {
    (old self).is_oldest_reachable(load)
      and @railway.train.touches(load.hex)
      and @aboard == old @aboard + [load]
  }

  claim @aboard.size <= old @aboard.size or result is :loading(_)

  claim if result is :unloading(_) { old @aboard.size > 0 and @aboard.is_empty() }

  // No load is ever lost, or made from nothing.
  claim @waiting.size + @aboard.size + @receipts.size
    == old (@waiting.size + @aboard.size + @receipts.size)

  // It never turns its back on cane that it could have carried.
  claim if result is :going_home | :resting and @aboard.size < wagons {
    every load in old @waiting { not (old self).can_reach(load) }
  }

  if not @aboard.is_empty() and @railway.train.touches(@valley.yard()) { return @unload() }
  if @aboard.size < wagons
      and choose_errand(@railway.track, @railway.train, @waiting) is some(errand) {
    return @fetch(errand)
  }

  @go_home()
}

pub spec fn Game.can_reach(self, load: Load) -> Bool {
  not is_out_of_reach(@railway.track, @railway.train, load.hex)
}

pub spec fn Game.is_oldest_reachable(self, load: Load) -> Bool {
  @waiting.has(load) and @can_reach(load) and every other in @waiting {
    if @can_reach(other) { load.cut_on <= other.cut_on }
  }
}

// Whether no load that was cut on the same day is nearer than this one.
pub spec fn Game.is_nearest_of_its_day(self, load: Load) -> Bool {
  any way: Route {
    @can_take(way, load.hex) and every other in @waiting {
      every rival: Route {
        if other.cut_on == load.cut_on and @can_take(rival, other.hex) {
          way.length() <= rival.length()
        }
      }
    }
  }
}

spec fn Game.can_take(self, way: Route, hex: Hex) -> Bool {
  can_follow(@railway.track, @railway.train, way) and way.leads_to(hex)
}

fn Game.fetch(edit self, errand: Errand) -> Job {
  proved require errand.index < @waiting.size
  proved require is_shortest_way(
    @railway.track,
    @railway.train,
    errand.route,
    @waiting[errand.index].hex,
  )
  proved require @aboard.size < wagons

  if errand.route.length() > 0 {
    proof first_move_is_nearer(
      @railway.track,
      @railway.train,
      errand.route,
      @waiting[errand.index].hex,
    )
    @railway.roll_to(errand.route.places[1])
    return :fetching(@waiting[errand.index])
  }

  load = @waiting.remove(errand.index)
  @aboard.push(load)
  :loading(load)
}

fn Game.go_home(edit self) -> Job {
  route = @route_to(@valley.yard()) else return :resting
  if route.length() == 0 { return :resting }
  proof first_move_is_nearer(@railway.track, @railway.train, route, @valley.yard())
  @railway.roll_to(route.places[1])
  :going_home
}

fn Game.unload(edit self) -> Job {
  milled = @aboard.map(load => Receipt { load, sacks: load.sweetness(@day) })
  @receipts.extend(milled)
  @aboard.clear()
  :unloading(milled.sum(receipt => receipt.sacks))
}

pub fn Game.route_to(self, hex: Hex) -> Route? {
  claim match result {
    some(route) => is_shortest_way(@railway.track, @railway.train, route, hex)
    none => is_out_of_reach(@railway.track, @railway.train, hex)
  }

  routes_from(@railway.track, @railway.train).first_where(route => route.leads_to(hex))
}
