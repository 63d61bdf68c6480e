part of game

// What the engine does in one step.

// It takes a step to roll one piece, to fill a wagon or to unload at the mill.
pub const steps_a_day = 16

// What the engine did in one step.
pub type Job =
  | fetching(Load)
  | loading(Load)
  | answering(village: Size)
  | going_home
  | unloading(sacks: Int)
  | resting

// Takes one step, after which passengers get down and board.
pub fn Game.work(edit self) -> Job {
  claim is_lawful_step(old self, result, self)
  claim @railway.train == old @railway.train
    or is_move(@railway.track, old @railway.train, @railway.train)

  // No load is ever lost, redated, or made from nothing.
  claim every load: Load { @copies_of(load) == (old self).copies_of(load) }

  // It never turns its back on cane that it could have carried.
  claim if result is :going_home | :resting and @aboard.size < wagons {
    every load in old @waiting { not (old self).can_reach(load) }
  }

  claim if (old self).has_picked_up_at_signal() {
    heeds_signal(old self, result) and @has_picked_up_at_signal()
  }

  job = @drive()
  if job != :resting { @market = @market_after_call() }
  job
}

// The engine unloads if it can, or else answers the signal, fetches cane or goes home.
fn Game.drive(edit self) -> Job {
  claim is_lawful_job(old self, result, self) and @market == old @market

  if not @aboard.is_empty() and @railway.train.touches(@valley.yard()) { return @unload() }
  if @market.signal is some(village) and @way_to_signal(village) is some(route) {
    @railway.roll_to(route.positions[1])
    return :answering(village)
  }

  if @aboard.size < wagons
      and choose_errand(@railway.track, @railway.train, @waiting) is some(errand) {
    return @fetch(errand)
  }

  @go_home()
}

fn after_driving(take game: Game) -> (Job, Game) {
  job = game.drive()
  (job, game)
}

// With no signal, the engine does just what it would if there were no passengers at all.
pub proof fn passengers_never_steer(game: Game) {
  require game.market.signal is none

  spec busy = after_driving(game)
  spec plain = after_driving(Game { ..game, market: Market() })
  claim busy.0 == plain.0 and identical(busy.1, Game { ..plain.1, market: game.market })
}

fn Game.market_after_call(self) -> Market {
  @market.after_call(@villages, @railway.train, @valley.yard())
}

pub spec fn is_lawful_step(before: Game, job: Job, after: Game) -> Bool {
  is_lawful_job(before, job, after) and (job == :resting or has_called(before, after))
}

// Whether passengers have got down and boarded where the train now stands.
spec fn has_called(before: Game, after: Game) -> Bool {
  (train, yard) = (after.railway.train, after.valley.yard())
  is_lawful_call(before.market, after.market, after.villages, train, yard)
}

// When the engine may do each job, and all that the job changes.
spec fn is_lawful_job(before: Game, job: Job, after: Game) -> Bool {
  has_same_landscape(before, after) and match job {
    :unloading(sacks) => before.can_unload() and mills_all_aboard(before, after, sacks)
    :loading(load) => before.is_next(load) and takes_aboard(before, after, load)
    :fetching(load) => before.is_next(load) and rolls_toward(before, after, load.hex)
    :answering(village) => not before.can_unload() and rolls_to_signal(before, after, village)
    :going_home => not before.is_summoned()
      and not before.can_fetch()
      and rolls_toward(before, after, before.valley.yard())
    :resting => before.has_nothing_to_do() and identical(after, before)
  }
}

spec fn has_same_landscape(before: Game, after: Game) -> Bool {
  after.valley == before.valley
    and after.day == before.day
    and after.villages == before.villages
    and after.washed_out == before.washed_out
    and identical(after.plots, before.plots)
    and identical(after.railway.track, before.railway.track)
}

spec fn mills_all_aboard(before: Game, after: Game, sacks: Int) -> Bool {
  milled = before.aboard.map(load => Receipt { load, sacks: load.sweetness(before.day) })
  after.receipts == before.receipts + milled
    and sacks == milled.sum(receipt => receipt.sacks)
    and after.aboard.is_empty()
    and after.waiting == before.waiting
    and after.railway.train == before.railway.train
}

spec fn takes_aboard(before: Game, after: Game, load: Load) -> Bool {
  before.railway.train.touches(load.hex)
    and after.aboard == before.aboard + [load]
    and is_permutation(after.waiting + [load], before.waiting)
    and after.receipts == before.receipts
    and after.railway.train == before.railway.train
}

spec fn rolls_toward(before: Game, after: Game, hex: Hex) -> Bool {
  only_rolls(before, after)
    and is_nearer(before.railway.track, before.railway.train, after.railway.train, hex)
}

spec fn rolls_to_signal(before: Game, after: Game, village: Size) -> Bool {
  (track, train) = (before.railway.track, before.railway.train)
  before.market.signal == village
    and before.is_summoned()
    and only_rolls(before, after)
    and is_on_the_way_onto(track, train, after.railway.train, before.villages[village].platform)
}

spec fn only_rolls(before: Game, after: Game) -> Bool {
  is_move(before.railway.track, before.railway.train, after.railway.train)
    and after.waiting == before.waiting
    and after.aboard == before.aboard
    and after.receipts == before.receipts
}

// The signal is up, a seat is free, and the train can get onto that piece but isn't there yet.
spec fn Game.is_summoned(self) -> Bool {
  @market.signal is some(village)
    and @market.seats_taken() < 8
    and @can_get_onto(@villages[village].platform)
    and not @railway.train.stands_on(@villages[village].platform)
}

// While the signal is up, a seat is free and the train can get there, only unloading comes first.
spec fn heeds_signal(before: Game, job: Job) -> Bool {
  if before.market.signal is some(village)
      and before.market.seats_taken() < 8
      and before.can_get_onto(before.villages[village].platform) {
    job == :answering(village) or job is :unloading(_)
  }
}

// If the train is on the signal's piece, then the signal is still up only for want of a seat.
spec fn Game.has_picked_up_at_signal(self) -> Bool {
  if @market.signal is some(village) and @railway.train.stands_on(@villages[village].platform) {
    @market.seats_taken() == 8
  }
}

spec fn Game.can_unload(self) -> Bool {
  @aboard.size > 0 and @railway.train.touches(@valley.yard())
}

spec fn Game.can_fetch(self) -> Bool {
  @aboard.size < 3 and any load in @waiting { @can_reach(load) }
}

spec fn Game.is_next(self, load: Load) -> Bool {
  not @can_unload()
    and not @is_summoned()
    and @aboard.size < 3
    and @is_oldest_reachable(load)
    and @is_nearest_of_its_day(load)
}

// There's nothing to unload, answer or fetch, and the train is either at home or cut off from it.
pub spec fn Game.has_nothing_to_do(self) -> Bool {
  yard = @valley.yard()
  not @can_unload()
    and not @is_summoned()
    and not @can_fetch()
    and (@railway.train.touches(yard) or is_out_of_reach(@railway.track, @railway.train, yard))
}

pub spec fn Game.can_reach(self, load: Load) -> Bool {
  not is_out_of_reach(@railway.track, @railway.train, load.hex)
}

pub spec fn Game.is_oldest_reachable(self, load: Load) -> Bool {
  @waiting.has(load) and @can_reach(load) and every other in @waiting {
    if @can_reach(other) { load.cut_on <= other.cut_on }
  }
}

// Whether no load that was cut on the same day is nearer than this one.
pub spec fn Game.is_nearest_of_its_day(self, load: Load) -> Bool {
  any way: Route {
    @can_take(way, load.hex) and every other in @waiting {
      every rival: Route {
        if other.cut_on == load.cut_on and @can_take(rival, other.hex) {
          way.length() <= rival.length()
        }
      }
    }
  }
}

spec fn Game.can_take(self, way: Route, hex: Hex) -> Bool {
  can_follow(@railway.track, @railway.train, way) and way.leads_to(hex)
}

// The way that the signal at this village makes the train go, if it does.
fn Game.way_to_signal(self, village: Size) -> Route? {
  proved require @market.signal == village
  claim (result is not none) == @is_summoned()
  claim if result is some(route) {
    route.length() > 0
      and is_shortest_way_onto(@railway.track, @railway.train, route, @villages[village].platform)
  }

  platform = @villages[village].platform
  if @market.seats_taken() == seats or @railway.train.stands_on(platform) { return none }
  routes_from(@railway.track, @railway.train).first_where(route => route.end().stands_on(platform))
}

fn Game.fetch(edit self, errand: Errand) -> Job {
  proved require errand.index < @waiting.size
  proved require is_shortest_way(
    @railway.track,
    @railway.train,
    errand.route,
    @waiting[errand.index].hex,
  )
  proved require @aboard.size < wagons

  if errand.route.length() > 0 {
    proof first_move_is_nearer(
      @railway.track,
      @railway.train,
      errand.route,
      @waiting[errand.index].hex,
    )
    @railway.roll_to(errand.route.positions[1])
    return :fetching(@waiting[errand.index])
  }

  load = @waiting.remove(errand.index)
  @aboard.push(load)
  :loading(load)
}

fn Game.go_home(edit self) -> Job {
  route = @route_to(@valley.yard()) else return :resting
  if route.length() == 0 { return :resting }
  proof first_move_is_nearer(@railway.track, @railway.train, route, @valley.yard())
  @railway.roll_to(route.positions[1])
  :going_home
}

fn Game.unload(edit self) -> Job {
  milled = @aboard.map(load => Receipt { load, sacks: load.sweetness(@day) })
  @receipts.extend(milled)
  @aboard.clear()
  :unloading(milled.sum(receipt => receipt.sacks))
}

pub fn Game.route_to(self, hex: Hex) -> Route? {
  claim match result {
    some(route) => is_shortest_way(@railway.track, @railway.train, route, hex)
    none => is_out_of_reach(@railway.track, @railway.train, hex)
  }

  routes_from(@railway.track, @railway.train).first_where(route => route.leads_to(hex))
}
