// A year in one valley: what the player may do in a turn, and what happens afterward.
import json { Json }
import ./calendar { Day, days_in_season, days_in_year }
import ./cane { Load, Plot, are_plots_of }
import ./dispatch { Errand, choose_errand }
import ./hex { Hex }
import ./railway { Railway }
import ./refusal { Refusal }
import ./route {
  Route, can_follow, first_move_is_nearer, is_nearer, is_out_of_reach, is_shortest_way, routes_from,
}
import ./track { Piece }
import ./train { is_move }
import ./valley { Valley }
import ./village { Service, Village, has_platform_near, settle }

pub const wagons = 3

// It takes a step to roll one piece, to fill a wagon or to unload at the mill.
pub const steps_a_day = 16

// A load that has been milled. One that went sour made no sacks.
pub data Receipt { load: Load, sacks: Int }

// What the engine did in one step.
pub type Job = fetching(Load) | loading(Load) | going_home | unloading(sacks: Int) | resting

pub type Game {
  pub readonly valley: Valley,
  pub readonly day: Day,
  pub readonly railway: Railway,
  pub readonly plots: Map<Hex, Plot>,
  pub readonly waiting: List<Load>,
  pub readonly aboard: List<Load> = [],
  pub readonly receipts: List<Receipt> = [],
  pub readonly villages: List<Village> = [],
}
  claim @aboard.size <= wagons
  claim are_plots_of(@valley, @plots)

pub Game is Json

pub fn Game.new(valley: Valley) -> Game {
  railway = Railway(valley.yard())
  var plots = cane.plant(valley)
  waiting = cane.grow(edit plots, railway.track, 1)
  Game { valley, day: 1, railway, plots, waiting }
}

pub fn Game.is_over(self) -> Bool { @day > days_in_year }

pub fn Game.sacks(self) -> Int { @receipts.sum(receipt => receipt.sacks) }

pub fn Game.lay(edit self, piece: Piece) {
  claim if fails { identical(self, old self) } else { @railway.track.has(piece) }

  if @is_over() { fail Refusal.year_over }
  @check_ground(piece.west)
  @check_ground(piece.east)
  @railway.lay(piece, @day)
}

fn Game.check_ground(self, hex: Hex) {
  ground = @valley.ground_at(hex) else fail Refusal.rough_ground
  if not ground.can_bear_track() { fail Refusal.rough_ground }
  if @plots.get(hex) is some(plot) and plot.stage().is_standing() { fail Refusal.standing_cane }
}

pub fn Game.lift(edit self, piece: Piece) {
  claim if old @railway.train.stands_on(piece) { fails }
  claim if fails { identical(self, old self) } else { not @railway.track.has(piece) }

  if @is_over() { fail Refusal.year_over }
  @railway.lift(piece)
}

// Takes one step. The engine fetches cane while it has an empty wagon, and otherwise goes home.
pub fn Game.work(edit self) -> Job {
  claim identical(@railway.track, old @railway.track)
  claim @railway.train == old @railway.train
    or is_move(@railway.track, old @railway.train, @railway.train)
  claim if result is :fetching(load) {
    (old self).is_oldest_reachable(load)
      and is_nearer(@railway.track, old @railway.train, @railway.train, load.hex)
  }

  claim if result is :going_home {
    is_nearer(@railway.track, old @railway.train, @railway.train, @valley.yard())
  }

  claim if result is :fetching(load) { (old self).is_nearest_of_its_day(load) }
  claim if result is :loading(load) {
    (old self).is_oldest_reachable(load)
      and @railway.train.touches(load.hex)
      and @aboard == old @aboard + [load]
  }

  claim @aboard.size <= old @aboard.size or result is :loading(_)

  claim if result is :unloading(_) { old @aboard.size > 0 and @aboard.is_empty() }

  // No load is ever lost, or made from nothing.
  claim @waiting.size + @aboard.size + @receipts.size
    == old (@waiting.size + @aboard.size + @receipts.size)

  // It never turns its back on cane that it could have carried.
  claim if result is :going_home | :resting and @aboard.size < wagons {
    every load in old @waiting { not (old self).can_reach(load) }
  }

  if not @aboard.is_empty() and @railway.train.touches(@valley.yard()) { return @unload() }
  if @aboard.size < wagons
      and choose_errand(@railway.track, @railway.train, @waiting) is some(errand) {
    return @fetch(errand)
  }

  @go_home()
}

pub spec fn Game.can_reach(self, load: Load) -> Bool {
  not is_out_of_reach(@railway.track, @railway.train, load.hex)
}

pub spec fn Game.is_oldest_reachable(self, load: Load) -> Bool {
  @waiting.has(load) and @can_reach(load) and every other in @waiting {
    if @can_reach(other) { load.cut_on <= other.cut_on }
  }
}

// Whether no load that was cut on the same day is nearer than this one.
pub spec fn Game.is_nearest_of_its_day(self, load: Load) -> Bool {
  any way: Route {
    @can_take(way, load.hex) and every other in @waiting {
      every rival: Route {
        if other.cut_on == load.cut_on and @can_take(rival, other.hex) {
          way.length() <= rival.length()
        }
      }
    }
  }
}

spec fn Game.can_take(self, way: Route, hex: Hex) -> Bool {
  can_follow(@railway.track, @railway.train, way) and way.leads_to(hex)
}

fn Game.fetch(edit self, errand: Errand) -> Job {
  proved require errand.index < @waiting.size
  proved require is_shortest_way(
    @railway.track,
    @railway.train,
    errand.route,
    @waiting[errand.index].hex,
  )
  proved require @aboard.size < wagons

  if errand.route.length() > 0 {
    proof first_move_is_nearer(
      @railway.track,
      @railway.train,
      errand.route,
      @waiting[errand.index].hex,
    )
    @railway.roll_to(errand.route.places[1])
    return :fetching(@waiting[errand.index])
  }

  load = @waiting.remove(errand.index)
  @aboard.push(load)
  :loading(load)
}

fn Game.go_home(edit self) -> Job {
  route = @route_to(@valley.yard()) else return :resting
  if route.length() == 0 { return :resting }
  proof first_move_is_nearer(@railway.track, @railway.train, route, @valley.yard())
  @railway.roll_to(route.places[1])
  :going_home
}

fn Game.unload(edit self) -> Job {
  milled = @aboard.map(load => Receipt { load, sacks: load.sweetness(@day) })
  @receipts.extend(milled)
  @aboard.clear()
  :unloading(milled.sum(receipt => receipt.sacks))
}

pub fn Game.route_to(self, hex: Hex) -> Route? {
  claim match result {
    some(route) => is_shortest_way(@railway.track, @railway.train, route, hex)
    none => is_out_of_reach(@railway.track, @railway.train, hex)
  }

  routes_from(@railway.track, @railway.train).first_where(route => route.leads_to(hex))
}

// The pieces that the train can get onto.
pub fn Game.usable_track(self) -> Set<Piece> {
  routes = routes_from(@railway.track, @railway.train)
  Set.of(
    @railway.track.laid.keys().filter(piece => routes.any(route => route.end().stands_on(piece)))
  )
}

// A village is served if the train can get both to its platform and to the mill.
pub fn Game.service_at(self, village: Village) -> Service {
  if not @railway.track.has(village.platform) { return :lifted }
  is_served = @usable_track().has(village.platform) and @route_to(@valley.yard()) is not none
  if is_served { :served } else { :cut_off }
}

pub fn Game.families_served(self) -> Int {
  @villages.filter(village => @service_at(village) == :served).sum(village => village.families)
}

// Where villages will be founded in the next two days, if the track stays as it is.
pub fn Game.campsites(self) -> List<Piece> {
  var foreseen = copy @villages
  for days_ahead in 1..=2 {
    settle(edit foreseen, @railway.track, Day.of(@day + days_ahead) else break, @valley.yard())
  }

  foreseen[@villages.size..].map(village => village.platform)
}

// One step of the engine's day, with the game as it stood on either side of it.
pub data Step { before: Game, job: Job, after: Game }

// Runs the engine for a day, and goes on to the next morning. Returns the steps, to be shown.
pub fn Game.run_day(edit self) -> ignorable List<Step> {
  var steps = List<Step>()
  if @is_over() { return steps }
  for _ in 0..steps_a_day {
    before = copy self
    job = @work()
    if job == :resting { break }
    steps.push(Step { before, job, after: self })
  }

  @pass_night()
  steps
}

fn Game.pass_night(edit self) {
  claim identical(@railway.track, old @railway.track) and @railway.train == old @railway.train
  claim every piece, laid_on in @railway.track.laid {
    if @day - laid_on >= days_in_season { has_platform_near(@villages, piece) }
  }

  @day += 1
  @railway.rest_gang()
  @write_off_sour_cane()
  if not @is_over() {
    @waiting.append(cane.grow(edit @plots, @railway.track, @day))
  }

  services = @villages.map(village => @service_at(village))
  for i, service in services { @villages[i].pass_night(service) }
  settle(edit @villages, @railway.track, @day, @valley.yard())
}

fn Game.write_off_sour_cane(edit self) {
  today = @day
  for load in @waiting {
    if load.sweetness(today) == 0 { @receipts.push(Receipt { load, sacks: 0 }) }
  }

  @waiting.retain(load => load.sweetness(today) > 0)
}
