// A year in one valley, and what the player may do in a turn. day.stet has what happens afterward.
import json { Json }
import ./calendar { Day, days_in_year, flood_day, is_market_open, market_closing, market_opening }
import ./cane { Load, Plot, are_plots_of, has_grown, is_harvest }
import ./dispatch { Errand, choose_errand }
import ./hex { Hex }
import ./market { Market, Party, has_opened, have_missed, is_lawful_call, seats }
import ./railway { Railway }
import ./refusal { Refusal }
import ./route {
  Route, can_follow, first_move_is_nearer, is_nearer, is_on_the_way_onto, is_out_of_reach,
  is_shortest_way, is_shortest_way_onto, routes_from,
}
import ./track { Piece, PieceCount }
import ./train { is_move }
import ./valley { Valley }
import ./village {
  Service, Village, has_families_near, is_well_founded, leave_to_ruin, settle, stand_apart,
}

part day, engine, flood, night

pub const wagons = 3

// A load that has been milled or written off. One that was written off made no sacks, and nor did
// one that lost all its sweetness on a wagon.
pub data Receipt { load: Load, sacks: Int }

// `washed_out` is the number of pieces that this year's flood took, once it has come.
// A saved game that breaks one of these claims is refused when it's read.
pub type Game {
  pub readonly valley: Valley,
  pub readonly day: Day,
  pub readonly railway: Railway,
  pub readonly plots: Map<Hex, Plot>,
  pub readonly waiting: List<Load>,
  pub readonly aboard: List<Load> = [],
  pub readonly receipts: List<Receipt> = [],
  pub readonly villages: List<Village> = [],
  pub readonly market: Market = Market(),
  pub readonly washed_out: PieceCount = 0,
}
  claim @aboard.size <= wagons
  claim are_plots_of(@valley, @plots)
  claim @railway.is_up_to_date(@day)
  claim every load in @waiting { load.cut_on <= @day }
  claim every load in @aboard { load.cut_on <= @day }
  claim every receipt in @receipts { receipt.load.cut_on <= @day and 0 <= receipt.sacks <= 10 }
  claim every village in @villages { village.families <= village.cottages }
  claim every village in @villages {
    if village.is_ruin { village.families == 0 }
  }
  claim @market.parties.size <= @villages.size
  claim every party in @market.parties {
    if party.is_under_way() { is_market_open(@day) }
  }
  // No load waits twice.
  // allow(slow-guard): a whole year has fewer than a hundred loads.
  claim every later in 0..@waiting.size {
    every earlier in 0..later { @waiting[earlier] != @waiting[later] }
  }
  // A piece gets another village only once the last is in ruins.
  // allow(slow-guard): a year has time for only a hundred or so.
  claim every later in 0..@villages.size {
    every earlier in 0..later {
      @villages[earlier].is_ruin or @villages[earlier].platform != @villages[later].platform
    }
  }

pub Game is Json

pub fn Game.new(valley: Valley) -> Game {
  claim result.valley == valley and result.day == 1
  claim result.aboard.is_empty() and result.receipts.is_empty() and result.villages.is_empty()
  claim result.market.parties.is_empty() and result.market.earlier.is_empty()
  claim result.washed_out == 0
  claim every load in result.waiting { load.cut_on == 1 }
  claim every place: Piece { result.railway.date_at(place, 1) == 1 }

  railway = Railway(valley.yard())
  var plots = cane.plant(valley)
  waiting = cane.grow(edit plots, railway.track, 1)
  Game { valley, day: 1, railway, plots, waiting }
}

pub fn Game.is_over(self) -> Bool { @day > days_in_year }

pub fn Game.sacks(self) -> Int { @receipts.sum(receipt => receipt.sacks) }

// How often this load, with its plot, grower and date, is in the fields, the wagons or the books.
pub spec fn Game.copies_of(self, load: Load) -> Int {
  @waiting.count(other => other == load)
    + @aboard.count(other => other == load)
    + @receipts.count(receipt => receipt.load == load)
}

// The rule that `lay` is proved against. It's stated apart from `lay`, with its numbers spelled
// out, so that one slip can't change both. So `lay` mustn't call it or `is_clear`, and it mustn't
// use the constants. It isn't a spec, as `can_lift` is, only because the advice asks it too.
pub fn Game.can_lay(self, piece: Piece) -> Bool {
  @day <= 32 and @is_clear(piece.west) and @is_clear(piece.east) and @railway.can_lay(piece)
}

// Whether the ground at this peg would take track today.
pub fn Game.is_clear(self, hex: Hex) -> Bool {
  @valley.ground_at(hex) is some(:grass | :yard | :ford)
    or (@plots.get(hex) is some(plot) and plot.stage() is :stubble | :shoots)
}

pub spec fn Game.can_lift(self, piece: Piece) -> Bool { @day <= 32 and @railway.can_lift(piece) }

// Whether nothing has changed but which places have track.
pub spec fn Game.has_only_moved_track(self, before: Game) -> Bool {
  @valley == before.valley
    and @day == before.day
    and identical(@plots, before.plots)
    and @waiting == before.waiting
    and @aboard == before.aboard
    and @receipts == before.receipts
    and @villages == before.villages
    and @market == before.market
    and @washed_out == before.washed_out
    and @railway.is_same_day_as(before.railway, @day)
}

pub fn Game.lay(edit self, piece: Piece) {
  claim succeeds == (old self).can_lay(piece)
  claim if fails { identical(self, old self) } else { @railway.track.has(piece) }
  claim every other: Piece {
    other == piece or @railway.track.has(other) == (old @railway).track.has(other)
  }

  claim @has_only_moved_track(old self)

  // On clear ground, a lay that the day's allowance rules out says so, whatever is in the shed.
  claim if @day <= 32 and @is_clear(piece.west) and @is_clear(piece.east) {
    if (old @railway).is_beyond_allowance(piece) { fails Refusal.no_lays_left }
  }

  // The player is told to lift a piece first only if any that's not under the train would do.
  claim if fails Refusal.shed_empty {
    @railway.track.in_shed == 0 and every other, _ in @railway.track.laid {
      if not @railway.train.stands_on(other) {
        after_lifting(self, other) returns lifted and lifted.can_lay(piece)
      }
    }
  }

  if @is_over() { fail Refusal.year_over }
  @check_ground(piece.west)
  @check_ground(piece.east)
  @railway.lay(piece, @day)
}

fn after_lifting(take game: Game, piece: Piece) -> Game {
  game.lift(piece)
  game
}

fn Game.check_ground(self, hex: Hex) {
  ground = @valley.ground_at(hex) else fail Refusal.rough_ground
  if not ground.can_bear_track() { fail Refusal.rough_ground }
  if @plots.get(hex) is some(plot) and plot.stage().is_standing() { fail Refusal.standing_cane }
}

pub fn Game.lift(edit self, piece: Piece) {
  claim if old @railway.train.stands_on(piece) { fails }
  claim succeeds == (old self).can_lift(piece)
  claim if fails { identical(self, old self) } else { not @railway.track.has(piece) }
  claim every other: Piece {
    other == piece or @railway.track.has(other) == (old @railway).track.has(other)
  }

  claim @has_only_moved_track(old self)

  if @is_over() { fail Refusal.year_over }
  @railway.lift(piece)
}

pub fn Game.set_signal(edit self, village: Size?) {
  claim never panics
  claim terminates
  claim succeeds == @market.can_signal(village)
  claim @market.signal == if succeeds { village } else { old @market.signal }
  claim @market.parties == old @market.parties and @market.earlier == old @market.earlier
  claim identical(self, Game { ..old self, market: @market })

  @market.set_signal(village)
}

// The pieces that the train can get onto.
pub fn Game.usable_track(self) -> Set<Piece> {
  claim every piece: Piece {
    result.has(piece) == (@railway.track.has(piece) and @can_get_onto(piece))
  }

  routes = routes_from(@railway.track, @railway.train)
  Set.of(
    @railway.track.laid.keys().filter(piece => routes.any(route => route.end().stands_on(piece)))
  )
}

pub spec fn Game.can_get_onto(self, piece: Piece) -> Bool {
  any way: Route {
    can_follow(@railway.track, @railway.train, way) and way.end().stands_on(piece)
  }
}

// A village is served if the train can get both to its platform and to the mill.
pub spec fn Game.serves(self, platform: Piece) -> Bool {
  @railway.track.has(platform)
    and @can_get_onto(platform)
    and not is_out_of_reach(@railway.track, @railway.train, @valley.yard())
}

pub fn Game.service_at(self, village: Village) -> Service {
  claim (result == :lifted) == not @railway.track.has(village.platform)
  claim (result == :served) == @serves(village.platform)

  if not @railway.track.has(village.platform) { return :lifted }
  is_served = @usable_track().has(village.platform) and @route_to(@valley.yard()) is not none
  if is_served { :served } else { :cut_off }
}

pub fn Game.families_served(self) -> Int {
  @villages.filter(village => @service_at(village) == :served).sum(village => village.families)
}

// How many families this village would gain if the market closed now. A loss is -1.
pub fn Game.change_at_closing(self, index: Size) -> Int {
  require index < @villages.size
  claim @villages[index].families + result
    == @families_after_market(@villages[index], @market.party_from(index))

  village = @villages[index]
  turnout = @market.party_from(index).turnout()
  Int(village.families_by_morning(@service_at(village), turnout)) - village.families
}
