part of game

// What happens between the engine's last step and the next morning, apart from the flood.

fn Game.pass_night(edit self) {
  proved require not @is_over()
  claim never panics
  claim is_lawful_night(old self, self)

  // No load that had been cut is lost or redated overnight.
  claim every load: Load {
    if load.cut_on != @day { @copies_of(load) == (old self).copies_of(load) }
  }

  // A load that could still be fetched and make sugar is never written off.
  claim every load in old @waiting {
    if load.sweetness(@day) > 0 and @is_clear(load.hex) { @waiting.has(load) }
  }

  // `run_day` makes these two claims as well. Its proof needs them shown for the night first.
  claim @can_build_to_every_load()
  claim if stand_apart(old @villages) { stand_apart(@villages) }

  @market.pass_night(@villages, @railway.track, @is_market_closing())
  @move_families()
  @day += 1
  @railway.rest_gang()
  @age_cane()
  @admit_settlers()
  if market_opening(@day) == @day { @market.open(@villages) }
}

fn Game.is_market_closing(self) -> Bool { market_closing(@day) == @day }

// Families come and go by the market that closes tonight, or leave if their piece is gone.
fn Game.move_families(edit self) {
  claim identical(self, Game { ..old self, villages: @villages })
  claim @villages.size == old @villages.size and every i, village in old @villages {
    has_fared(old self, i, @villages[i]) and @villages[i].is_ruin == village.is_ruin
  }

  claim if stand_apart(old @villages) { stand_apart(@villages) }

  services = @villages.map(village => @service_at(village))
  for i, service in services {
    invariant @villages.size == old @villages.size
    invariant every done in 0..i { has_fared(old self, done, @villages[done]) }
    invariant every done in 0..i { @villages[done].is_ruin == (old @villages)[done].is_ruin }
    invariant every next in i..@villages.size { @villages[next] == (old @villages)[next] }

    turnout = if @is_market_closing() { @market.party_from(i).turnout() } else { none }
    @villages[i].pass_night(service, turnout)
  }
}

// Grows the cane, writes off the loads that are lost, and adds the morning's cut.
fn Game.age_cane(edit self) {
  proved require every load in @waiting { load.cut_on < @day }
  claim has_cane_aged(old self, self)
  claim every load: Load {
    if load.cut_on != @day { @copies_of(load) == (old self).copies_of(load) }
  }

  cut = if @is_over() { List<Load>() } else { cane.grow(edit @plots, @railway.track, @day) }
  @write_off_loads()
  @waiting.append(cut)
}

fn Game.write_off_loads(edit self) {
  spec written_off = (old @waiting).filter(load => is_written_off(load, old @day, old @plots))
  claim @receipts == old @receipts + written_off.map(load => Receipt { load, sacks: 0 })
  claim @waiting == (old @waiting).filter(load => not is_written_off(load, @day, @plots))

  for load in @waiting {
    if load.is_due_for_write_off(@day, @plots) { @receipts.push(Receipt { load, sacks: 0 }) }
  }

  @waiting = @waiting.filter(load => not load.is_due_for_write_off(@day, @plots))
}

// Founds new villages, which makes ruins of the empty ones near them.
fn Game.admit_settlers(edit self) {
  claim have_settlers_come(old self, self)
  claim if stand_apart(old @villages) { stand_apart(@villages) }

  known = @villages.size
  settle(edit @villages, @railway.track, @day, @valley.yard())
  newcomers: List<Village> = @villages[known..]
  leave_to_ruin(edit @villages, newcomers)
}

pub spec fn is_lawful_night(evening: Game, morning: Game) -> Bool {
  morning.day == evening.day + 1
    and morning.valley == evening.valley
    and morning.washed_out == evening.washed_out
    and has_rested(evening.railway, morning.railway)
    and has_cane_aged(evening, morning)
    and have_people_settled(evening, morning)
    and has_market_gone_on(evening, morning)
}

spec fn has_market_gone_on(evening: Game, morning: Game) -> Bool {
  if morning.day is 10 | 14 | 18 | 22 | 26 | 30 {
    has_opened(evening.market, morning.market, morning.villages)
  } else {
    track = evening.railway.track
    have_missed(evening.market, morning.market, evening.villages, track, evening.closes_market())
  }
}

spec fn Game.closes_market(self) -> Bool { @day is 12 | 16 | 20 | 24 | 28 | 32 }

// Nothing moves, and the gang starts afresh. So a piece that's in the shed loses its age.
spec fn has_rested(evening: Railway, morning: Railway) -> Bool {
  identical(morning.track, evening.track)
    and morning.train == evening.train
    and morning.lays_left() == 5
    and morning.lifts_left() == 5
    and every place: Piece { morning.had_this_morning(place) == morning.track.has(place) }
}

// Whether that was the load's tenth night in the field, or new cane now stands on its plot. This
// states the rule apart from `Load.is_due_for_write_off`, which is proved against it.
spec fn is_written_off(load: Load, morning: Day, plots: Map<Hex, Plot>) -> Bool {
  morning - load.cut_on >= 10 or (plots.get(load.hex) is some(plot) and 15 - plot.days_to_cut >= 6)
}

// A load stays where it is, unless it's written off. Cane grows and is cut on every night but the
// year's last.
spec fn has_cane_aged(evening: Game, morning: Game) -> Bool {
  track = evening.railway.track
  kept = evening.waiting.filter(load => not is_written_off(load, morning.day, morning.plots))
  written_off = evening.waiting.filter(load => is_written_off(load, morning.day, morning.plots))
  morning.aboard == evening.aboard
    and morning.receipts == evening.receipts + written_off.map(load => Receipt { load, sacks: 0 })
    and if morning.day > 32 {
      morning.waiting == kept and identical(morning.plots, evening.plots)
    } else {
      morning.waiting.size >= kept.size
        and morning.waiting[..kept.size] == kept
        and is_harvest(evening.plots, track, morning.day, morning.waiting[kept.size..])
        and has_grown(evening.plots, track, morning.plots)
    }
}

spec fn have_people_settled(evening: Game, morning: Game) -> Bool {
  morning.villages.size >= evening.villages.size
    and (every i in 0..evening.villages.size { has_fared(evening, i, morning.villages[i]) })
    and have_settlers_come(evening, morning)
}

spec fn have_settlers_come(evening: Game, morning: Game) -> Bool {
  (track, known) = (morning.railway.track, evening.villages.size)
  morning.villages.size >= known
    and (every i in 0..known {
      morning.villages[i].is_ruin == is_left_to_ruin(evening, morning, i)
    })
    and (every i in known..morning.villages.size {
      is_well_founded(morning.villages, i, track, morning.day, morning.valley.yard())
    })
    and every piece, laid_on in track.laid {
      if morning.day - laid_on >= 8 { has_families_near(morning.villages, piece) }
    }
}

// Whether this village was a ruin already, or is empty and has had a new one built within two pegs.
spec fn is_left_to_ruin(evening: Game, morning: Game, index: Int) -> Bool {
  before = evening.villages.get(index) else return false
  after = morning.villages.get(index) else return false
  before.is_ruin
    or (after.families == 0 and any i in evening.villages.size..morning.villages.size {
      morning.villages[i].platform.distance_to(after.platform) <= 2
    })
}

// Families come and go when a market closes. On other nights, one leaves if the piece is gone.
spec fn has_fared(evening: Game, index: Int, after: Village) -> Bool {
  before = evening.villages.get(index) else return false
  families = if evening.closes_market() or not evening.railway.track.has(before.platform) {
    evening.families_after_market(before, evening.market.party_from(index))
  } else {
    before.families
  }

  after.platform == before.platform
    and after.families == families
    and after.cottages == max(before.cottages, families)
}

spec fn Game.families_after_market(self, village: Village, party: Party) -> Int {
  if not @railway.track.has(village.platform) {
    max(village.families - 1, 0)
  } else if village.families == 0 {
    if not village.is_ruin and @serves(village.platform) { 1 } else { 0 }
  } else if party.sent > 0 and party.arrived == party.sent {
    min(village.families + 1, 6)
  } else if party.sent > 0 and party.arrived == 0 {
    max(village.families - 1, 1)
  } else {
    village.families
  }
}
