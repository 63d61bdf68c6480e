part of game

// What happens when the player ends a turn: the engine's run, the flood if it's due, and the night.
// `is_lawful_day` is the whole rule. The other claims say what a player can count on, in words of
// their own, so that a slip in that rule fails a proof.

// One step of the engine's day, with the game as it stood on either side of it.
pub data Step { before: Game, job: Job, after: Game }

// Runs the engine for a day, and goes on to the next morning. Returns the steps, to be shown.
pub fn Game.run_day(edit self) -> ignorable List<Step> {
  claim never panics
  claim terminates
  claim if old @day > 32 {
    result.is_empty() and identical(self, old self)
  } else {
    @day == old @day + 1 and is_lawful_day(old self, result, self)
  }

  // The track.
  claim only_flood_takes_track(old self, self)
  claim if old @day == 27 { @are_fords_bare() }
  claim if old @day <= 32 { @has_shed_forgotten_ages() }

  // Only a signal takes the engine out of its way, and one that it can answer is never ignored.
  claim if old @market.signal is none {
    every step in result { step.job is not :answering(_) }
  }

  claim every step in result { heeds_signal(step.before, step.job) }

  // The cane.
  claim keeps_every_load(old self, self)
  claim if old @day <= 32 { @can_build_to_every_load() }

  // The villages.
  claim shrinks_only_after_missed_market(old self, self)
  claim if old @day <= 32 { @is_old_track_settled() }
  claim leaves_ruins_alone(old self, self)
  claim if stand_apart(old @villages) { stand_apart(@villages) }

  var steps = List<Step>()
  if @is_over() { return steps }
  @market = @market_after_call()
  spec ready = self
  for _ in 0..steps_a_day {
    invariant are_lawful_steps(ready, steps)
      and identical(self, game_after(ready, steps, steps.size))
    invariant if old @market.signal is none {
      @market.signal is none and every step in steps { step.job is not :answering(_) }
    }

    invariant @has_picked_up_at_signal()
      and every step in steps { heeds_signal(step.before, step.job) }

    before = copy self
    job = @work()
    if job == :resting { break }
    steps.push(Step { before, job, after: self })
  }

  @flood_fords()
  @pass_night()
  steps
}

// Where villages will be founded in the next two days, if the track stays as it is. That depends on
// who comes and goes meanwhile. It's asked before the day's run.
pub fn Game.campsites(self) -> List<Piece> {
  // The page asks after every move, and a run is slow, since it searches the track at each step. So
  // the nights alone are played where they give the same answer. Settlers ask only which villages
  // have any families, and a missed market never takes the last. The engine has a say only if the
  // flood is due, since that spares the pieces where it stops.
  is_flood_due = @day <= flood_day < @day + 2
  var foreseen = copy self
  for _ in 0..2 {
    if foreseen.is_over() { break }
    if is_flood_due { foreseen.run_day() } else { foreseen.pass_night() }
  }

  foreseen.villages[@villages.size..].map(village => village.platform)
}

// A day is a call for passengers, these steps, the flood if it's due, and then a night. There are
// sixteen steps, unless the engine ran out of work.
pub spec fn is_lawful_day(start: Game, steps: [Step], next_morning: Game) -> Bool {
  ready = Game { ..start, market: start.market_after_call() }
  evening = game_after(ready, steps, steps.size)
  has_called(start, ready)
    and are_lawful_steps(ready, steps)
    and (steps.size == 16 or (steps.size < 16 and evening.has_nothing_to_do()))
    and any nightfall: Game {
      is_lawful_flood(evening, nightfall) and is_lawful_night(nightfall, next_morning)
    }
}

// Each step begins just where the last one ended, so nothing happens that isn't shown.
spec fn are_lawful_steps(start: Game, steps: [Step]) -> Bool {
  every i, step in steps {
    identical(step.before, game_after(start, steps, i))
      and step.job != :resting
      and is_lawful_step(step.before, step.job, step.after)
  }
}

spec fn game_after(start: Game, steps: [Step], taken: Int) -> Game {
  if 0 < taken <= steps.size { steps[taken - 1].after } else { start }
}

// Only the flood touches the track. It takes nothing away from the fords, and adds nothing.
spec fn only_flood_takes_track(before: Game, after: Game) -> Bool {
  (was, now, valley) = (before.railway.track, after.railway.track, after.valley)
  (before.day == 27 or identical(now, was)) and every piece: Piece {
    now.laid.get(piece) == was.laid.get(piece)
      or (not now.has(piece)
        and (valley.ground_at(piece.west) == :ford or valley.ground_at(piece.east) == :ford))
  }
}

// Nothing is left at a ford but what the train is standing on.
spec fn Game.are_fords_bare(self) -> Bool {
  every piece, _ in @railway.track.laid {
    if @valley.is_at_ford(piece) { @railway.train.stands_on(piece) }
  }
}

// A piece that has spent a night in the shed starts its season again.
spec fn Game.has_shed_forgotten_ages(self) -> Bool {
  every place: Piece {
    if not @railway.track.has(place) { @railway.date_at(place, @day) == @day }
  }
}

// No load that had been cut is lost or redated.
spec fn keeps_every_load(before: Game, after: Game) -> Bool {
  every load: Load {
    if load.cut_on <= before.day { after.copies_of(load) == before.copies_of(load) }
  }
}

// No load is left waiting on a plot that wouldn't take track.
spec fn Game.can_build_to_every_load(self) -> Bool {
  every load in @waiting {
    if @plots.has(load.hex) { @is_clear(load.hex) }
  }
}

// A village that has its piece shrinks only if nobody got to market, and is never emptied.
spec fn shrinks_only_after_missed_market(before: Game, after: Game) -> Bool {
  after.villages.size >= before.villages.size and every i, village in before.villages {
    if after.railway.track.has(village.platform) and after.villages[i].families < village.families {
      before.closes_market()
        and after.market.party_from(i).arrived == 0
        and after.villages[i].families > 0
    }
  }
}

// Track that has lain for a season has people living near it.
spec fn Game.is_old_track_settled(self) -> Bool {
  every piece, laid_on in @railway.track.laid {
    if @day - laid_on >= 8 {
      any village in @villages {
        village.families > 0 and village.platform.distance_to(piece) <= 2
      }
    }
  }
}

spec fn leaves_ruins_alone(before: Game, after: Game) -> Bool {
  every i, village in before.villages {
    if village.is_ruin { after.villages.get(i) == village }
  }
}

// A day keeps `stand_apart`, which speaks of ruins. This says what that means for the people.
pub proof fn families_are_never_crowded(game: Game) {
  require stand_apart(game.villages)
  claim every i, one in game.villages {
    every j, other in game.villages {
      if i < j and one.families > 0 and other.families > 0 {
        one.platform.distance_to(other.platform) > 2
      }
    }
  }
}
