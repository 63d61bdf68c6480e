part of game

// What happens between the engine's last step and the next morning.

fn Game.pass_night(edit self) {
  claim is_lawful_night(old self, self)

  // No load that had been cut is lost or redated overnight.
  claim every load: Load {
    if load.cut_on != @day { @copies_of(load) == (old self).copies_of(load) }
  }

  claim every piece, laid_on in @railway.track.laid {
    if @day - laid_on >= days_in_season { has_platform_near(@villages, piece) }
  }

  @day += 1
  @railway.rest_gang()
  @write_off_sour_cane()
  if not @is_over() {
    @waiting.append(cane.grow(edit @plots, @railway.track, @day))
  }

  services = @villages.map(village => @service_at(village))
  for i, service in services { @villages[i].pass_night(service) }
  settle(edit @villages, @railway.track, @day, @valley.yard())
}

fn Game.write_off_sour_cane(edit self) {
  today = @day
  for load in @waiting {
    if load.sweetness(today) == 0 { @receipts.push(Receipt { load, sacks: 0 }) }
  }

  @waiting.retain(load => load.sweetness(today) > 0)
}

pub spec fn is_lawful_night(evening: Game, morning: Game) -> Bool {
  morning.day == evening.day + 1
    and morning.valley == evening.valley
    and has_rested(evening.railway, morning.railway)
    and has_cane_aged(evening, morning)
}

// Nothing moves, and the gang starts afresh. So a piece that's in the shed loses its age.
spec fn has_rested(evening: Railway, morning: Railway) -> Bool {
  identical(morning.track, evening.track)
    and morning.train == evening.train
    and morning.lays_left() == 5
    and morning.lifts_left() == 5
}

// A load stays where it is, unless that was its tenth night in the field. Cane grows and is cut on
// every night but the year's last.
spec fn has_cane_aged(evening: Game, morning: Game) -> Bool {
  track = evening.railway.track
  kept = evening.waiting.filter(load => morning.day - load.cut_on < 10)
  sour = evening.waiting.filter(load => morning.day - load.cut_on >= 10)
  morning.aboard == evening.aboard
    and morning.receipts == evening.receipts + sour.map(load => Receipt { load, sacks: 0 })
    and if morning.day > 32 {
      morning.waiting == kept and identical(morning.plots, evening.plots)
    } else {
      morning.waiting.size >= kept.size
        and morning.waiting[..kept.size] == kept
        and is_harvest(evening.plots, track, morning.day, morning.waiting[kept.size..])
        and has_grown(evening.plots, track, morning.plots)
    }
}
