part of game

// What happens between the engine's last step and the next morning.

fn Game.pass_night(edit self) {
  claim identical(@railway.track, old @railway.track) and @railway.train == old @railway.train
  claim every piece, laid_on in @railway.track.laid {
    if @day - laid_on >= days_in_season { has_platform_near(@villages, piece) }
  }

  @day += 1
  @railway.rest_gang()
  @write_off_sour_cane()
  if not @is_over() {
    @waiting.append(cane.grow(edit @plots, @railway.track, @day))
  }

  services = @villages.map(village => @service_at(village))
  for i, service in services { @villages[i].pass_night(service) }
  settle(edit @villages, @railway.track, @day, @valley.yard())
}

fn Game.write_off_sour_cane(edit self) {
  today = @day
  for load in @waiting {
    if load.sweetness(today) == 0 { @receipts.push(Receipt { load, sacks: 0 }) }
  }

  @waiting.retain(load => load.sweetness(today) > 0)
}
