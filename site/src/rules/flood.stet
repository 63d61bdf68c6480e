part of game

// What the river does on one night of the year, before anything else happens that night.

fn Game.flood_fords(edit self) {
  claim is_lawful_flood(old self, self)

  if @day != flood_day { return }
  on_the_ground = @railway.track.laid.size
  @railway.wash_out(@valley)
  @washed_out = on_the_ground - @railway.track.laid.size
}

// The train is never left on bare ground, so the pieces under it are spared.
pub spec fn Game.flood_would_take(self, piece: Piece) -> Bool {
  @railway.track.has(piece)
    and (@valley.ground_at(piece.west) == :ford or @valley.ground_at(piece.east) == :ford)
    and not @railway.train.stands_on(piece)
}

// On day 27, those pieces go back to the shed and are counted. The rest keep their dates.
spec fn is_lawful_flood(before: Game, after: Game) -> Bool {
  if before.day != 27 { return identical(after, before) }
  (was, now) = (before.railway.track, after.railway.track)
  identical(after, Game { ..before, railway: after.railway, washed_out: after.washed_out })
    and after.railway.train == before.railway.train
    and after.washed_out == now.in_shed - was.in_shed
    and every piece: Piece {
      now.laid.get(piece) == if before.flood_would_take(piece) { none } else { was.laid.get(piece) }
    }
}
