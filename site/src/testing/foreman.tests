// A simple player, for tests that need a year of sensible play. Each day it lifts dead ends, and
// builds toward cane that's waiting or about to be cut.
import ../rules/game { Game }
import ../rules/hex { Hex, is_gentle }
import ../rules/route { routes_from }
import ../rules/track { Piece, Track }

pub fn play_days(edit game: Game, days: Int) {
  for _ in 0..days {
    move_track(edit game)
    game.run_day()
  }
}

pub fn move_track(edit game: Game) {
  var wanted = game.waiting.map(load => load.hex)
  for days in 1..=2 {
    for hex, plot in game.plots {
      if plot.days_to_cut == days { wanted.push(hex) }
    }
  }

  var in_use = Set.of(wanted)
  for _ in 0..6 {
    for hex in wanted { build_toward(edit game, hex, edit in_use) }
    lift_dead_end(edit game, in_use)
  }
}

fn build_toward(edit game: Game, goal: Hex, edit in_use: Set<Hex>) {
  if game.route_to(goal) is not none { return }
  pegs = survey(game, goal) else return
  for peg in pegs { in_use.add(peg) }
  for i in 2..pegs.size {
    game.lay(Piece(pegs[i - 1], pegs[i])) catch _ { return }
  }
}

// The shortest new line to the goal. Its first two pegs are on track that the train can reach.
fn survey(game: Game, goal: Hex) -> List<Hex>? {
  var lines = Deque<List<Hex>>()
  for route in routes_from(game.railway.track, game.railway.train) {
    lines.push_back([route.end().middle, route.end().tail])
  }

  var seen = Set<(Hex, Hex)>()
  while lines.pop_front() is some(line) {
    (from, end) = (line[line.size - 2], line[line.size - 1])
    if end == goal { return line }
    for next in end.neighbors() {
      if is_gentle(from, end, next)
          and (next == goal or is_open(game, next))
          and not seen.has((end, next)) {
        seen.add((end, next))
        lines.push_back(line + [next])
      }
    }
  }

  none
}

fn is_open(game: Game, hex: Hex) -> Bool {
  game.valley.ground_at(hex)?.can_bear_track() == true
    and game.plots.get(hex)?.stage().is_standing() != true
}

// The pieces at the mill and at platforms are spared.
fn lift_dead_end(edit game: Game, in_use: Set<Hex>) {
  track = copy game.railway.track
  for piece, _ in track.laid {
    is_spared = game.villages.any(village => village.platform == piece)
    if is_spared or piece.touches(game.valley.yard()) { continue }
    if [piece.west, piece.east].any(peg => is_dead_end(track, peg) and not in_use.has(peg)) {
      game.lift(piece) catch _ { continue }
      return
    }
  }
}

fn is_dead_end(track: Track, peg: Hex) -> Bool {
  exits = track.exits(peg)
  not exits.any(from => exits.any(to => is_gentle(from, peg, to)))
}
