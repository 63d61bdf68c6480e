// Plays years with random meddling, and compares each step of the engine with a slow, plain model
// that shares no code with the search.
import json
import random
import ./foreman
import ./game { Game, Step }
import ./hex { Hex }
import ./track { Piece }
import ./valley { Valley }

type Place = (Hex, Hex, Hex)

// A train can pass through three pegs if the outer two are far enough apart as the crow flies.
fn is_wide(one: Hex, other: Hex) -> Bool {
  (one.column - other.column).pow(2) + 3 * (one.row - other.row).pow(2) >= 12
}

// The fewest moves that take the train to each peg that it can reach.
fn distances(game: Game) -> Map<Hex, Int> {
  train = game.railway.train
  var places = Set<Place>(), found = Map<Hex, Int>(), moves = 0
  places.add((train.head, train.middle, train.tail))
  loop {
    known = copy places
    for (head, middle, tail) in known {
      for peg in [head, middle, tail] { _ = found.get_or_insert(peg, moves) }
      for piece, _ in game.railway.track.laid {
        for (from, to) in [(piece.west, piece.east), (piece.east, piece.west)] {
          if from == head and is_wide(to, middle) { places.add((to, head, middle)) }
          if from == tail and is_wide(to, middle) { places.add((middle, tail, to)) }
        }
      }
    }

    if places.size == known.size { return found }
    moves += 1
  }
}

fn check_step(step: Step) {
  (before, after) = (distances(step.before), distances(step.after))
  reachable = step.before.waiting.filter(load => before.has(load.hex))
  best = reachable.map(load => (Int(load.cut_on), before[load.hex])).min()
  yard = step.before.valley.yard()
  match step.job {
    :fetching(load) => expect best == some((Int(load.cut_on), after[load.hex] + 1))
    :loading(load) => expect best == some((Int(load.cut_on), 0))
    :going_home => {
      expect best is none or step.before.aboard.size == 3
      expect after[yard] == before[yard] - 1
    }
    :unloading(sacks) => {
      expect before[yard] == 0 and step.after.sacks() == step.before.sacks() + sacks
      expect sacks == step.before.aboard.sum(load => max(0, 10 + load.cut_on - step.before.day))
    }
    :resting => panic("resting isn't a step")
  }
}

// Lays or lifts a piece that's next to the line.
fn meddle(edit game: Game, edit rng: random.Rng) {
  near = rng.choice(game.railway.track.laid.keys()) else return
  peg = if rng.chance(0.5) { near.west } else { near.east }
  piece = Piece(peg, rng.choice(peg.neighbors()) else return)
  if game.railway.track.has(piece) {
    game.lift(piece) catch _ { return }
  } else {
    game.lay(piece) catch _ { return }
  }
}

test "the engine agrees with the model, and no load is lost or counted twice" {
  set_time_limit(120s)
  var rng = random.new(each(0..4))
  var game = Game(Valley.all[each(0..3)])
  var cut = 0
  while not game.is_over() {
    cut += game.waiting.count(load => load.cut_on == game.day)
    for _ in 0..rng.below(5) { meddle(edit game, edit rng) }
    if rng.chance(0.7) { foreman.move_track(edit game) }
    expect json.try_decode<Game>(json.encode(game)) == game
    for step in game.run_day() { check_step(step) }

    loads = game.waiting + game.aboard + game.receipts.map(receipt => receipt.load)
    expect Set.of(loads).size == loads.size and loads.count(load => load.cut_on < game.day) == cut
    expect not game.plots.any(
      (hex, plot) => plot.stage().is_standing() and game.railway.track.covers(hex)
    )
  }

  expect game.sacks() > 0
}
