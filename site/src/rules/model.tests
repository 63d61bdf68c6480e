// Plays years with random meddling, and compares each step of the engine with a slow, plain model
// that shares no code with the search.
import json
import random
import ../testing/foreman
import ../testing/fumbler
import ./game { Game, Step }
import ./hex { Hex }
import ./market { Party }
import ./track { Piece }
import ./valley { Valley }

type Position = (Hex, Hex, Hex)

// A train can pass through three pegs if the outer two are far enough apart as the crow flies.
fn is_wide(one: Hex, other: Hex) -> Bool {
  (one.column - other.column).pow(2) + 3 * (one.row - other.row).pow(2) >= 12
}

// The fewest moves that take the train to each position that it can reach, nearest first.
fn moves_to_positions(game: Game) -> Map<Position, Int> {
  train = game.railway.train
  var positions = Map<Position, Int>(), moves = 0
  positions[(train.head, train.middle, train.tail)] = 0
  loop {
    known = positions.keys()
    moves += 1
    for (head, middle, tail) in known {
      for piece, _ in game.railway.track.laid {
        for (from, to) in [(piece.west, piece.east), (piece.east, piece.west)] {
          if from == head and is_wide(to, middle) {
            _ = positions.get_or_insert((to, head, middle), moves)
          }

          if from == tail and is_wide(to, middle) {
            _ = positions.get_or_insert((middle, tail, to), moves)
          }
        }
      }
    }

    if positions.size == known.size { return positions }
  }
}

// The fewest moves that take the train to each peg that it can reach.
fn distances(game: Game) -> Map<Hex, Int> {
  var found = Map<Hex, Int>()
  for position, moves in moves_to_positions(game) {
    for peg in [position.0, position.1, position.2] { _ = found.get_or_insert(peg, moves) }
  }

  found
}

fn moves_onto(game: Game, piece: Piece) -> Int? {
  for position, moves in moves_to_positions(game) {
    if Piece(position.0, position.1) == piece or Piece(position.1, position.2) == piece {
      return moves
    }
  }

  none
}

// The village whose signal the engine has to answer.
fn summons(game: Game) -> Size? {
  village = try game.market.signal
  _ = try moves_onto(game, game.villages[village].platform)
  if game.market.parties.sum(party => party.aboard) < 8 { village } else { none }
}

// Sets down and picks up passengers one at a time, where the train stands in this game.
fn call(edit parties: List<Party>, game: Game) {
  is_at_yard = distances(game).get(game.valley.yard()) == 0
  if is_at_yard { set_down(edit parties) }
  for i in 0..parties.size {
    if moves_onto(game, game.villages[i].platform) != 0 { continue }
    while parties[i].waiting > 0 and parties.sum(party => party.aboard) < 8 {
      was = parties[i]
      parties[i] = Party { ..was, waiting: was.waiting - 1, aboard: was.aboard + 1 }
    }
  }

  if is_at_yard { set_down(edit parties) }
}

fn set_down(edit parties: List<Party>) {
  parties = parties.map(was => Party { ..was, aboard: 0, arrived: was.arrived + was.aboard })
}

fn check_step(step: Step) {
  (before, after) = (distances(step.before), distances(step.after))
  reachable = step.before.waiting.filter(load => before.has(load.hex))
  best = reachable.map(load => (Int(load.cut_on), before[load.hex])).min()
  yard = step.before.valley.yard()
  must_unload = before.get(yard) == 0 and not step.before.aboard.is_empty()
  expect (step.job is :unloading(_)) == must_unload
  if not must_unload and summons(step.before) is some(village) {
    expect step.job == :answering(village)
  }

  match step.job {
    :fetching(load) => expect best == some((Int(load.cut_on), after[load.hex] + 1))
    :loading(load) => expect best == some((Int(load.cut_on), 0))
    :answering(village) => {
      platform = step.before.villages[village].platform
      expect summons(step.before) == village
      expect moves_onto(step.before, platform) == moves_onto(step.after, platform).map(n => n + 1)
    }
    :going_home => {
      expect best is none or step.before.aboard.size == 3
      expect after[yard] == before[yard] - 1
    }
    :unloading(sacks) => {
      expect before[yard] == 0 and step.after.sacks() == step.before.sacks() + sacks
      expect sacks == step.before.aboard.sum(load => max(0, 10 + load.cut_on - step.before.day))
    }
    :resting => panic("resting isn't a step")
  }
}

const fords = [
  (Valley.sweetwater, Hex(16, 2)),
  (Valley.sweetwater, Hex(16, 6)),
  (Valley.heron_lake, Hex(18, 4)),
  (Valley.dragons_back, Hex(3, 3)),
  (Valley.dragons_back, Hex(7, 1)),
]

fn is_washed_out(evening: Game, piece: Piece) -> Bool {
  evening.day == 27
    and [piece.west, piece.east].any(peg => fords.has((evening.valley, peg)))
    and moves_onto(evening, piece) != 0
}

fn check_track(start: Game, steps: [Step], morning: Game) {
  evening = steps.last()?.after else start
  var left = copy start.railway.track.laid
  left.retain((piece, _) => not is_washed_out(evening, piece))
  expect morning.railway.track.laid == left
  expect morning.washed_out == start.washed_out + start.railway.track.laid.size - left.size
}

// Nothing moves overnight, so the morning's track and train are those that the night's people had.
fn check_people(start: Game, steps: [Step], morning: Game) {
  var parties = copy start.market.parties
  call(edit parties, start)
  for step in steps {
    expect step.before.market.parties == parties
    call(edit parties, step.after)
    expect step.after.market.parties == parties
  }

  is_closing = [12, 16, 20, 24, 28, 32].has(start.day)
  for i, was in copy parties {
    is_stranded = not morning.railway.track.has(start.villages[i].platform)
    waiting = if is_closing or is_stranded { 0 } else { was.waiting }
    aboard = if is_closing { 0 } else { was.aboard }
    parties[i] = Party { ..was, waiting, aboard, missed: was.sent - was.arrived - waiting - aboard }
  }

  for i, village in start.villages {
    party = parties.get(i) else Party {}
    var families = Int(village.families)
    if not morning.railway.track.has(village.platform) {
      if families > 0 { families -= 1 }
    } else if is_closing and families == 0 {
      is_served = moves_onto(morning, village.platform) is not none
        and distances(morning).has(start.valley.yard())
      if is_served and not village.is_ruin { families = 1 }
    } else if is_closing and party.sent > 0 {
      if party.missed == 0 and families < 6 { families += 1 }
      if party.missed == party.sent and families > 1 { families -= 1 }
    }

    expect morning.villages[i].families == families
  }

  if [10, 14, 18, 22, 26, 30].has(morning.day) {
    parties =
      morning.villages.map(village => Party { sent: village.families, waiting: village.families })
  }

  expect morning.market.parties == parties
  is_still_wanted = start.market.signal is some(village) and parties[village].waiting > 0
  expect morning.market.signal == if is_still_wanted { start.market.signal } else { none }
}

// Raises or moves the signal at random, or lowers it.
fn meddle_with_signal(edit game: Game, edit rng: random.Rng) {
  village = rng.below(game.villages.size + 1)
  game.set_signal(if game.market.party_from(village).waiting > 0 { village } else { none })
}

test "the engine agrees with the model, and no load is lost or counted twice" {
  set_time_limit(120s)
  has_signals = each(false, true)
  var rng = random.new(each(0..4))
  var game = Game(Valley.all[each(0..3)])
  var cut = 0, sent = 0
  while not game.is_over() {
    cut += game.waiting.count(load => load.cut_on == game.day)
    for _ in 0..rng.below(5) { fumbler.click_beside_line(edit game, edit rng) }
    if rng.chance(0.7) { foreman.move_track(edit game) }
    if has_signals and rng.chance(0.7) { meddle_with_signal(edit game, edit rng) }
    expect json.try_decode<Game>(json.encode(game)) == game
    if game.day >= 10 and game.day % 4 == 2 {
      sent += game.villages.sum(village => village.families)
    }

    start = copy game
    steps = game.run_day()
    for step in steps { check_step(step) }
    check_track(start, steps, game)
    check_people(start, steps, game)

    loads = game.waiting + game.aboard + game.receipts.map(receipt => receipt.load)
    expect Set.of(loads).size == loads.size and loads.count(load => load.cut_on < game.day) == cut
    expect not game.plots.any(
      (hex, plot) => plot.stage().is_standing() and game.railway.track.covers(hex)
    )
  }

  expect game.sacks() > 0 and game.market.arrived() + game.market.missed() == sent
}
