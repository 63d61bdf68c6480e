// Reads the drawing back. A peg is at x = 54 + 42 × column, and y = 66 + 73 × row.
import json
import random
import test_tabs { BrowserTab, css, open_tab, wait }
import ../rules/hex { Hex }
import ../rules/orders
import ../rules/track { Piece }
import ../rules/valley { Valley }
import ../rules/village { Village }
import ../testing/foreman
import ../testing/fumbler
import ../testing/games { first_line_on, long_line_on, patience, run_until, signal_each_market }
import ../testing/old_saves { day_11_before_ruins }
import ../testing/tabs { open_game, open_save, run_days }
import ./geometry { middle_of }
import ./joints { all_spans }

with test_tabs

test "each plot is drawn at its stage of growth" {
  tab = open_tab("/")
  expect tab.count(css(".plot.stubble")) == 6 and tab.count(css(".plot.shoots")) == 8
  expect tab.count(css(".plot.tall")) == 12 and tab.count(css(".plot.ripe")) == 6
}

test "two fences part Hana's field from Amara's at Heron Lake" {
  tab = open_game(Game(:heron_lake))
  for middle in ["411.0,613.5", "432.0,650.0"] {
    expect tab.count(css(".fence[transform^='translate({middle})']")) == 1
  }
}

test "in each valley, there's a fence just where one grower's plot meets another's" {
  game = Game(Valley.all[each(0..3)])
  tab = open_game(game)
  var borders = Set<Text>()
  for hex, plot in game.plots {
    for other, neighbor in game.plots {
      if hex.is_beside(other) and plot.grower != neighbor.grower {
        borders.add(middle_of(Piece(hex, other)).translation())
      }
    }
  }

  expect tab.count(css(".fence")) == borders.size and borders.size > 0
  for border in borders { expect tab.count(css(".fence[transform^='{border}']")) == 1 }
}

test "a curve's rails run from the middle of one piece to the middle of the next" {
  var game = Game(:sweetwater)
  game.lay(Piece(Hex(8, 4), Hex(9, 3)))
  rails = open_game(game).attribute(css(".rails.curve"), "d")
  expect rails == "M348.0,363.0 Q392.9,363.0 415.3,324.0 M348.0,353.0 Q387.1,353.0 406.7,319.0"
}

test "a switch that the train has no room to back into is gray from where it leaves the line" {
  var game = Game(:sweetwater)
  game.lay(Piece(Hex(6, 4), Hex(5, 5)))
  expect open_game(game).count(css(".rails.curve.cut-off")) == 1
}

test "in any tangle, rails are gray just where they run onto a piece that the train can't use" {
  var rng = random.new(each(0..16))
  var game = Game(:sweetwater)
  for _ in 0..3 {
    for _ in 0..4 { fumbler.click_beside_line(edit game, edit rng) }
    game.run_day()
  }

  usable = game.usable_track()
  beyond = game.railway.track.laid.keys().filter(piece => not usable.has(piece)).map(middle_of)
  tab = open_game(game)
  for span in all_spans(game.railway.track) {
    is_gray = tab.count(css(".bed.cut-off[d='{span.curve.path()}']")) == 1
    expect is_gray == (beyond.has(span.curve.from) or beyond.has(span.curve.to))
  }

  gray_beds = tab.count(css(".bed.cut-off"))
  expect tab.count(css(".sleepers.cut-off")) == gray_beds
  expect tab.count(css(".rails.cut-off")) == gray_beds
}

test "a platform stands by its own piece, and its people ask for a train if none can come" {
  var game = Game(:sweetwater)
  game.lay(Piece(Hex(7, 5), Hex(9, 5)))
  run_until(edit game, 9)
  tab = open_game(game)
  expect tab.attribute(css(".platform"), "transform")?.starts_with("translate(390.0,431.0)") == true
  expect tab.texts(css(".plea")) == ["Where's our train?"]
  expect tab.texts(css(".standing")) == ["Patience, 2 families no trains"]
}

test "a load that has been picked up shows on a wagon, and not in the field" {
  var game = Game(:sweetwater)
  game.lay(Piece(Hex(8, 4), Hex(10, 4)))
  for _ in 0..3 { _ = game.work() }
  tab = open_game(game)
  expect tab.attribute(css(".load"), "transform") == "translate(516.0,285.0)"
  expect tab.count(css(".wagon.full")) == 1
  expect tab.has_text(css(".wagons-full"), "1 of 3 wagons full.")
}

test "in an older save, a load's peg doesn't glow if new cane stands round it" {
  tab = open_save(day_11_before_ruins)
  expect tab.count(css(".load")) == 20 and tab.count(css(".beacon")) == 12
}

test "on day 31, only tomorrow's cuts are counted down" {
  expect open_game(first_line_on(31)).texts(css(".countdown")) == ["1 day", "1 day"]
}

// Whether the gang could lay track to this peg, if it had a piece to spare.
fn takes_track(game: Game, hex: Hex) -> Bool {
  hex.neighbors().any(
    side => orders.first_refusal(orders.preview(game, [Piece(hex, side)])) is none
      | some(:shed_empty)
  )
}

test "all year, each countdown comes true, and a peg glows if track can be laid to its load" {
  set_time_limit(120s)
  var game = Game(Valley.all[each(0..3)])
  foreman.play_days(edit game, 4)
  tab = open_game(game)
  while not game.is_over() {
    run_days(tab, 1)
    game.run_day()

    wanted =
      game.waiting.filter(load => game.route_to(load.hex) is none and takes_track(game, load.hex))
    expect tab.count(css(".beacon")) == wanted.size
    for load in wanted {
      expect tab.count(css("[transform='{peg_of(load.hex).translation()}'] > .beacon")) == 1
    }

    var later = copy game
    run_until(edit later, later.day + 3)
    coming = later.waiting.filter(load => load.cut_on > game.day)
    expect tab.count(css(".countdown")) == coming.size
    for load in coming {
      expect tab.texts(css(".countdown[transform='{peg_of(load.hex).translation()}']"))
        == [(load.cut_on - game.day).with_noun("day", "days")]
    }
  }
}

test "passengers stand on their own platform, and the signal is by the village that has it" {
  var game = first_line_on(10)
  game.set_signal(patience)
  tab = open_game(game)
  for x in ["344.0", "352.0"] {
    expect tab.count(css(".traveler[transform='translate({x},340.0)']")) == 1
  }

  expect tab.attribute(css(".signal"), "transform")?.starts_with("translate(368.0,338.0)") == true
  tab.click("Lower the signal at Patience")
  expect tab.count(css(".signal")) == 0 and tab.count(css(".traveler")) == 2
}

// How many passengers are drawn waiting and riding, and how many signals.
fn drawn(tab: BrowserTab) -> List<Int> {
  [tab.count(css(".traveler")), tab.count(css(".coach .rider")), tab.count(css(".signal"))]
}

test "passengers board and get down, and the signal drops, as the playback gets there" {
  set_time_limit(120s)
  var game = long_line_on(10)
  game.set_signal(patience)
  tab = open_game(game)
  var story = List<(List<Int>, Text)>()
  tab.click("Run the engine")
  while tab.is_visible("Skip to morning") {
    wait(120ms)
    scene = (drawn(tab), tab.texts(css(".market span"))[0])
    if story.last() != scene { story.push(scene) }
  }

  expect story.map(scene => scene.0) == [[4, 0, 1], [2, 2, 1], [0, 4, 0], [0, 0, 0]]
  expect story.map(scene => scene.1) == [0, 2, 4, 0].map(taken => "{taken} of 8 seats taken.")
}

test "no tent comes or goes while the run before the flood is shown" {
  set_time_limit(120s)
  var played = long_line_on(10)
  played.lay(Piece(Hex(18, 6), Hex(20, 6)))
  signal_each_market(edit played, 26)
  played.run_day()

  // The train will stop two steps short of the ford, too soon to save the last family there.
  played.set_signal(patience)
  grown = played.villages[patience]
  dwindled = json.encode(Village { ..grown, families: 1 })
  var game = json.decode<Game>(json.encode(played).replace(json.encode(grown), dwindled))
  tab = open_game(game)
  expect game.run_day()[2].before.campsites() == []

  tab.click("Run the engine")
  while tab.is_visible("Skip to morning") {
    expect tab.count(css(".tent")) == 1
    wait(240ms)
  }

  expect tab.count(css(".tent")) == 0 and tab.count(css(".rubble")) == 6
}
