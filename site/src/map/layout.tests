// Measures the drawing in a real browser.
import json
import random
import test_tabs { BoundingBox, BrowserTab, css }
import ../rules/hex { Hex, is_gentle }
import ../testing/foreman
import ../testing/games { at_the_ford, long_line_on, run_until, signal_each_market }
import ../testing/tabs { click_between, open_game, tally }
import ../testing/tracks { add_line }
import ../testing/wrecker
import ./geometry { map_width, middle_of }
import ./joints { all_spans }
import ./scenery { water_curves }

with test_tabs

// The foreman's villages stay small, so to crowd the map they get a cottage for every third night.
fn after_days(valley: Valley, days: Int) -> Game {
  var game = Game(valley), founded_on = List<Int>()
  for _ in 0..days {
    foreman.play_days(edit game, 1)
    while founded_on.size < game.villages.size { founded_on.push(game.day) }
  }

  grown = List.filled_by(game.villages.size, i => {
    village = game.villages[i]
    Village {
      ..village,
      cottages: max(village.cottages, min(2 + (game.day - founded_on[i]) / 3, 6)),
    }
  })

  json.decode<Game>(json.encode(game).replace(json.encode(game.villages), json.encode(grown)))
}

fn after_wrecking(valley: Valley, days: Int) -> Game {
  var game = Game(valley), rng = random.new(days)
  for _ in 0..days {
    game.run_day()
    wrecker.move_track(edit game, edit rng)
  }

  game
}

// With no motion, everything is at its full size at once.
fn open_still(game: Game) -> BrowserTab {
  tab = open_game(game)
  tab.set_reduced_motion(true)
  if game.is_over() { tab.click("Look at the valley") }
  tab
}

// Where these things are drawn, in the map's own units.
fn boxes(tab: BrowserTab, selector: Str) -> List<BoundingBox> {
  if tab.count(css(selector)) == 0 { return [] }
  map = tab.bounding_box(css(".valley"))
  scale = map_width / map.width
  tab.bounding_boxes(css(selector)).map(box => BoundingBox {
    x: (box.x - map.x) * scale,
    y: (box.y - map.y) * scale,
    width: box.width * scale,
    height: box.height * scale,
  })
}

fn overlapping(things: [BoundingBox], others: [BoundingBox]) -> List<BoundingBox> {
  things.filter(thing => others.any(other => thing.overlaps(other)))
}

fn center_of(box: BoundingBox) -> Point { Point(box.x + box.width / 2.0, box.y + box.height / 2.0) }

fn distance(box: BoundingBox, point: Point) -> F64 {
  nearest = Point(point.x.clamp(box.x, box.x + box.width), point.y.clamp(box.y, box.y + box.height))
  (nearest - point).length()
}

// The things that touch a line of this width along any of the curves.
fn touching(things: [BoundingBox], curves: [Curve], width: F64) -> List<BoundingBox> {
  points = curves.flat_map(curve => List.filled_by(41, i => curve.point_at(F64(i) / 40.0)))
  things.filter(thing => points.any(point => distance(thing, point) < width / 2.0))
}

fn on_rails(things: [BoundingBox], game: Game) -> List<BoundingBox> {
  touching(things, all_spans(game.railway.track).map(span => span.curve), 25.0)
}

// The water is taken at its widest, in the rainy season.
fn in_water(things: [BoundingBox], tab: BrowserTab) -> List<BoundingBox> {
  path = tab.attribute(css(".shallows"), "d") else panic("each valley has water")
  spaced = path.replace("M", " ").replace("Q", " ").replace(",", " ")
  numbers = spaced.words().list().filter_map(word => word.to_float())
  points = numbers.chunks(2).map(pair => Point(pair[0], pair[1]))
  curves = points.chunks(3).map(three => Curve { from: three[0], control: three[1], to: three[2] })
  touching(things, curves, 69.0)
}

test "after 28 days at Dragon's Back, no cottage is on a rock or under a name, and no name floats" {
  tab = open_still(after_days(:dragons_back, 28))
  cottages = boxes(tab, ".cottage")
  expect cottages.size == 24
  expect overlapping(cottages, boxes(tab, ".signpost, .crag")) == []
  expect in_water(boxes(tab, ".village-name"), tab) == []
}

test "late in the year at Heron Lake, no cottage is in the water or against the rails" {
  // The flood makes a ruin of the village at the ford, and a smaller one is built nearby.
  (days, expected) = each((26, 23), (32, 21))
  game = after_days(:heron_lake, days)
  tab = open_still(game)
  cottages = boxes(tab, ".cottage")
  expect cottages.size == expected
  expect in_water(cottages, tab) == [] and on_rails(cottages, game) == []
}

fn crowded(things: [BoundingBox]) -> List<BoundingBox> {
  things.filter(thing => things.count(other => thing.overlaps(other)) > 1)
}

test "in any valley, well or badly run, each cottage and name has a clear spot by its platform" {
  set_time_limit(120s)
  (valley, days) = (Valley.all[each(0..3)], each(15, 23, 31))
  var game = if each(false, true) { after_wrecking(valley, days) } else { after_days(valley, days) }
  standing = game.villages.filter(village => not village.is_ruin)
  if game.market.parties.find_where(party => party.waiting > 0) is some(at) { game.set_signal(at) }
  tab = open_still(game)
  stations = boxes(tab, ".platform, .platform + g, .tent, .signal")

  cottages = boxes(tab, ".cottage")
  expect cottages.size == standing.sum(village => village.cottages) and crowded(cottages) == []
  expect overlapping(cottages, stations + boxes(tab, ".crag, .tree, .mill-sign, .peg")) == []
  expect in_water(cottages, tab) == [] and on_rails(cottages, game) == []
  expect overlapping(boxes(tab, ".tent"), boxes(tab, ".platform + g")) == []

  labels = boxes(tab, "g:has(> .village-name), .signpost")
  expect overlapping(labels, stations + cottages) == [] and crowded(labels) == []

  (names, platforms) = (boxes(tab, ".village-name"), boxes(tab, ".platform"))
  expect names.size == standing.size and in_water(names, tab) == []
  for i, name in names {
    gaps = platforms.map(box => distance(name, center_of(box)))
    expect gaps[i] < 100.0 and gaps.min() == gaps[i]
  }
}

test "however many ruins there are, they take no room from anything else" {
  game = after_wrecking(Valley.all[each(0..3)], 31)
  (villages, track) = (villages_on_map(game), game.railway.track)
  with_ruins = Layout(game.valley, track, villages, game.campsites())
  standing = villages.filter(village => not village.is_ruin)
  expect with_ruins.ruins.size > 10
  expect Layout { ..with_ruins, ruins: [] }
    == Layout(game.valley, track, standing, game.campsites())
}

test "on a piece that's settled twice, the tent and then the ruin are in plain sight" {
  piece = Piece(Hex(19, 5), Hex(21, 5))
  var game = Game(:sweetwater)
  for days in [8, 2, 7] {
    if game.railway.track.has(piece) { game.lift(piece) } else { game.lay(piece) }
    run_until(edit game, game.day + days)
  }

  eve = open_still(game)
  tents = boxes(eve, ".tent")
  expect tents.size == 1 and overlapping(tents, boxes(eve, ".platform + g, .cottage")) == []

  game.run_day()
  tab = open_still(game)
  (rubble, names) = (boxes(tab, ".rubble"), boxes(tab, ".ruin-name"))
  others = boxes(tab, ".platform, .platform + g, .cottage, .village-name, .plea, .signpost")
  expect rubble.size == 2 and crowded(rubble + names) == []
  expect overlapping(rubble + names, others) == []
  expect in_water(rubble + names, tab) == [] and on_rails(rubble, game) == []
  expect distance(rubble[0], middle_of(piece)) < 100.0
  expect distance(names[0], center_of(rubble[0])) < 60.0
}

test "track can be laid through a cottage, which moves out of its way" {
  var game = Game(:sweetwater)
  signal_each_market(edit game, 25)
  tab = open_still(game)
  before = boxes(tab, ".cottage")
  for end in [Hex(5, 5), Hex(7, 5)] {
    game.lay(Piece(Hex(6, 4), end))
    click_between(tab, Hex(6, 4), end)
  }

  after = boxes(tab, ".cottage")
  expect tally(tab) == "25 in the shed, 5 on the ground" and after.size == 6
  expect on_rails(before, game) != [] and on_rails(after, game) == []
}

test "a platform at a ford stands on the bank, with its shelter" {
  tab = open_still(long_line_on(10))
  expect in_water(boxes(tab, ".platform, .platform + g"), tab) == []
}

// Points along both edges of a platform, as settlements.stet draws it.
fn edges_of(station: Station) -> List<Point> {
  line = List.filled_by(11, i => station.rails + station.along * (23.0 * (F64(i) / 5.0 - 1.0)))
  line.flat_map(point => [point + station.side * 12.0, point + station.side * 24.0])
}

// Those, and points all over its shelter and its signal.
fn points_on(station: Station) -> List<Point> {
  var points = edges_of(station) + [station.signal()]
  for i in 0..=10 {
    fraction = F64(i) / 5.0 - 1.0
    for up in [1.0, -22.0] { points.push(station.shelter() + Point(15.0 * fraction, up)) }
  }

  points
}

test "wherever a piece can lie, its platform is beside it and out of the water" {
  set_time_limit(120s)
  valley = Valley.all[each(0..3)]
  water = water_in(valley)
  pegs = valley.hexes_where(ground => ground.can_bear_track())
  land = landscape(valley, Track())
  for peg in pegs {
    for piece in peg.neighbors()
        .filter(other => pegs.has(other) and other.column > peg.column)
        .map(other => Piece(peg, other)) {
      station = Station(piece, land)
      expect (station.rails - middle_of(piece)).length() < 42.0
      expect is_dry(station, water)
    }
  }
}

// The rails are 10 apart, on sleepers that are 18 long.
fn is_clear_of_rails(station: Station, track: Track) -> Bool {
  rails =
    all_spans(track).flat_map(span => List.filled_by(21, i => span.curve.point_at(F64(i) / 20.0)))
  edges_of(station).all(point => rails.all(rail => (point - rail).length() > 8.0))
}

fn is_dry(station: Station, water: [Point]) -> Bool {
  near = water.filter(wet => (wet - station.rails).length() < 120.0)
  points_on(station).all(point => near.all(wet => (point - wet).length() > 69.0 / 2.0))
}

fn water_in(valley: Valley) -> List<Point> {
  water_curves(valley).flat_map(curve => List.filled_by(21, i => curve.point_at(F64(i) / 20.0)))
}

test "on the long line, Patience's platform is beside the rails and dry, before and after the flood" {
  game = long_line_on(each(10, 27, 28))
  station = Station(at_the_ford, landscape(game.valley, game.railway.track))
  expect is_clear_of_rails(station, game.railway.track) and is_dry(station, water_in(game.valley))
  drawn = open_game(game).count(css(".platform[transform^='{station.rails.translation()}']"))
  expect drawn == 1
}

// Each track that has a piece at a ford, and one more by which a train can come to it.
fn ways_to_fords(valley: Valley) -> List<(Piece, Track)> {
  pegs = valley.hexes_where(ground => ground.can_bear_track())
  var ways = List<(Piece, Track)>()
  for ford in valley.hexes_where(ground => ground == :ford) {
    for bank in ford.neighbors().filter(peg => pegs.has(peg)) {
      for inland in pegs.filter(peg => is_gentle(ford, bank, peg)) {
        var track = Track()
        add_line(edit track, [ford, bank, inland])
        ways.push((Piece(ford, bank), track))
      }
    }
  }

  ways
}

test "however the line comes to a ford, the platform there is dry, and off the rails if there's room" {
  set_time_limit(120s)
  valley = Valley.all[each(0..3)]
  water = water_in(valley)
  for (piece, track) in ways_to_fords(valley) {
    station = Station(piece, landscape(valley, track))
    expect (station.rails - middle_of(piece)).length() < 45.0
    expect is_dry(station, water)

    // Here the river leaves no dry spot but on the inside of the curve, and keeping dry comes
    // first.
    is_hemmed_in = valley == :sweetwater and track.has(Piece(Hex(13, 1), Hex(14, 2)))
    expect is_clear_of_rails(station, track) == not is_hemmed_in
  }
}
