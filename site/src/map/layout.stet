// Shares out the map's room among tents, cottages, ruins and names. The rules know nothing of this,
// so it's the cottage that moves when track is laid by its door.
import ../rules/game { Game }
import ../rules/track { Piece, Track }
import ../rules/valley { Grower, Valley }
import ../rules/village { Service, Village }
import ./clutter { Kind, Patch, Thing, best_spot, landscape, rails_along }
import ./geometry { Curve, Point, peg_of }
import ./station { Station, shelter_shape }

// The outlines of the drawings in settlements.stet.
const cottage_shape = Patch(0.0, -3.5, 20.0, 18.5)
const tent_shape = Patch(0.0, -8.5, 16.0, 16.5)

// A name or a cottage that's no farther than this from a platform plainly belongs to it.
const name_reach = 60.0
const cottage_reach = 160.0

// A village, with its position among the game's and the words that go by it.
pub data Place { index: Size, village: Village, name: Text, plea: Text? }

table plea_for(service: Service) -> Text? {
  :lifted  => "Put our track back!"
  :cut_off => "Where's our train?"
  :served  => none
}

pub fn places_in(game: Game) -> List<Place> {
  List.filled_by(game.villages.size, i => {
    place = game.villages[i]
    plea = if place.families > 0 { plea_for(game.service_at(place)) } else { none }
    Place { index: i, village: place, name: village.name(i), plea }
  })
}

pub data Lot { place: Place, station: Station, name_at: Point, cottages: List<Point> }

pub data Layout {
  tents: Map<Piece, Point>,
  signposts: Map<Grower, Point>,
  villages: List<Lot>,
  ruins: List<Lot>,
}

// Each thing keeps clear of those that were placed before it, so ruins get what's left.
pub fn Layout.new(valley: Valley, track: Track, places: [Place], campsites: [Piece]) -> Layout {
  standing = places.filter(place => not place.village.is_ruin)
  land = landscape(valley, track)
  sites = places.map(place => place.village.platform) + campsites
  stations = Map.of(sites, piece => (piece, Station(piece, land)))
  var room = Room { valley, stations, things: land }
  for place in standing { room.add_platform(place.village.platform) }

  tents = Map.of(campsites, piece => (piece, room.add_tent(piece)))
  signposts = Map.of(Grower.all, grower => (grower, room.add_signpost(grower)))
  villages = room.add_villages(standing)
  ruins = places.filter(place => place.village.is_ruin).map(place => room.add_ruin(place))
  Layout { tents, signposts, villages, ruins }
}

// A line of text, with its baseline at the origin. Fonts differ, so this errs on the wide side.
fn text_shape(text: Str, font_size: F64) -> Patch {
  Patch(0.0, -0.35 * font_size, 0.26 * font_size * F64(text.size) + 4.0, 0.65 * font_size)
}

fn Place.name_shape(self) -> Patch {
  text_shape(@name, if @village.is_ruin { 13.0 } else { 17.0 })
}

// A plea goes on a second line, below the name.
fn Place.label_shape(self) -> Patch {
  name = @name_shape()
  plea = text_shape(@plea else return name, 14.0)
  Patch(0.0, name.center.y + 8.0, max(name.half.x, plea.half.x), name.half.y + 8.0)
}

type Room { valley: Valley, stations: Map<Piece, Station>, things: List<Thing> }

fn Room.station_of(self, place: Place) -> Station { @stations[place.village.platform] }

fn Room.heart_of(self, place: Place) -> Point { @station_of(place).shelter() }

fn Room.add(edit self, kind: Kind, shape: Patch, at: Point) {
  @things.push(Thing { kind, patch: shape.moved_by(at) })
}

fn Room.is_built_on(self, patch: Patch) -> Bool {
  @things.any(thing => thing.kind == :building and thing.touches(patch))
}

// The village's own piece is kept clear even while it's lifted, and so is the place for its signal.
fn Room.add_platform(edit self, piece: Piece) {
  is_level = piece.west.row == piece.east.row
  slab = if is_level { Patch(0.0, 0.0, 24.0, 7.0) } else { Patch(0.0, 0.0, 18.0, 24.0) }
  @add(:building, slab, @stations[piece].point_at(0.0))
  @add(:building, shelter_shape, @stations[piece].shelter())
  @add(
    :building,
    Patch(7.0 * @stations[piece].outward(), -18.0, 11.0, 19.0),
    @stations[piece].signal(),
  )
  @things.append(rails_along(Curve.straight(peg_of(piece.west), peg_of(piece.east))))
}

// A tent stands where the platform will, or across the track if a deserted one is in the way.
fn Room.add_tent(edit self, piece: Piece) -> Point {
  (middle, offset) = (@stations[piece].rails, @stations[piece].side * 24.0)
  is_taken = @is_built_on(tent_shape.moved_by(middle + offset))
  at = if is_taken { middle - offset } else { middle + offset }
  @add(:building, tent_shape, at)
  at
}

// A grower's name goes at the foot of their southwest plot, or failing that, of another.
fn Room.add_signpost(edit self, grower: Grower) -> Point {
  plots = @valley.field_of(grower).sorted_by(hex => -hex.row).map(peg_of)
  posts = plots.map(peg => peg + Point(0.0, 51.0)) + plots.map(peg => peg + Point(0.0, 26.0))
  shape = text_shape(grower.title, 13.0)
  at = posts.first_where(post => not @is_built_on(shape.moved_by(post))) else posts[0]
  @add(:label, shape, at)
  at
}

fn Room.add_cottage(edit self, kind: Kind, heart: Point) -> Point {
  at = best_spot(cottage_shape, heart, @things, offset => offset.length(), it => it.cottage_detour)
  @add(kind, cottage_shape, at)
  at
}

fn Room.add_name(edit self, kind: Kind, place: Place, heart: Point) -> Point {
  (name, label) = (place.name_shape(), place.label_shape())
  at = best_spot(label, heart, @things, offset => straying(name, offset), it => it.name_detour)
  @add(kind, label, at)
  at
}

// A name likes to be squarely over its platform, and would rather hide rails than go out of reach.
fn straying(name: Patch, offset: Point) -> F64 {
  gap = name.moved_by(offset).gap_to(shelter_shape)
  gap + offset.length() / 4.0 + 30.0 * max(gap - name_reach, 0.0)
}

// Names go in first, so that no cottage crowds one out. But where land is short, a village's
// cottages go before its name, which can stand on rocks or rails as they can't.
fn Room.add_villages(edit self, places: [Place]) -> List<Lot> {
  var lots = places.map(place => {
    cottages = if @is_cramped(place) { @add_cottages(place) } else { List<Point>() }
    name_at = @add_name(:label, place, @heart_of(place))
    Lot { place, station: @station_of(place), cottages, name_at }
  })

  for edit lot in lots {
    if lot.cottages.is_empty() { lot.cottages = @add_cottages(lot.place) }
  }

  lots
}

// Whether putting the name in first would drive a cottage away from the village.
fn Room.is_cramped(self, place: Place) -> Bool {
  var trial = copy self
  _ = trial.add_name(:label, place, @heart_of(place))
  trial.add_cottages(place).any(site => (site - @heart_of(place)).length() > cottage_reach)
}

fn Room.add_cottages(edit self, place: Place) -> List<Point> {
  heart = @heart_of(place)
  List.filled_by(place.village.cottages, _ => @add_cottage(:building, heart))
}

// A new village may have the ruin's very piece, so the ruin gathers round its own first cottage.
fn Room.add_ruin(edit self, place: Place) -> Lot {
  var heart = @heart_of(place), cottages = List<Point>()
  for _ in 0..place.village.cottages {
    cottages.push(@add_cottage(:ruin, heart))
    heart = cottages[0]
  }

  Lot { place, station: @station_of(place), name_at: @add_name(:ruin, place, heart), cottages }
}
