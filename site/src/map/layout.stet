// Shares out the map's room among tents, cottages, ruins and names. The rules know nothing of this,
// so it's the cottage that moves when track is laid by its door.
import ../rules/game { Game }
import ../rules/track { Piece, Track }
import ../rules/valley { Grower, Valley }
import ../rules/village { Families, Service, Village, village_name }
import ./clutter { Kind, Patch, Thing, best_spot, landscape, rails_along }
import ./geometry { Curve, Point, peg_of }
import ./station { Station, shelter_shape }

// The outlines of the drawings in settlements.stet.
const cottage_shape = Patch(0.0, -3.5, 20.0, 18.5)
const tent_shape = Patch(0.0, -8.5, 16.0, 16.5)

// A name or a cottage that's no farther than this from a platform plainly belongs to it.
const name_reach = 60.0
const cottage_reach = 160.0

// What the map shows of a village. `index` says which of the game's it is.
pub data MapVillage {
  index: Size,
  name: Text,
  plea: Text?,
  platform: Piece,
  families: Families,
  cottages: Families,
  is_ruin: Bool,
}

table plea_for(service: Service) -> Text? {
  :lifted  => "Put our track back!"
  :cut_off => "Where's our train?"
  :served  => none
}

pub fn villages_on_map(game: Game) -> List<MapVillage> {
  List.filled_by(game.villages.size, i => {
    Village { platform, families, cottages, is_ruin } = game.villages[i]
    plea = if families > 0 { plea_for(game.service_at(game.villages[i])) } else { none }
    MapVillage { index: i, name: village_name(i), plea, platform, families, cottages, is_ruin }
  })
}

pub data Lot { village: MapVillage, station: Station, name_at: Point, cottages: List<Point> }

pub data Layout {
  tents: Map<Piece, Point>,
  signposts: Map<Grower, Point>,
  villages: List<Lot>,
  ruins: List<Lot>,
}

// Each thing keeps clear of those that were placed before it, so ruins get what's left.
pub fn Layout.new(
  valley: Valley,
  track: Track,
  villages: [MapVillage],
  campsites: [Piece],
) -> Layout {
  standing = villages.filter(village => not village.is_ruin)
  land = landscape(valley, track)
  sites = villages.map(village => village.platform) + campsites
  stations = Map.of(sites, piece => (piece, Station(piece, land)))
  var room = Room { valley, stations, things: land }
  for village in standing { room.add_platform(village.platform) }

  tents = Map.of(campsites, piece => (piece, room.add_tent(piece)))
  signposts = Map.of(Grower.all, grower => (grower, room.add_signpost(grower)))
  lots = room.add_villages(standing)
  ruins = villages.filter(village => village.is_ruin).map(village => room.add_ruin(village))
  Layout { tents, signposts, villages: lots, ruins }
}

// A line of text, with its baseline at the origin. Fonts differ, so this errs on the wide side.
fn text_shape(text: Str, font_size: F64) -> Patch {
  Patch(0.0, -0.35 * font_size, 0.26 * font_size * F64(text.size) + 4.0, 0.65 * font_size)
}

fn MapVillage.name_shape(self) -> Patch {
  text_shape(@name, if @is_ruin { 13.0 } else { 17.0 })
}

// A plea goes on a second line, below the name.
fn MapVillage.label_shape(self) -> Patch {
  name = @name_shape()
  plea = text_shape(@plea else return name, 14.0)
  Patch(0.0, name.center.y + 8.0, max(name.half.x, plea.half.x), name.half.y + 8.0)
}

type Room { valley: Valley, stations: Map<Piece, Station>, things: List<Thing> }

fn Room.station_of(self, village: MapVillage) -> Station { @stations[village.platform] }

fn Room.heart_of(self, village: MapVillage) -> Point { @station_of(village).shelter() }

fn Room.add(edit self, kind: Kind, shape: Patch, at: Point) {
  @things.push(Thing { kind, patch: shape.moved_by(at) })
}

fn Room.is_built_on(self, patch: Patch) -> Bool {
  @things.any(thing => thing.kind == :building and thing.touches(patch))
}

// The village's own piece is kept clear even while it's lifted, and so is the spot for its signal.
fn Room.add_platform(edit self, piece: Piece) {
  is_level = piece.west.row == piece.east.row
  slab = if is_level { Patch(0.0, 0.0, 24.0, 7.0) } else { Patch(0.0, 0.0, 18.0, 24.0) }
  @add(:building, slab, @stations[piece].point_at(0.0))
  @add(:building, shelter_shape, @stations[piece].shelter())
  @add(
    :building,
    Patch(7.0 * @stations[piece].outward(), -18.0, 11.0, 19.0),
    @stations[piece].signal(),
  )
  @things.append(rails_along(Curve.straight(peg_of(piece.west), peg_of(piece.east))))
}

// A tent stands where the platform will, or across the track if a deserted one is in the way.
fn Room.add_tent(edit self, piece: Piece) -> Point {
  (middle, offset) = (@stations[piece].rails, @stations[piece].side * 24.0)
  is_taken = @is_built_on(tent_shape.moved_by(middle + offset))
  at = if is_taken { middle - offset } else { middle + offset }
  @add(:building, tent_shape, at)
  at
}

// A grower's name goes at the foot of their southwest plot, or failing that, of another.
fn Room.add_signpost(edit self, grower: Grower) -> Point {
  plots = @valley.field_of(grower).sorted_by(hex => -hex.row).map(peg_of)
  posts = plots.map(peg => peg + Point(0.0, 51.0)) + plots.map(peg => peg + Point(0.0, 26.0))
  shape = text_shape(grower.title, 13.0)
  at = posts.first_where(post => not @is_built_on(shape.moved_by(post))) else posts[0]
  @add(:label, shape, at)
  at
}

fn Room.add_cottage(edit self, kind: Kind, heart: Point) -> Point {
  at = best_spot(cottage_shape, heart, @things, offset => offset.length(), it => it.cottage_detour)
  @add(kind, cottage_shape, at)
  at
}

fn Room.add_name(edit self, kind: Kind, village: MapVillage, heart: Point) -> Point {
  (name, label) = (village.name_shape(), village.label_shape())
  at = best_spot(label, heart, @things, offset => straying(name, offset), it => it.name_detour)
  @add(kind, label, at)
  at
}

// A name likes to be squarely over its platform, and would rather hide rails than go out of reach.
fn straying(name: Patch, offset: Point) -> F64 {
  gap = name.moved_by(offset).gap_to(shelter_shape)
  gap + offset.length() / 4.0 + 30.0 * max(gap - name_reach, 0.0)
}

// Names go in first, so that no cottage crowds one out. But where land is short, a village's
// cottages go before its name, which can stand on rocks or rails as they can't.
fn Room.add_villages(edit self, villages: [MapVillage]) -> List<Lot> {
  var lots = villages.map(village => {
    cottages = if @is_cramped(village) { @add_cottages(village) } else { List<Point>() }
    name_at = @add_name(:label, village, @heart_of(village))
    Lot { village, station: @station_of(village), cottages, name_at }
  })

  for edit lot in lots {
    if lot.cottages.is_empty() { lot.cottages = @add_cottages(lot.village) }
  }

  lots
}

// Whether putting the name in first would drive a cottage away from the village.
fn Room.is_cramped(self, village: MapVillage) -> Bool {
  var trial = copy self
  _ = trial.add_name(:label, village, @heart_of(village))
  trial.add_cottages(village).any(site => (site - @heart_of(village)).length() > cottage_reach)
}

fn Room.add_cottages(edit self, village: MapVillage) -> List<Point> {
  heart = @heart_of(village)
  List.filled_by(village.cottages, _ => @add_cottage(:building, heart))
}

// A new village may have the ruin's very piece, so the ruin gathers round its own first cottage.
fn Room.add_ruin(edit self, village: MapVillage) -> Lot {
  var heart = @heart_of(village), cottages = List<Point>()
  for _ in 0..village.cottages {
    cottages.push(@add_cottage(:ruin, heart))
    heart = cottages[0]
  }

  Lot {
    village,
    station: @station_of(village),
    name_at: @add_name(:ruin, village, heart),
    cottages,
  }
}
