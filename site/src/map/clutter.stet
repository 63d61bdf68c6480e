// What's already on the map, and the search for a clear spot among it.
import ../rules/track { Track }
import ../rules/valley { Valley }
import ./geometry { Curve, Point, map_height, map_width, peg_of }
import ./joints { all_spans }
import ./scenery { water_curves }

// How much farther from home a cottage or a name would go to keep off each kind of thing. A detour
// of thousands is wider than the map, so only a lack of room puts anything there. Rails and water
// are made of many small things, whose detours add up.
pub table Kind | cottage_detour: F64 | name_detour: F64 {
  field        | 10.0                | 4.0
  load         | 25.0                | 60.0
  peg          | 1000.0              | 4.0
  rock_or_tree | 2000.0              | 4.0
  rails        | 5000.0              | 6.0
  water        | 5000.0              | 200.0
  mill         | 50000.0             | 200.0
  ruin         | 3000.0              | 3000.0
  building     | 100000.0            | 100000.0
  label        | 100000.0            | 100000.0
}

// An upright box, which reaches `half` from its center in each direction.
pub data Patch { center: Point, half: Point }

pub fn Patch.new(x: F64, y: F64, half_width: F64, half_height: F64) -> Patch {
  Patch { center: Point(x, y), half: Point(half_width, half_height) }
}

pub fn Patch.moved_by(self, offset: Point) -> Patch { Patch { ..self, center: @center + offset } }

pub fn Patch.gap_to(self, other: Patch) -> F64 {
  across = max((@center.x - other.center.x).abs() - @half.x - other.half.x, 0.0)
  down = max((@center.y - other.center.y).abs() - @half.y - other.half.y, 0.0)
  (across * across + down * down).sqrt()
}

fn Patch.is_on_map(self) -> Bool {
  @half.x <= @center.x <= map_width - @half.x and @half.y <= @center.y <= map_height - @half.y
}

// It takes up its patch, and all that's within `margin` of it.
pub data Thing { kind: Kind, patch: Patch, margin: F64 = 1.0 }

pub fn Thing.touches(self, other: Patch) -> Bool { @patch.gap_to(other) < @margin }

fn things_along(kind: Kind, curve: Curve, margin: F64) -> List<Thing> {
  List.filled_by(7, i => {
    point = curve.point_at(F64(i) / 6.0)
    Thing { kind, patch: Patch(point.x, point.y, 0.0, 0.0), margin }
  })
}

pub fn rails_along(curve: Curve) -> List<Thing> { things_along(:rails, curve, 15.0) }

// The sizes here are those of the drawings in scenery.stet and crops.stet.
pub fn landscape(valley: Valley, track: Track) -> List<Thing> {
  var things = all_spans(track).flat_map(span => rails_along(span.curve))
  for curve in water_curves(valley) { things.append(things_along(:water, curve, 37.0)) }
  for hex in valley.hexes_where(ground => ground.can_bear_track()) {
    things.push(Thing { kind: :peg, patch: Patch(0.0, 0.0, 4.0, 4.0).moved_by(peg_of(hex)) })
  }

  // Any plot may get a load or a countdown, which would be drawn over whatever is there.
  for hex in valley.fields() {
    things.push(Thing { kind: :load, patch: Patch(2.0, -15.0, 30.0, 23.0).moved_by(peg_of(hex)) })
  }

  for hex in valley.hexes_where(_ => true) {
    thing = match valley.ground_at(hex) {
      some(:field(_)) => Thing { kind: :field, patch: Patch(0.0, 0.0, 36.0, 36.0) }
      some(:rocks | :trees) => Thing { kind: :rock_or_tree, patch: Patch(0.0, -2.0, 47.0, 47.0) }
      some(:ford) => Thing { kind: :water, patch: Patch(0.0, 0.0, 8.0, 0.0), margin: 36.0 }
      some(:yard) => Thing { kind: :mill, patch: Patch(0.0, -88.0, 74.0, 52.0) }
      else => continue
    }

    things.push(Thing { ..thing, patch: thing.patch.moved_by(peg_of(hex)) })
  }

  things
}

// The search goes outward in steps of ten, as far as three pegs or so. Beyond that there's no room.
const farthest = 280.0

const steps_outward: List<F64> =
  List.filled_by(57, i => 10.0 * F64(i) - farthest).sorted_by(step => step.abs())

// The best spot near `home` for a drawing of this shape, counting its distance and its detours.
// `distance` judges an offset from home, and must grow as that goes farther to either side.
pub fn best_spot(
  shape: Patch,
  home: Point,
  things: [Thing],
  distance: fn(Point) -> F64,
  detour: fn(Kind) -> F64,
) -> Point {
  var best = home, least = F64.infinity()
  for down in steps_outward {
    if distance(Point(0.0, down)) >= least { continue }
    row = Patch(shape.center.x, shape.center.y + down, shape.half.x + farthest, shape.half.y)
      .moved_by(home)
    in_row = things.filter(thing => thing.touches(row))
    for across in steps_outward {
      offset = Point(across, down)
      var cost = distance(offset)
      if cost >= least { break }
      patch = shape.moved_by(home + offset)
      if not patch.is_on_map() { continue }
      for thing in in_row {
        if thing.touches(patch) { cost += detour(thing.kind) }
        if cost >= least { break }
      }

      if cost < least {
        best = home + offset
        least = cost
      }
    }
  }

  best
}
