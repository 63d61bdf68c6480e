// Platforms, cottages, ruins, and the tents of people who are waiting to build.
import ../rules/game { Game }
import ../rules/track { Piece }
import ../rules/valley { Valley }
import ../rules/village { Service, Village }
import ./geometry { Point, corners, hex_radius, map_height, map_width, middle_of, peg_of }

// Where a village's name may go, measured from its platform, with the best places first.
const name_offsets: List<Point> = [
  Point(0.0, -56.0), Point(0.0, 50.0), Point(0.0, -78.0), Point(0.0, 76.0), Point(-95.0, -26.0),
  Point(95.0, -26.0), Point(-95.0, 28.0), Point(95.0, 28.0), Point(-125.0, 0.0), Point(125.0, 0.0),
]

// The direction from a piece to its platform, which is on the far side so that it hides no train.
fn platform_side(piece: Piece) -> Point { (peg_of(piece.west) - peg_of(piece.east)).normal() }

// Cottages stand on the corners of hexagons, where no track can ever run. The driest corners are
// taken first, and then the nearest to the platform.
fn building_sites(valley: Valley, piece: Piece) -> List<Point> {
  middle = middle_of(piece)
  var taken: List<Point> = [middle + platform_side(piece) * (hex_radius / 2.0)]
  for corner in corners(peg_of(piece.west), hex_radius) + corners(peg_of(piece.east), hex_radius) {
    if taken.all(site => (site - corner).length() > 10.0) { taken.push(corner) }
  }

  obstacles = valley.hexes_where(ground => ground is :water | :mill).map(peg_of)
  taken[1..].sorted_by(site => {
    crowding = obstacles.count(obstacle => (obstacle - site).length() < hex_radius + 5.0)
    (crowding, (site - middle).length().to_int_clamped(0, 999))
  })
}

pub view Settlement(valley: Valley, village: Village) {
  live piece = village.platform
  live sites = building_sites(valley, @piece)

  heading = (peg_of(@piece.east) - peg_of(@piece.west)).degrees()

  <rect
    class="platform"
    transform="{middle_of(@piece).translation()} rotate({heading})"
    x="-23"
    y="-24"
    width="46"
    height="12"
    rx="2"
  />
  <g transform={(middle_of(@piece) + platform_side(@piece) * 20.0).translation()}>
    <g class="built">
      <path class="posts" d="M-10 1v-14M10 1v-14M-6-3h12"/>
      <path fill="#fff6df" d="M-15-11l3-11h24l3 11z"/>
      <path fill="#c2412b" d="M-15-11l3-11h5l-2 11zM-3-11l0.5-11h5l0.5 11zM9-11l-2-11h5l3 11z"/>
    </g>
  </g>
  for i in 0..village.cottages {
    <Cottage at={@sites[i]} number={i} is_lived_in={i < village.families}/>
  }
}

view Cottage(at: Point, number: Int, is_lived_in: Bool) {
  <g
    class="cottage paint-{number % 4}"
    class.deserted={not is_lived_in}
    transform={at.translation()}
  >
    <g class="built">
      <ellipse class="dooryard" cy="8" rx="20" ry="7"/>
      <path class="wall" d="M-12 9v-17h24v17z"/>
      <path class="roof" d="M-16-5l6-13h20l6 13zM5-17v-5h4v5z"/>
      <path fill="#4b3a2e" d="M-8 9v-11h6v11z"/>
      <path class="window" d="M2-2h7v6h-7z"/>
      if is_lived_in {
        <g class="resident"><path d="M17 6v4"/><circle cx="17" cy="1" r="2.6"/></g>
      }
    </g>
  </g>
}

// A ruin has lost its platform and its roofs, and its name has faded.
pub view Ruin(game: Game, name: Str, village: Village) {
  <g class="ruin">
    for i, site in building_sites(game.valley, village.platform)[..village.cottages] key i {
      <g class="rubble" transform={site.translation()}>
        <path class="stones" d="M-14 9v-19l5-5v6h4v6h5v4h5v-5h4v-4h4v17z"/>
        <path class="cracks" d="M-14-3h5M-2 5h8M9 0h4M2 5v4"/>
        <path fill="#4b4a42" d="M-10 9v-7q2.5-4 5 0v7z"/>
        <path class="stones" d="M11 13v-4h6v4zM1 14v-3h5v3z"/>
        <path class="weeds" d="M-15 12l-3-7m4 7v-8m2 8l3-5M8 10l-1-6m2 6l2-4"/>
      </g>
    }
    <text class="ruin-name" transform={clear_spot(game, village.platform).translation()} y="4">
      {name}
    </text>
  </g>
}

// The spot near a platform where its name hides the least.
fn clear_spot(game: Game, platform: Piece) -> Point {
  var clutter = game.valley.hexes_where(ground => ground is :mill | :field(_)).map(peg_of)
  for village in game.villages {
    clutter.extend(building_sites(game.valley, village.platform)[..village.cottages])
  }

  for piece, _ in game.railway.track.laid {
    clutter.extend([peg_of(piece.west), middle_of(piece), peg_of(piece.east)])
  }

  spots = name_offsets.map(offset => {
    spot = middle_of(platform) + offset
    Point(spot.x.clamp(80.0, map_width - 80.0), spot.y.clamp(16.0, map_height - 30.0))
  })

  spots.sorted_by(spot => clutter.count(thing => is_behind_name(thing - spot)))[0]
}

fn is_behind_name(offset: Point) -> Bool { offset.x.abs() < 68.0 and offset.y.abs() < 24.0 }

pub view Nameboard(game: Game, name: Str, village: Village) {
  live service = game.service_at(village)

  <g transform={clear_spot(game, village.platform).translation()}>
    <text class="village-name" y="3">{name}</text>
    if @service != :served and village.families > 0 {
      <text class="plea" y="20">
        if @service == :lifted { "Put our track back!" } else { "Where's our train?" }
      </text>
    }
  </g>
}

pub view Tent(piece: Piece) {
  <g class="tent" transform={(middle_of(piece) + platform_side(piece) * 24.0).translation()}>
    <g class="built">
      <path fill="#fffaea" stroke="#8a6a45" d="M-16 8l16-24 16 24z"/>
      <path fill="#6b4a2f" d="M-5 8l5-14 5 14z"/>
      <path fill="#c2412b" stroke="#c2412b" d="M0-16v-9l8 3-8 3"/>
    </g>
  </g>
}
