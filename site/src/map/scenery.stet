// The parts of a valley that stay put: its grass, water, woods, rocks and mill.
import ../rules/hex { Hex, last_row }
import ../rules/valley { Valley }
import ./geometry { Curve, Point, map_height, map_width, peg_of, wobble }

pub view Lowland(valley: Valley) {
  live water = water_curves(valley).map(curve => curve.path()).join("")

  <rect class="grass" width={map_width} height={map_height}/>
  for hex in valley.hexes_where(ground => ground is :grass | :trees | :rocks) key hex {
    <Meadow hex={hex}/>
  }
  <ellipse class="yard" transform={peg_of(valley.yard()).translation()} cy="-26" rx="88" ry="58"/>
  <path class="bank" d={@water}/>
  <path class="shallows" d={@water}/>
  <path class="deeps" d={@water}/>
  for hex in valley.hexes_where(ground => ground == :water) key hex {
    <path
      class="ripple"
      transform={peg_of(hex).translation()}
      d="M-11-5q3-3 6 0t6 0M-1 6q3-3 6 0t6 0"
    />
  }
  for hex in valley.hexes_where(ground => ground == :ford) key hex { <Ford at={peg_of(hex)}/> }
}

pub fn water_curves(valley: Valley) -> List<Curve> {
  wet = valley.hexes_where(ground => ground is :water | :ford)
  var curves = List<Curve>()
  for hex in wet {
    peg = peg_of(hex)
    var outlets = hex.neighbors().filter(other => wet.has(other)).map(peg_of)
    if outlets.size == 1 { outlets.push(beyond_the_edge(hex)) }
    if outlets is [one, other] {
      curves.push(Curve.across(one, peg, other))
    } else {
      for outlet in outlets { curves.push(Curve.straight(peg, peg.toward(outlet, 0.5))) }
    }
  }

  curves
}

// Where a river goes once it has reached this hexagon, at the edge of the map.
fn beyond_the_edge(hex: Hex) -> Point {
  peg = peg_of(hex)
  if hex.row == 0 { return Point(peg.x - 40.0, -120.0) }
  if hex.row == last_row { return Point(peg.x + 40.0, map_height + 120.0) }
  Point(if hex.column < 2 { -160.0 } else { map_width + 160.0 }, peg.y + 40.0)
}

view Meadow(hex: Hex) {
  <g transform={peg_of(hex).translation()}>
    if wobble(hex, 0) > 0.0 {
      <ellipse
        class="lush"
        cx={20.0 * wobble(hex, 1)}
        cy={20.0 * wobble(hex, 2)}
        rx={50.0 + 14.0 * wobble(hex, 3)}
        ry="28"
      />
    }
    tuft = Point(30.0 * wobble(hex, 4), 24.0 + 8.0 * wobble(hex, 5))
    <path class="tuft" d="M{tuft.pair()}l-3-5m5 5v-7m2 7l3-5"/>
    if wobble(hex, 6) > 0.3 {
      flowers = Point(26.0 * wobble(hex, 7), -24.0)
      <path class="flowers" d="M{flowers.pair()}h0m7 3h0m-10 4h0"/>
    }
  </g>
}

view Ford(at: Point) {
  <g transform={at.translation()}>
    <ellipse class="sandbar" rx="44" ry="36"/>
    <path
      class="trickle"
      d="M-22-16q5-4 10 0t10 0M4 16q5-4 10 0t10 0M-30 6q5-4 10 0M14-8q5-4 10 0"
    />
    <path class="pebbles" d="M-18 20h2M10-24h3M28 4h1M-30-8h1M-4 27h1"/>
  </g>
}

// These stand up from the ground, so they're drawn in front of the fields.
pub view Landmarks(valley: Valley) {
  for hex in valley.hexes_where(ground => ground == :rocks) key hex { <Crag hex={hex}/> }
  for hex in valley.hexes_where(ground => ground == :trees) key hex { <Grove hex={hex}/> }
  <Mill at={peg_of(valley.yard()) - Point(0.0, 10.0)}/>
}

view Crag(hex: Hex) {
  <g
    class="crag"
    transform="{peg_of(hex).translation()} scale({1.1 + 0.08 * wobble(hex, 1)} {1.1 + 0.25 * wobble(hex, 2)})"
  >
    <ellipse class="shadow" cx="4" cy="22" rx="40" ry="11"/>
    <path fill="#a8a292" d="M-38 22l14-30 9-4 11-24 13 14 5 16 9-5 15 33q-38 12-76 0z"/>
    <path fill="#7f7c72" d="M-4-36l13 14 5 16 9-5 15 33q-17 6-34 6l5-18-10-14z"/>
    <path fill="#c4bead" d="M-4-36l-11 24 7 5zM-24-8l-9 20 12-7zM23-11l-9 5 6 14z"/>
    <path class="scrub" d="M-28 23h7M22 25h4"/>
  </g>
}

view Grove(hex: Hex) {
  peg = peg_of(hex)

  <Tree at={peg + Point(10.0 * wobble(hex, 1), -6.0)} can_bloom={wobble(hex, 2) > -0.4}/>
  <Tree at={peg + Point(-19.0, 22.0 + 5.0 * wobble(hex, 3))} can_bloom={wobble(hex, 4) > 0.3}/>
  <Palm at={peg + Point(20.0, 28.0 + 5.0 * wobble(hex, 5))}/>
}

view Tree(at: Point, can_bloom: Bool) {
  <g class="tree" transform={at.translation()}>
    <ellipse class="shadow" cx="5" rx="19" ry="6"/>
    <path fill="#6b4a2f" d="M-3 0l1-14h4l1 14z"/>
    <path fill="#35693f" d="M-12-9a10 10 0 0 1-3-19a15 14 0 0 1 29-1a10 10 0 0 1-1 20z"/>
    <path
      class="crown"
      class.flame={can_bloom}
      d="M-13-18a6 6 0 0 1 0-11a12 11 0 0 1 23-3a7 7 0 0 1-6 11a10 7 0 0 1-17 3z"
    />
  </g>
}

view Palm(at: Point) {
  <g class="tree" transform={at.translation()}>
    <ellipse class="shadow" cx="5" rx="12" ry="4"/>
    <path class="palm-trunk" d="M0 0q-2-18 4-34"/>
    <path
      fill="#2c7a4b"
      d="M4-34q-15-5-22 9q12-7 22-9q-8-15-21-8q13 1 21 8q1-15 14-15q-10 6-14 15q16-9 23 4q-12-4-23-4q14 4 13 17q-5-11-13-17q-12 6-10 17q3-11 10-17z"
      stroke="#2c7a4b"
      stroke-width="1.5"
    />
  </g>
}

view Mill(at: Point) {
  <g transform={at.translation()}>
    <path class="shadow" d="M-72-26h146l-4-10h-140z"/>
    for puff in 0..3 {
      <circle class="smoke" style.animation-delay="{-2 * puff}s" cx="-58" cy="-130" r="8"/>
    }
    <path fill="#a4523a" d="M-69-32l5-94h12l5 94z"/>
    <path fill="#843f2e" d="M-56-32v-94h4l5 94zM-66-129h16v6h-16z"/>
    <path fill="#e2d2ae" d="M20-32v-32h48v32z"/>
    <path fill="#6f8b8d" d="M20-60v-22h44l8 22z"/>
    <path fill="#f6ead0" d="M-50-30v-44h78v44z"/>
    <path fill="#b9482f" d="M-55-70l9-30h70l9 30z"/>
    <path fill="#f6ead0" d="M-30-98v-8h38v8z"/>
    <path fill="#9c3a26" d="M-35-104l5-9h38l5 9z"/>
    <path
      class="ribs"
      d="M-42-71l6-28M-29-71l4-28M-17-71l1-28M-5-71l-1-28M7-71l-4-28M20-71l-6-28M40-61l-1-20M50-61l-3-20M61-61l-5-20"
    />
    <path
      fill="#4b3a2e"
      d="M-21-30v-12a10 10 0 0 1 20 0v12zM-43-38v-12h10v12zM11-38v-12h10v12zM36-42v-10h8v10zM52-42v-10h8v10z"
    />
    <text class="mill-sign" x="-11" y="-57">"MILL"</text>
  </g>
}
