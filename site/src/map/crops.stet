// The cane in the fields, and the loads that wait there.
import ../rules/cane { Plot, Stage, freshness }
import ../rules/hex { Hex }
import ../rules/track { Piece }
import ../rules/valley { Valley }
import ./geometry { Point, hex_radius, middle_of, outline, peg_of }

// Repeats a plant, which is a relative path, in rows that fill a hexagon.
fn planted(plant: Str) -> Text {
  var path = ""
  for row, count in [3, 4, 5, 4, 3] {
    for i in 0..count {
      root =
        Point(16.0 * F64(i) - 8.0 * F64(count - 1), 14.0 * F64(row) - 25.0 + F64((i * 2 + row) % 3))
      path += "M{root.pair()}{plant}"
    }
  }

  path
}

const stumps: Text = planted("m-2 0l-1-4m4 4l1-5")
const sprouts: Text = planted("q0-6-5-8m5 8q0-7 5-9m-5 9v-7")
const stalks: Text = planted("m-2 0l-1-15m4 15l1-17")
const low_leaves: Text = planted("m0-8q-5-11-12-5m12 5q5-12 12-6")
const high_leaves: Text = planted("m0-14q-2-11-9-10m9 10q2-13 9-11")
const plumes: Text = planted("m1-22q0-6 3-9")

pub view CanePlot(hex: Hex, plot: Plot) {
  live stage = plot.stage()

  <g class="plot {@stage.name}" transform={peg_of(hex).translation()}>
    <polygon class="soil" points={outline(hex_radius - 5.0)}/>
    <path class="furrows" d="M-26-23h52M-35-9h70M-35 5h70M-35 19h70M-17 33h34"/>
    <Plants key={@stage} stage={@stage}/>
  </g>
}

view Plants(stage: Stage) {
  <g class="plants">
    match stage {
      :stubble => <path class="stumps" d={stumps}/>
      :shoots => <path class="sprouts" d={sprouts}/>
      :tall | :ripe => {
        <path class="stalks" d={stalks}/>
        <path class="low-leaves" d={low_leaves}/>
        <path class="high-leaves" d={high_leaves}/>
        if stage == :ripe { <path class="plumes" d={plumes}/> }
      }
    }
  </g>
}

// A fence runs along each side that's shared by plots of two growers.
pub view Fences(valley: Valley) {
  for hex in valley.fields() key hex {
    for other in hex.neighbors() key other {
      ground = valley.ground_at(other)
      if other.column > hex.column
          and ground is some(:field(_))
          and ground != valley.ground_at(hex) {
        <Fence across={Piece(hex, other)}/>
      }
    }
  }
}

view Fence(across: Piece) {
  heading = (peg_of(across.east) - peg_of(across.west)).degrees()

  <g class="fence" transform="{middle_of(across).translation()} rotate({heading})">
    <path class="fence-edge" d="M0-24v48"/>
    <path class="fence-bar" d="M0-24v48"/>
    for y in [-24, -8, 8, 24] { <circle class="fence-post" cy={y} r="3.6"/> }
  </g>
}

pub view Signpost(at: Point, name: Str) {
  <text class="signpost" transform={at.translation()}>{name}</text>
}

// Says how soon a ripe plot will be cut.
pub view Countdown(hex: Hex, days: Int) {
  <g class="countdown" transform={peg_of(hex).translation()}>
    <rect x="-25" y="-10" width="50" height="20" rx="10"/>
    <text y="4.5">{days.with_noun("day", "days")}</text>
  </g>
}

// Marks the peg that the track has to reach.
pub view Beacon(hex: Hex) {
  <g transform={peg_of(hex).translation()}><circle class="beacon" r="10"/></g>
}

pub view Stack(hex: Hex, sweetness: Int) {
  <g class="load {freshness(sweetness).name}" transform={peg_of(hex).translation()}>
    <g class="bundle">
      <ellipse cx="-6" cy="-15" rx="23" ry="5" fill="#0003"/>
      <path class="canes-edge" d="M-27-18h38M-25-23h37M-24-28h33M-20-33h26"/>
      <path class="canes" d="M-27-18h38M-25-23h37M-24-28h33M-20-33h26"/>
      <path class="twine" d="M-15-35q-3 9-2 19M0-35q3 9 2 19"/>
      <circle class="tag" cx="21" cy="-28" r="12.5"/>
      <text x="21" y="-23">"{sweetness}"</text>
    </g>
  </g>
}
