// Platforms and those who wait there, cottages, ruins, and the tents of people who are waiting to
// build.
import ./geometry { Point }
import ./layout { Lot }
import ./station { Station }

pub view Settlement(lot: Lot) {
  live station = lot.station

  <rect
    class="platform"
    transform="{@station.rails.translation()} rotate({@station.side.normal().degrees()})"
    x="-23"
    y="-24"
    width="46"
    height="12"
    rx="2"
  />
  <g transform={@station.shelter().translation()}>
    <g class="built">
      <path class="posts" d="M-10 1v-14M10 1v-14M-6-3h12"/>
      <path fill="#fff6df" d="M-15-11l3-11h24l3 11z"/>
      <path fill="#c2412b" d="M-15-11l3-11h5l-2 11zM-3-11l0.5-11h5l0.5 11zM9-11l-2-11h5l3 11z"/>
    </g>
  </g>
  for i, site in lot.cottages key i {
    <Cottage at={site} number={i} is_lived_in={i < lot.village.families}/>
  }
}

// The passengers stand in a row along the platform.
pub view Travelers(station: Station, waiting: Int) {
  for i in 0..waiting {
    <g
      class="traveler"
      transform={station.point_at(8.0 * F64(i) - 4.0 * F64(waiting - 1)).translation()}
    >
      <path d="M0-4v5"/>
      <circle cy="-10" r="3.4"/>
    </g>
  }
}

pub view Signal(station: Station) {
  <g class="signal" transform="{station.signal().translation()} scale({station.outward()} 1)">
    <path class="mast" d="M-1.5 0v-30h3v30z"/>
    <g transform="translate(0 -25)">
      <g class="arm" transform="rotate(-35)">
        <path fill="#d8291a" d="M-3-3.5h21v7h-21z"/>
        <path fill="#fff" stroke="none" d="M10-3h4v6h-4z"/>
      </g>
    </g>
    <circle class="lamp" cy="-25" r="3.6"/>
  </g>
}

view Cottage(at: Point, number: Int, is_lived_in: Bool) {
  <g
    class="cottage paint-{number % 4}"
    class.deserted={not is_lived_in}
    transform={at.translation()}
  >
    <g class="built">
      <ellipse class="dooryard" cy="8" rx="20" ry="7"/>
      <path class="wall" d="M-12 9v-17h24v17z"/>
      <path class="roof" d="M-16-5l6-13h20l6 13zM5-17v-5h4v5z"/>
      <path fill="#4b3a2e" d="M-8 9v-11h6v11z"/>
      <path class="window" d="M2-2h7v6h-7z"/>
      if is_lived_in {
        <g class="resident"><path d="M17 6v4"/><circle cx="17" cy="1" r="2.6"/></g>
      }
    </g>
  </g>
}

// This is all that's left of a cottage in a ruin.
pub view Rubble(at: Point) {
  <g class="rubble" transform={at.translation()}>
    <path class="stones" d="M-14 9v-19l5-5v6h4v6h5v4h5v-5h4v-4h4v17z"/>
    <path class="cracks" d="M-14-3h5M-2 5h8M9 0h4M2 5v4"/>
    <path fill="#4b4a42" d="M-10 9v-7q2.5-4 5 0v7z"/>
    <path class="stones" d="M11 13v-4h6v4zM1 14v-3h5v3z"/>
    <path class="weeds" d="M-15 12l-3-7m4 7v-8m2 8l3-5M8 10l-1-6m2 6l2-4"/>
  </g>
}

pub view Nameboard(lot: Lot) {
  <g transform={lot.name_at.translation()}>
    <text class={if lot.village.is_ruin { "ruin-name" } else { "village-name" }}>
      {lot.village.name}
    </text>
    if lot.village.plea is some(plea) { <text class="plea" y="17">{plea}</text> }
  </g>
}

pub view Tent(at: Point) {
  <g class="tent" transform={at.translation()}>
    <g class="built">
      <path fill="#fffaea" stroke="#8a6a45" d="M-16 8l16-24 16 24z"/>
      <path fill="#6b4a2f" d="M-5 8l5-14 5 14z"/>
      <path fill="#c2412b" stroke="#c2412b" d="M0-16v-9l8 3-8 3"/>
    </g>
  </g>
}
