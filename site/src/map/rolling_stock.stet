// The engine, its coach and its wagons. Each is a stack of flat slices that turn together, so that
// it looks solid whichever way it's heading.
import ./joints { Stretch }

// How many pieces ahead of the train's middle each vehicle is.
const engine_offset = 0.68
const coach_offset = 0.15
const wagon_offsets: List<F64> = [-0.25, -0.56, -0.87]

pub view RollingStock(stretch: Stretch, loads: Int, riders: Int, is_working: Bool) {
  <g class="train">
    for i, offset in [coach_offset] + wagon_offsets key i {
      <path
        class="coupling"
        d="M{stretch.point_at(offset).pair()} L{stretch.point_at(offset + 0.3).pair()}"
      />
    }
    for i, offset in wagon_offsets key i {
      <g class="wagon" class.full={i < loads} transform={stretch.point_at(offset).translation()}>
        <Wagon heading={stretch.heading_at(offset)} is_full={i < loads}/>
      </g>
    }
    <g class="coach" transform={stretch.point_at(coach_offset).translation()}>
      <Coach heading={stretch.heading_at(coach_offset)} riders={riders}/>
    </g>
    <g class="engine" transform={stretch.point_at(engine_offset).translation()}>
      <Engine heading={stretch.heading_at(engine_offset)} is_working={is_working}/>
    </g>
  </g>
}

// Draws a shape at each height from `bottom` to `top`.
view Solid(heading: F64, bottom: Int, top: Int, children: view()) {
  for height in bottom..=top {
    <g transform="translate(0 {-height}) rotate({heading.to_fixed(1)})">children()</g>
  }
}

view Wagon(heading: F64, is_full: Bool) {
  <Solid heading={heading} bottom={-1} top={1}><path class="wheels" d="M-6-5v10M6-5v10"/></Solid>
  <Solid heading={heading} bottom={3} top={4}><path fill="#5d3a22" d="M-11-9h22v18h-22z"/></Solid>
  <Solid heading={heading} bottom={6} top={6}>
    <path class="deck" d="M-11-9h22v18h-22zM-11-3h22M-11 3h22"/>
  </Solid>
  if is_full {
    <g class="cargo">
      <Solid heading={heading} bottom={9} top={13}>
        <path fill="#a37f2a" d="M-11-8h22v16h-22z"/>
      </Solid>
      <Solid heading={heading} bottom={14} top={14}>
        <path class="canes" d="M-10-6h21M-12-2h22M-10 2h22M-11 6h21"/>
      </Solid>
    </g>
  }
  <Solid heading={heading} bottom={8} top={13}>
    <path class="stakes" d="M-7-9h0M7-9h0M-7 9h0M7 9h0"/>
  </Solid>
}

// It's open, so that the riders can be counted. They sit two to a bench, from the front.
view Coach(heading: F64, riders: Int) {
  <Solid heading={heading} bottom={-1} top={1}><path class="wheels" d="M-12-5v10M12-5v10"/></Solid>
  <Solid heading={heading} bottom={3} top={9}><path fill="#27508c" d="M-19-10h38v20h-38z"/></Solid>
  <Solid heading={heading} bottom={10} top={10}>
    <path class="saloon" d="M-18-9h36v18h-36z"/>
    <path class="benches" d="M-13.5-6v12M-4.5-6v12M4.5-6v12M13.5-6v12"/>
  </Solid>
  for i in 0..riders {
    (along, across) = (13.5 - 9.0 * F64(i / 2), if i % 2 == 0 { -4.5 } else { 4.5 })
    <g class="rider">
      <Solid heading={heading} bottom={11} top={13}>
        <circle class="coat" cx={along} cy={across} r="3.8"/>
      </Solid>
      <Solid heading={heading} bottom={17} top={17}>
        <circle class="head" cx={along} cy={across} r="3.2"/>
      </Solid>
    </g>
  }
}

view Engine(heading: F64, is_working: Bool) {
  <Solid heading={heading} bottom={-1} top={1}>
    <path class="wheels" d="M-13-6v12M0-6v12M13-6v12"/>
  </Solid>
  <Solid heading={heading} bottom={3} top={5}>
    <path fill="#a5291b" d="M-22-10h41l5 10-5 10h-41z"/>
  </Solid>
  <Solid heading={heading} bottom={6} top={14}>
    <path fill="#2a2726" d="M10-6h7q5 6 0 12h-7z"/>
    <path fill="#14604f" d="M-21-9h15v3h19v12h-19v3h-15z"/>
    <path class="brass" d="M0-6v12M9-6v12"/>
  </Solid>
  <Solid heading={heading} bottom={15} top={15}>
    <path fill="#23917a" d="M-21-9h15v4h18v10h-18v4h-15z"/>
    <path class="brass" d="M0-5v10M9-5v10"/>
  </Solid>
  <Solid heading={heading} bottom={16} top={21}>
    <path class="cab" d="M-20-8h13v16h-13z"/>
    <circle fill="#ecc04f" cx="3" r="3"/>
    <circle fill="#2a2726" cx="14" r="3"/>
  </Solid>
  <Solid heading={heading} bottom={22} top={24}>
    <path fill="#b8791a" d="M-23-10h19v20h-19z"/>
    <circle fill="#2a2726" cx="14" r="3.5"/>
  </Solid>
  <Solid heading={heading} bottom={25} top={25}>
    <path fill="#f4b93c" d="M-23-10h19v20h-19z"/>
  </Solid>
  <Solid heading={heading} bottom={27} top={28}><circle class="funnel" cx="14" r="4.2"/></Solid>
  for puff in 0..3 {
    <g class="steam" class.hard={is_working} style.animation-delay="{-800 * puff}ms">
      <Solid heading={heading} bottom={33} top={33}><circle fill="#fff" cx="14" r="5"/></Solid>
    </g>
  }
}
