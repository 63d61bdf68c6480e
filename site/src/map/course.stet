// Marks the track that today's run will cover, and where the train will stop.
import ../rules/forecast { Forecast }
import ../rules/track { Track }
import ../rules/train { Train }
import ./joints { Stretch }

// The line of the rails under a train that stands here.
fn footprint(track: Track, train: Train) -> Text {
  stretch = Stretch(track, train, train, 0.0)
  "M" + List.filled_by(9, i => stretch.point_at(F64(i - 4) / 4.0).pair()).join("L")
}

// This goes under the rails, and shows on both sides of them.
pub view Course(track: Track, forecast: Forecast) {
  if forecast.steps() > 0 {
    for position in Set.of(forecast.positions) key position {
      <path class="course" d={footprint(track, position)}/>
    }
  }
  <path class="stop-edge" d={footprint(track, forecast.stop())}/>
  <path class="stop" d={footprint(track, forecast.stop())}/>
}

// The train may be standing there already, so the sign hangs below the rails.
pub view StopSign(track: Track, train: Train) {
  live stretch = Stretch(track, train, train, 0.0)

  across = (@stretch.point_at(0.1) - @stretch.point_at(-0.1)).normal()
  below = if across.y < 0.0 { across * -1.0 } else { across }

  <g class="stop-sign" transform={(@stretch.point_at(0.0) + below * 26.0).translation()}>
    <rect x="-22" y="-9" width="44" height="18" rx="9"/>
    <text y="4">"STOP"</text>
  </g>
}
