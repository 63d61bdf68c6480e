// The track on the ground, and the pegs that it runs between.
import ../rules/game { Game }
import ../rules/track { Piece, Track }
import ./geometry { Curve, Point, peg_of }
import ./joints { all_spans }

const half_gauge = 5.0

pub view Pegs(game: Game) {
  for hex in game.valley.hexes_where(ground => ground.can_bear_track()) key hex {
    if not game.is_clear(hex) { continue }
    <circle class="peg" cx={peg_of(hex).x} cy={peg_of(hex).y} r="3.2"/>
  }
}

// All the beds are drawn, and then all the sleepers, so that a switch looks like one piece of work.
pub view Rails(track: Track, usable: Set<Piece>) {
  // Gray rails go under the live ones that they meet.
  live spans = all_spans(track).sorted_by(span => span.lies_on(usable))
  live hairpins = Set.of(@spans.filter(span => span.shape == :hairpin).map(span => span.hex))

  for i, span in @spans key i {
    <path class="bed" class.cut-off={not span.lies_on(usable)} d={span.curve.path()}/>
  }
  for i, span in @spans key i {
    <path
      class="sleepers"
      class.cut-off={not span.lies_on(usable)}
      d={span.curve.path()}
      pathLength={if span.shape is :straight | :curve { 80 } else { 40 }}
    />
  }
  for i, span in @spans key i {
    <path
      class="rails {span.shape.name}"
      class.cut-off={not span.lies_on(usable)}
      d="{span.curve.shifted(half_gauge).path()} {span.curve.shifted(-half_gauge).path()}"
    />
    if span.shape == :dead_end { <BufferStop curve={span.curve}/> }
  }
  for hex in @hairpins key hex { <Warning at={peg_of(hex)}/> }
}

view BufferStop(curve: Curve) {
  <path class="buffer" d="M{curve.shifted(8.0).to.pair()} L{curve.shifted(-8.0).to.pair()}"/>
}

view Warning(at: Point) {
  <g class="too-sharp" transform={at.translation()}>
    <circle r="10"/>
    <path d="M-3.5-3.5l7 7m0-7l-7 7"/>
  </g>
}
