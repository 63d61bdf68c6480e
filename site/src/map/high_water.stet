// The water that rises at the fords before the flood, and the marks on the pieces that it will
// take.
import ../rules/calendar { days_of_warning }
import ../rules/track { Piece }
import ../rules/valley { Valley }
import ./geometry { middle_of, peg_of }

// On the last day the water just covers the sandbar, so it never gets to a platform or a cottage.
pub view HighWater(valley: Valley, rise: Int) {
  size = 0.4 + 0.6 * F64(rise) / F64(days_of_warning)

  for hex in valley.hexes_where(ground => ground == :ford) key hex {
    <g class="high-water" transform="{peg_of(hex).translation()} scale({size.to_fixed(1)})">
      <ellipse rx="42" ry="34"/>
      <path d="M-24-18q4-5 8 0t8 0t8 0t8 0t8 0M-34 0q4-5 8 0t8 0M18 0q4-5 8 0t8 0M-16 19q4-5 8 0t8 0t8 0t8 0t8 0"/>
    </g>
  }
}

// The outline is wider than the train, which may be standing on the piece until its run.
pub view WashoutMark(piece: Piece) {
  heading = (peg_of(piece.east) - peg_of(piece.west)).degrees()

  <g class="washout" transform={middle_of(piece).translation()}>
    <rect transform="rotate({heading})" x="-42" y="-17" width="84" height="34" rx="17"/>
    <circle r="12"/>
    <path d="M-7.5-3q2.5-3.5 5 0t5 0t5 0M-7.5 4q2.5-3.5 5 0t5 0t5 0"/>
  </g>
}
