// Draws a rosette, and the row of them that hangs on the awning.
import ./challenges { Challenge }
import ./prize_art { PrizeArt }
import ./prizes { Prize }

// Its middle is at the origin, and its ribbons reach 60 units below that.
pub view RosetteArt(prize: Prize) {
  <path fill="#2c5cb8" d="M-20 14-30 56l14-7 9 10L2 18ZM20 14l10 42-14-7-9 10-9-41Z"/>
  for angle in 0..360 by 24 {
    <circle fill="#4f7fd1" cy="-26" r="8" transform="rotate({angle})"/>
  }
  <circle fill="#f3c35a" r="23" stroke="#fffbe8" stroke-width="3"/>
  <PrizeArt prize={prize} size={30.0}/>
}

// They go up from each end in turn, to leave the middle for the notice that sales are waiting.
pub view Rosettes(won: List<Challenge>) {
  for place, challenge in won key place {
    from_end = 40 + 46 * (place / 2)
    x = if place % 2 == 0 { from_end } else { 720 - from_end }
    <g class="hung" transform="translate({x} 27) scale(0.62)">
      <title>{challenge.label}</title>
      if challenge.wants().last() is some(dearest) { <RosetteArt prize={dearest.prize}/> }
    </g>
  }
}
