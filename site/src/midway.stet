// The view over the counter, where the visitors file past from left to right.
import ./afternoon { Afternoon }
import ./clock
import ./crowd
import ./game
import ./marbles { hue_of }
import ./money { short_dollars }
import ./prize_art { PrizeArt }
import ./visitor_art { VisitorArt }

const ground = 116

// Whoever was served last stands here, and the others are a stride apart.
const till_x = 150
const stride = 56

// How many are drawn before and after the till. The farthest each way is just out of sight.
const approaching = 4
const leaving = 11

pub view Midway() {
  <svg x="33" y="558" width="654" height={ground} style.--beat="{clock.beat_length}ms">
    <Skyline/>
    if game.today is some(today) {
      <Parade today={today}/>
      for number in max(today.served - leaving, 0)..min(
        today.served + approaching,
        today.line.size,
      ) {
        <Walker today={today} number={number}/>
      }
    } else {
      <Chalkboard/>
    }
  </svg>
}

view Walker(today: Afternoon, number: Int) {
  live visitor = today.line[number]
  live is_playing = today.booth.falling.any(marble => marble.player == number)
  live win = today.wins.last_where(win => win.player == number)
  live has_declined = number < today.served and not @is_playing and @win is none

  <g
    class="walker"
    class.declined={@has_declined}
    style.translate="{till_x + (today.served - 1 - number) * stride}px {ground}px"
  >
    <VisitorArt kind={@visitor.kind} look={@visitor.keenness} is_smiling={not @has_declined}/>
    if @is_playing {
      <circle class="held-marble" cx="14" cy="-22" r="8" fill="hsl({hue_of(number)} 90% 68%)"/>
      <text class="paid" y="-74">"+{short_dollars(today.booth.price)}"</text>
    }
    if @win is some(win) {
      if today.parade?.player == number {
        <circle class="halo" cy="-86" r="28"/>
        <PrizeArt prize={win.prize} y={-86.0} size={46.0}/>
      } else {
        <PrizeArt prize={win.prize} x={8.0} y={-21.0} size={34.0}/>
      }
    }
  </g>
}

// A winner who has left the line with a prize that's still drawing looks comes back behind it.
view Parade(today: Afternoon) {
  if today.parade is some(parade) and parade.player < today.served - leaving {
    winner = today.line.get(parade.player) else return
    <g
      key={parade.player}
      class="walker parade"
      style.translate="{parade.audience * 19 - 20}px {ground - 6}px"
    >
      <VisitorArt kind={winner.kind} look={winner.keenness}/>
      <circle class="halo" cy="-82" r="28"/>
      <PrizeArt prize={parade.prize} y={-82.0} size={50.0}/>
    </g>
  }
}

view Chalkboard() {
  <g class="chalkboard">
    <rect x="112" y="18" width="430" height="104" rx="6"/>
    for row, line in chalked_on(game.season.day()) key row {
      <text x="327" y={52 + 24 * row}>{line}</text>
    }
  </g>
}

fn chalked_on(day: Int) -> List<Text> {
  if day == 1 {
    return [
      "Pick a peg to bend the odds,",
      "or a slot to change its prize.",
      "Then stock the shelves, and open!",
    ]
  }

  (today, tomorrow) = (crowd.occasion_on(day), crowd.occasion_on(day + 1))
  ["Today: {today.label.lower_ascii()}.", today.tip, "Tomorrow: {tomorrow.label.lower_ascii()}."]
}

view Skyline() {
  <linearGradient id="sky" x2="0" y2="1">
    <stop offset="0" stop-color="#8fd0e3"/>
    <stop offset="1" stop-color="#ffe7b8"/>
  </linearGradient>
  <rect width="654" height={ground} fill="url(#sky)"/>
  <g class="far">
    <path d="M-10 116V72L48 34V18l14 5-12 5v6l58 38v44ZM250 116V84l46-30 46 30v32ZM380 116V92l34-22 34 22v24Z"/>
    <g transform="translate(596 58)">
      <path d="M0 0-26 58H26Z"/>
      <g class="wheel">
        <circle r="42"/>
        for angle in 0..360 by 45 {
          <path transform="rotate({angle})" d="M0 0V-42m0-5a5 5 0 1 0 .1 0"/>
        }
      </g>
    </g>
  </g>
}
