// Drawings of the prizes. Each fills a square of 40 units around the origin.
import ./prizes { Prize }

// A prize among text.
pub view PrizeIcon(prize: Prize) {
  <svg class="prize-icon" viewBox="-21 -21 42 42" aria-hidden="true"><PrizeArt prize={prize}/></svg>
}

pub view PrizeArt(prize: Prize, x: F64 = 0.0, y: F64 = 0.0, size: F64 = 40.0) {
  <g class="prize" data-prize={prize.name} transform="translate({x} {y}) scale({size / 40.0})">
    match prize {
      :sticker => <Sticker/>
      :lollipop => <Lollipop/>
      :duck => <Duck/>
      :crown => <Crown/>
      :robot => <Robot/>
      :bear => <Bear/>
    }
  </g>
}

view Sticker() {
  <circle cy="4" r="14" fill="#58b7e8"/>
  <path d="M0-6 3 0l7 1-5 5 1 7-6-3-6 3 1-7-5-5 7-1Z" fill="#fffbe8" stroke="none"/>
}

view Lollipop() {
  <rect x="-1.8" y="0" width="3.6" height="19" rx="1.5" fill="#fffbe8"/>
  <circle cy="-7" r="12" fill="#f2679b"/>
  <path
    d="M0-7a2 2 0 0 1 3 2 4.5 4.5 0 0 1-8-1 6.5 6.5 0 0 1 12-4"
    fill="none"
    stroke="#fffbe8"
    stroke-width="2.4"
  />
}

view Duck() {
  <path d="M12-9l8 2.5-8 3.5Z" fill="#f57f2a"/>
  <path d="M-18-1q7 5 15 2a9.5 9.5 0 1 1 13 0q6 4 4 10-2 7-14 7-18 0-18-19Z" fill="#ffd93b"/>
  <path d="M-8 7q5 7 12 1" fill="none"/>
  <circle cx="6" cy="-8" r="1.6" class="dark"/>
}

view Crown() {
  <path d="M-14 16-18-8l10 9 8-15 8 15 10-9-4 24Z" fill="#f5b52e"/>
  <rect x="-15" y="11" width="30" height="7" rx="2" fill="#d8413a"/>
  for x in [-17, 0, 17] {
    <circle cx={x} cy={if x == 0 { -15 } else { -9 }} r="2.8" fill="#fffbe8"/>
  }
  <circle cy="3" r="2.8" fill="#58b7e8"/>
}

view Robot() {
  <path d="M-16 1h32v9h-5V5h-22v5h-5ZM-8 12h6v8h-6ZM2 12h6v8H2Z" fill="#d8413a"/>
  <rect x="-10" y="-1" width="20" height="15" rx="2" fill="#9fb8c9"/>
  <rect x="-9" y="-15" width="18" height="14" rx="3" fill="#cfdee8"/>
  <circle cy="-17.5" r="2.5" fill="#d8413a"/>
  <circle cy="6.5" r="3.5" fill="#ffd93b"/>
  <circle cx="-4" cy="-9.5" r="1.8" class="dark"/>
  <circle cx="4" cy="-9.5" r="1.8" class="dark"/>
  <path d="M-4-4.5h8"/>
}

view Bear() {
  <g fill="#c9854a">
    for side in [-1, 1] {
      <circle cx={side * 9} cy="-15" r="4.5"/>
      <ellipse cx={side * 12} cy="4" rx="6" ry="4"/>
    }
    <ellipse cy="8" rx="11" ry="11"/>
    <ellipse cy="-8" rx="11" ry="9.5"/>
    for side in [-1, 1] { <circle cx={side * 10} cy="15" r="5"/> }
  </g>
  <g fill="#f6dcb4" stroke="none">
    <ellipse cy="10" rx="5" ry="6"/>
    <ellipse cy="-4.5" rx="4.8" ry="3.8"/>
    for side in [-1, 1] { <circle cx={side * 10} cy="15" r="2.5"/> }
  </g>
  for side in [-1, 1] { <circle cx={side * 5} cy="-10" r="1.3" class="dark"/> }
  <ellipse cy="-5.5" rx="1.9" ry="1.3" class="dark"/>
  <path d="M-6-1 6 5v-6L-6 5Z" fill="#d8413a"/>
}
