// Draws the pegs, the streams of marbles between them, and the slots with their odds.
import ./board { Board, Peg }
import ./booth { Booth }
import ./layout { peg_at, slots_bottom, slots_top }
import ./odds { Fraction }
import ./prize_art { PrizeArt }

// Each stream's width is in proportion to the share of marbles that take it.
pub view Streams(board: Board) {
  <g class="streams">
    <path
      d="M{layout.middle} {layout.chute_y}V{peg_at(board.rows(), 0, 0).y}"
      stroke-width={widest}
    />
    for i, stream in streams_of(board) key i { <path d={stream.path} stroke-width={stream.width}/> }
  </g>
}

const widest = 40.0

data Stream { path: Text, width: F64 }

fn streams_of(pegboard: Board) -> List<Stream> {
  var streams = List<Stream>()
  for row, pegs in pegboard.pegs {
    ways = board.ways_past(pegboard.pegs, row)
    for column, peg in pegs {
      for (next, quarters) in [(column, 4 - peg.rightward), (column + 1, peg.rightward)] {
        share = F64(ways[column] * quarters) / F64(board.tickets_for(row + 1))
        if share == 0.0 { continue }
        (from, to) = (peg_at(pegboard.rows(), row, column), peg_at(pegboard.rows(), row + 1, next))
        path = "M{from.x} {from.y}Q{to.x} {from.y} {to.x} {to.y}"
        streams.push(Stream { path, width: max(share * widest, 0.7) })
      }
    }
  }

  streams
}

pub view Pegs(board: Board) {
  for row, pegs in board.pegs key row {
    for column, peg in pegs key column {
      <g transform={peg_at(board.rows(), row, column).transform()}>
        <PegArt peg={peg} radius={layout.peg_radius(board.rows())}/>
      </g>
    }
  }
}

pub view PegArt(peg: Peg, radius: F64) {
  // Deflectors and ramps are drawn sloping down to the right, and mirrored for the left.
  live mirror = if peg.rightward < 2 { -1.0 } else { 1.0 }

  <g class="peg" data-peg={peg.name} transform="scale({@mirror * radius / 10.0} {radius / 10.0})">
    match peg {
      :pin => {
        <circle r="10" class="brass"/>
        <circle cx="-3" cy="-3" r="3" class="shine"/>
      }
      :left_deflector | :right_deflector => {
        <path class="deflector" d="M-4-9.5 25 9-1 10A10 10 0 0 1-4-9.5Z"/>
        <circle r="3.5" class="shine"/>
      }
      :left_ramp | :right_ramp => {
        <rect class="ramp" x="-22" y="-6" width="54" height="12" rx="6" transform="rotate(26)"/>
        <circle r="3.5" class="shine"/>
      }
    }
  </g>
}

pub view Slots(booth: Booth) {
  live rows = booth.board.rows()
  live width = layout.spacing(@rows)

  for slot, prize in booth.slots key slot {
    chance = odds.of_slot(booth, slot)
    <g
      class="slot"
      class.unreachable={chance.top == 0}
      transform="translate({layout.slot_x(@rows, slot)} 0)"
    >
      <rect
        class="pocket"
        x={2.0 - @width / 2.0}
        y={slots_top}
        width={@width - 4.0}
        height={slots_bottom - slots_top}
        rx="7"
      />
      <PrizeArt prize={prize} y={slots_top + 38.0} size={min(@width - 10.0, 56.0)}/>
      <PostedOdds chance={chance} room={@width - 8.0}/>
    </g>
  }
}

// A stacked fraction, in type that's small enough for its longest line to fit.
view PostedOdds(chance: Fraction, room: F64) {
  live digits = F64("{chance.bottom}".size)
  live font_size = min(room / (0.66 * @digits), 18.0)
  live bar = max(0.33 * @digits * @font_size, 10.0)

  <g class="posted" transform="translate(0 {slots_bottom + 27.0})" font-size={@font_size}>
    if chance.bottom == 1 {
      <text y="6">"{chance.top}"</text>
    } else {
      <text y="-5">"{chance.top}"</text>
      <path d="M{-@bar} 0H{@bar}"/>
      <text y={@font_size}>"{chance.bottom}"</text>
    }
  </g>
}
