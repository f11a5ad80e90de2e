// Draws the falling marbles, and counts those that have landed.
import ./afternoon { Afternoon, beats_to_fall }
import ./board { Board }
import ./booth { Marble }
import ./clock
import ./layout { slots_bottom, slots_top }

pub view Marbles(today: Afternoon) {
  for marble in today.booth.falling key marble.player {
    <FallingMarble marble={marble} board={today.booth.board} beat={today.beat}/>
  }
}

// A player holds a marble of the same color as the one that they're watching.
pub fn hue_of(player: Int) -> Int { player * 67 % 360 }

view FallingMarble(marble: Marble, board: Board, beat: Int) {
  live route = board.route(marble.ticket)
  live fallen = (F64(beat - marble.sold_at) + clock.progress) / F64(beats_to_fall)
  live radius = layout.marble_radius(board.rows())

  <g class="marble" transform={layout.along(@route, @fallen).transform()}>
    <circle r={@radius} fill="hsl({hue_of(marble.player)} 90% 68%)"/>
    <circle class="glint" cx={-@radius / 3.0} cy={-@radius / 3.0} r={@radius / 3.5}/>
  </g>
}

pub view Tallies(today: Afternoon) {
  live rows = today.booth.board.rows()
  live width = layout.spacing(@rows) - 4.0

  if today.wins.last() is some(win) {
    <rect
      key={win.player}
      class="flash"
      x={layout.slot_x(@rows, win.slot) - @width / 2.0}
      y={slots_top}
      width={@width}
      height={slots_bottom - slots_top}
      rx="7"
    />
  }
  for slot in 0..=@rows {
    <text class="tally" x={layout.slot_x(@rows, slot) + @width / 2.0 - 4.0} y={slots_top + 15.0}>
      "{today.wins.count(win => win.slot == slot)}"
    </text>
  }
}
