// The picture of the booth.
import ./board_art
import ./booth { Booth }
import ./fittings { Fittings }
import ./game
import ./layout { board_left, board_width, slots_bottom }
import ./marbles { Marbles, Tallies }
import ./midway { Midway }
import ./money { dollars }
import ./notices { Notice }
import ./prize_art { PrizeArt }
import ./prizes { Prize }
import ./rosettes { Rosettes }

pub view Scene() {
  live won = game.season.rosettes()
  live honors = @won.size.with_noun("rosette", "rosettes")
  live label = if @won.is_empty() { "The marble booth" } else { "The marble booth, with {@honors}" }

  <div class="scene">
    <svg viewBox="0 0 {layout.size} {layout.size}" role="img" aria-label={@label}>
      <Midway/>
      <Cabinet/>
      <board_art.Streams board={game.booth.board}/>
      <Shelves booth={game.booth}/>
      <board_art.Pegs board={game.booth.board}/>
      <board_art.Slots booth={game.booth}/>
      if game.today is some(today) {
        <Tallies today={today}/>
        <Marbles today={today}/>
      }
      <Counter/>
      <Awning/>
      <Rosettes won={@won}/>
    </svg>
    if game.is_morning { <Fittings booth={game.booth}/> }
    <Notice/>
  </div>
}

view Cabinet() {
  <rect class="frame" x="14" y="30" width="692" height="528" rx="10"/>
  <rect class="felt" x={board_left - 6.0} y="40" width={board_width + 12.0} height="462"/>
  <rect
    class="paper"
    x={board_left - 6.0}
    y={slots_bottom + 4.0}
    width={board_width + 12.0}
    height="50"
  />
  for x in [26, 694] {
    <rect class="post" x={x - 7} y="558" width="14" height="130"/>
    for y in 86..550 by 35 { <circle class="bulb" cx={x} cy={y} r="4.5"/> }
  }
}

view Awning() {
  <path class="chute" d="M326 50h68l-14 40h-40Z"/>
  for stripe in 0..15 {
    top = 22 + stripe * 45
    <path
      class={if stripe % 2 == 0 { "red" } else { "cream" }}
      d="M{top} 2h45L{stripe * 48 + 48} 40a24 22 0 0 1-48 0Z"
    />
  }
}

view Counter() {
  live is_champion = game.season.is_grand_champion()
  live boast = if @is_champion { "Grand Champion" } else { "everyone wins something" }

  <rect class="counter" x="0" y="676" width="720" height="44" rx="8"/>
  <rect class="counter-top" x="0" y="672" width="720" height="11" rx="5"/>
  <text class="price-sign" x={layout.middle} y="709">
    "★ {dollars(game.booth.price)} a turn ★ {@boast} ★"
  </text>
}

// The shelves are in the corners that the pegs leave free, so the lower ones are shorter.
view Shelves(booth: Booth) {
  for level, prize in [Prize.duck, Prize.lollipop, Prize.sticker] key level {
    <Shelf prize={prize} stock={booth.stock(prize)} level={level} side={-1.0}/>
  }
  for level, prize in [Prize.bear, Prize.robot, Prize.crown] key level {
    <Shelf prize={prize} stock={booth.stock(prize)} level={level} side={1.0}/>
  }
}

view Shelf(prize: Prize, stock: Int, level: Int, side: F64) {
  live length = 200.0 - 48.0 * F64(level)
  live item_size = if prize == :bear { 52.0 } else { 32.0 }
  live pitch = 0.7 * @item_size
  live room = ((@length - @item_size) / @pitch).to_int_clamped(0, 20) + 1
  live wall = layout.middle + side * (board_width / 2.0 + 6.0)

  <g class="shelf" data-prize={prize.name} transform="translate({@wall} {126 + 60 * level})">
    for place in 0..min(stock, @room) {
      x = -side * (4.0 + @item_size / 2.0 + F64(place) * @pitch)
      <PrizeArt prize={prize} x={x} y={-@item_size / 2.0} size={@item_size}/>
    }
    <path d="M0 3H{-side * @length}"/>
    <text x={-side * 8.0} y="21" text-anchor={if side < 0.0 { "start" } else { "end" }}>
      {prize.counted(stock)}
    </text>
  </g>
}
