// The booth: a board, the prize in each slot, the shelves and the till. All money is in cents.
import json { Json }
import ./board { Board, Peg, max_rows }
import ./prizes { Prize }
import ./venues { Venue, venue_for }

pub const shelf_size = 999
pub const min_price = 25
pub const max_price = 10_00

pub type Count = Int where 0 <= it <= shelf_size, "A shelf holds from 0 to 999."
pub type Price = Int where min_price <= it <= max_price
pub type Refusal = too_dear | marbles_falling | largest_board | nothing_left

// `player` and `sold_at` say whose marble it is, and when it was dropped.
pub data Marble is Json { ticket: Int, player: Int, sold_at: Int }

pub type Booth {
  pub readonly board: Board,
  pub readonly slots: List<Prize>,
  pub readonly price: Price,
  pub readonly cash: Int,
  pub readonly falling: List<Marble> = [],
  shelves: [Count; 6],
}
  // Every slot has a prize, so everyone wins something.
  claim @slots.size == @board.ways.size
  claim @cash >= 0
  claim every marble in @falling { 0 <= marble.ticket < @board.tickets() }
  // Even if all the falling marbles land in the same slot, there's a prize for each.
  claim every slot, prize in @slots {
    @board.ways[slot] == 0 or @shelves[Int(prize)] >= @falling.size
  }
  // A marble falls through the board, and for the prizes, that were posted when it was sold.
  claim every method {
    (old @falling).is_empty() or (@board == old @board and @slots == old @slots)
  }

pub Booth is Json

pub fn Booth.new() -> Booth {
  Booth {
    board: Board(),
    slots: [:crown, :lollipop, :sticker, :duck, :bear],
    price: 3_00,
    cash: 30_00,
    shelves: [18, 14, 14, 4, 0, 2],
  }
}

pub fn Booth.stock(self, prize: Prize) -> Count { @shelves[Int(prize)] }

pub fn Booth.venue(self) -> Venue { venue_for(@board.rows()) }

pub fn Booth.next_venue(self) -> Venue? {
  if @board.rows() < max_rows { venue_for(@board.rows() + 1) } else { none }
}

// The cash, and the stock at what it cost.
pub spec fn Booth.assets(self) -> Int { @cash + Prize.all.sum(prize => @stock(prize) * prize.cost) }

// What the till would hold if the stock and the pegs all went back.
pub spec fn Booth.worth(self) -> Int { @assets() + @board.value() }

// Whether the owner could have a prize to offer tomorrow. One is enough to open with, since every
// slot can hold the same. While marbles are falling, the stock may be owed, so only the till
// counts.
pub spec fn Booth.can_carry_on(self) -> Bool {
  means = if @falling.is_empty() { @worth() } else { @cash }
  any prize: Prize { prize.cost <= means }
}

// The cost of one of each prize that can be won.
pub spec fn Booth.opening_cost(self) -> Int {
  Prize.all.sum(prize => if @can_award(prize) { prize.cost } else { 0 })
}

pub spec fn Booth.can_afford_to_open(self) -> Bool { @opening_cost() <= @assets() }

pub fn Booth.stock_value(self) -> Int { Prize.all.sum(prize => @stock(prize) * prize.cost) }

// What the till would hold if the stock went back.
pub fn Booth.money_for_stock(self) -> Int {
  claim result == @assets()

  @cash + @stock_value()
}

// Whether sending everything back, and then spending this much, would leave the price of the
// cheapest prize.
fn Booth.could_buy_a_prize(self, after_spending: Int = 0) -> Bool {
  @money_for_stock() + @board.value() - after_spending >= Prize.sticker.cost
}

// Whether sending everything back wouldn't buy the cheapest prize. Only an old save can be so.
pub fn Booth.is_stuck(self) -> Bool {
  claim if @falling.is_empty() { result == not @can_carry_on() }

  not @could_buy_a_prize()
}

pub fn Booth.can_award(self, prize: Prize) -> Bool {
  claim result == any slot, held in @slots { held == prize and @board.ways[slot] > 0 }

  for slot, held in @slots {
    if held == prize and @board.ways[slot] > 0 { return true }
  }

  false
}

// The prizes that can be won, but whose shelves are bare.
pub fn Booth.sold_out(self) -> List<Prize> {
  claim every prize: Prize {
    result.has(prize) == (@can_award(prize) and @stock(prize) == 0)
  }

  Prize.all.filter(prize => @stock(prize) == 0 and @can_award(prize))
}

// Whether the shelves could honor one more marble, wherever it and those already falling land.
pub fn Booth.can_sell(self) -> Bool {
  claim result == every prize: Prize { not @can_award(prize) or @stock(prize) > @falling.size }

  for slot, prize in @slots {
    if @board.ways[slot] > 0 and @stock(prize) <= @falling.size { return false }
  }

  true
}

// Takes the price of a turn and drops the marble, unless sales are paused.
pub fn Booth.sell(edit self, marble: Marble) -> Bool {
  require 0 <= marble.ticket < @board.tickets()
  claim result == (old self).can_sell()
  claim if not result { identical(self, old self) }
  claim if result {
    @cash == old @cash + @price and @falling == old @falling + [marble]
  }

  claim identical(self, Booth { ..old self, cash: @cash, falling: @falling })

  if not @can_sell() { return false }
  @cash += @price
  @falling.push(marble)
  true
}

// Lands the marble that has been falling longest, hands over its prize, and returns its slot.
pub fn Booth.land(edit self) -> Int {
  require not @falling.is_empty()
  claim result == @board.slot_of((old @falling)[0].ticket)
  claim @falling == (old @falling)[1..]

  // The prize that was won leaves its shelf, and nothing else does.
  claim every prize: Prize {
    @stock(prize) == (old self).stock(prize) - Int(prize == @slots[result])
  }

  claim identical(self, Booth { ..old self, shelves: @shelves, falling: @falling })
  claim never panics

  slot = @board.slot_of(@falling[0].ticket)
  shelf = Int(@slots[slot])
  _ = @falling.remove(0)
  @shelves[shelf] -= 1
  slot
}

// Buys prizes, or returns them for what they cost, until the shelf has `count`.
pub fn Booth.set_stock(edit self, prize: Prize, count: Count) {
  claim succeeds == (old self).can_pay((count - (old self).stock(prize)) * prize.cost)
  claim if fails { identical(self, old self) } else { @stock(prize) == count }
  claim every other: Prize { other == prize or @stock(other) == (old self).stock(other) }
  claim @assets() == (old self).assets()
  claim identical(self, Booth { ..old self, cash: @cash, shelves: @shelves })

  @pay((count - @stock(prize)) * prize.cost)
  @shelves[Int(prize)] = count
}

// What it takes to swap a peg, since the old one is returned for what it cost.
pub fn Booth.cost_to_fit(self, row: Int, column: Int, peg: Peg) -> Int {
  require @board.has_peg(row, column)

  peg.cost - @board.pegs[row][column].cost
}

pub fn Booth.fit(edit self, row: Int, column: Int, peg: Peg) {
  require @board.has_peg(row, column)
  spec pegs = old @board.pegs
  claim succeeds == (old self).can_pay(peg.cost - pegs[row][column].cost)
  claim if fails { identical(self, old self) } else { @board.pegs[row][column] == peg }

  // That one peg is all that changes, and the owner is no richer or poorer for it.
  claim if succeeds {
    @board.pegs == pegs.with_item_at(row, pegs[row].with_item_at(column, peg))
  }

  // The board is the one that the peg's menu showed the odds of.
  claim if succeeds { @board == (old self).if_fitted(row, column, peg).board }

  claim identical(self, Booth { ..old self, board: @board, cash: @cash })
  claim @worth() == (old self).worth()

  @pay(@cost_to_fit(row, column, peg))
  @board = @board.with_peg(row, column, peg)
}

// The booth as it would be with this peg, whether or not the till could pay for it.
pub fn Booth.if_fitted(self, row: Int, column: Int, peg: Peg) -> Booth {
  require @board.has_peg(row, column) and @falling.is_empty()

  Booth { ..self, board: @board.with_peg(row, column, peg) }
}

pub fn Booth.if_offered(self, slot: Int, prize: Prize) -> Booth {
  require 0 <= slot < @slots.size and @falling.is_empty()

  var slots = copy @slots
  slots[slot] = prize
  Booth { ..self, slots }
}

// The new slot goes in the middle, with the same prize as its neighbor.
pub fn Booth.add_row(edit self) {
  spec rows = (old @board).rows()
  claim succeeds
    == (rows < max_rows
      and (old self).can_pay(venue_for(rows + 1).cost)
      and (old self).worth() - venue_for(rows + 1).cost >= Prize.sticker.cost)
  claim if fails { identical(self, old self) } else { @board.rows() == rows + 1 }

  // The owner is poorer by just the row's price, and keeps every peg, prize and shelf.
  claim if succeeds { @cash == old @cash - @venue().cost }
  claim if succeeds { @worth() == (old self).worth() - @venue().cost }
  claim @board.pegs[..rows] == old @board.pegs
  claim if succeeds {
    @slots == (old @slots)[..(rows + 1) / 2 + 1] + (old @slots)[(rows + 1) / 2..]
  }

  claim identical(self, Booth { ..old self, board: @board, slots: @slots, cash: @cash })

  venue = @next_venue() else fail Refusal.largest_board

  // A row can't go back, so it has to leave the price of the cheapest prize, or the booth is done
  // for.
  if venue.cost <= @cash and not @could_buy_a_prize(after_spending: venue.cost) {
    fail Refusal.nothing_left
  }

  @pay(venue.cost)
  middle = @slots.size / 2
  @board = @board.with_another_row()
  @slots.insert(middle, @slots[middle])
}

pub fn Booth.offer(edit self, slot: Int, prize: Prize) {
  require 0 <= slot < @slots.size
  claim fails == not (old @falling).is_empty()
  claim @slots == if fails { old @slots } else { (old @slots).with_item_at(slot, prize) }
  claim identical(self, Booth { ..old self, slots: @slots })
  claim if succeeds { self == (old self).if_offered(slot, prize) }

  if not @falling.is_empty() { fail Refusal.marbles_falling }
  @slots[slot] = prize
}

pub fn Booth.set_price(edit self, price: Price) {
  claim identical(self, Booth { ..old self, price })

  @price = price
}

pub spec fn Booth.can_pay(self, cents: Int) -> Bool { @falling.is_empty() and cents <= @cash }

// Takes money from the till, or puts a refund in it. Nothing is bought while a marble is falling.
pub fn Booth.pay(edit self, cents: Int) {
  claim succeeds == (old self).can_pay(cents)
  claim if fails { identical(self, old self) } else { @cash == old @cash - cents }
  claim identical(self, Booth { ..old self, cash: @cash })

  if not @falling.is_empty() { fail Refusal.marbles_falling }
  if cents > @cash { fail Refusal.too_dear }
  @cash -= cents
}

// Puts money in the till.
pub fn Booth.receive(edit self, cents: Int) {
  require cents >= 0
  claim identical(self, Booth { ..old self, cash: old @cash + cents })

  @cash += cents
}
