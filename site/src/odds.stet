// The odds that the booth posts, as exact fractions.
import ./booth { Booth }
import ./prizes { Prize }

pub type Fraction { pub readonly top: Int, pub readonly bottom: Int } where 0 <= top and 0 < bottom

// Returns `ways` out of `tickets`, in lowest terms.
pub fn Fraction.new(ways: Int, tickets: Int) -> Fraction {
  require 0 <= ways and 0 < tickets
  claim result.equals(ways, tickets)

  common = ways.gcd(tickets)
  Fraction { top: ways / common, bottom: tickets / common }
}

pub spec fn Fraction.equals(self, top: Int, bottom: Int) -> Bool { @top * bottom == top * @bottom }

pub fn Fraction.text(self) -> Text {
  if @bottom == 1 { "{@top}" } else { "{@top}/{@bottom}" }
}

// The same chance as a passer-by would put it.
pub fn Fraction.in_words(self) -> Text {
  if @top == 0 { return "never" }
  if @top == @bottom { return "always" }
  if @top == 1 { return "1 in {@bottom.with_commas()}" }
  if @top * 5 >= @bottom { return "about {min(rounded(@top * 100, @bottom), 99)}%" }
  "about 1 in {rounded(@bottom, @top).with_commas()}"
}

// Divides, and rounds to the nearest whole number.
pub fn rounded(total: Int, count: Int) -> Int {
  require count > 0

  (2 * total + count).floor_div(2 * count)
}

pub fn of_slot(booth: Booth, slot: Int) -> Fraction {
  require 0 <= slot < booth.slots.size
  claim result.equals(booth.board.ways[slot], booth.board.tickets())

  Fraction(booth.board.ways[slot], booth.board.tickets())
}

pub fn of_prize(booth: Booth, prize: Prize) -> Fraction {
  claim result.equals(ways_to_win(booth, prize), booth.board.tickets())

  Fraction(ways_to_win(booth, prize), booth.board.tickets())
}

// Returns how many tickets win this prize, in any slot.
pub fn ways_to_win(booth: Booth, prize: Prize) -> Int {
  claim result == ways_among(booth, prize, booth.slots.size)

  // The prizes that have odds posted are just those that the booth has to stock.
  claim (result > 0) == booth.can_award(prize)

  // Reading a saved evening calls this, to check the judge's verdict.
  claim never panics

  var ways = 0
  for slot, held in booth.slots {
    invariant 0 <= ways <= booth.board.ways[..slot].sum()

    if held == prize { ways += booth.board.ways[slot] }
  }

  ways
}

// What the prize of an average turn costs the booth, to the nearest cent.
pub fn average_cost(booth: Booth) -> Int { average(booth, prize => prize.cost) }

// What the prize of an average turn is worth to a visitor, to the nearest cent.
pub fn average_worth(booth: Booth) -> Int { average(booth, prize => prize.worth) }

fn average(booth: Booth, value: fn(Prize) -> Int) -> Int {
  rounded(Prize.all.sum(prize => ways_to_win(booth, prize) * value(prize)), booth.board.tickets())
}

// The tickets that win this prize in the first `slots` slots.
pub spec fn ways_among(booth: Booth, prize: Prize, slots: Int) -> Int {
  require 0 <= slots <= booth.slots.size
  claim result >= 0
  claim (result > 0)
    == any slot in 0..slots { booth.slots[slot] == prize and booth.board.ways[slot] > 0 }

  if slots == 0 { return 0 }
  ways_among(booth, prize, slots - 1)
    + (if booth.slots[slots - 1] == prize { booth.board.ways[slots - 1] } else { 0 })
}

pub proof fn odds_of_prizes_total_one(booth: Booth) {
  claim Prize.all.sum(prize => ways_among(booth, prize, booth.slots.size)) == booth.board.tickets()

  each_slot_counts_once(booth, booth.slots.size)
}

proof fn each_slot_counts_once(booth: Booth, slots: Int) {
  require 0 <= slots <= booth.slots.size
  claim Prize.all.sum(prize => ways_among(booth, prize, slots)) == booth.board.ways[..slots].sum()

  if slots > 0 { each_slot_counts_once(booth, slots - 1) }
}
