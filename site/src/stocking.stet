// Suggests how much of each prize to buy.
import random
import ./afternoon { Afternoon }
import ./booth { Booth, shelf_size }
import ./crowd { Occasion }
import ./prizes { Prize }

const trials = 200

// These aren't the forecast's crowds. Stock that was fitted to those would look safer than it is.
const trial_seed = 2

// Returns a count for each prize: enough to outlast a very lucky afternoon. If the booth can't
// afford that, the dearest prizes go short, though each keeps one if it can. But dear ones that are
// already in stock stay there if that's the safer way. If it can't even pay to open, it's the
// stock that there is.
pub fn for_a_lucky_day(booth: Booth, occasion: Occasion) -> List<Int> {
  one_of_each = Prize.all.sum(prize => if booth.can_award(prize) { prize.cost } else { 0 })
  money = booth.cash + booth.stock_value() - one_of_each
  if money < 0 { return Prize.all.map(prize => Int(booth.stock(prize))) }

  afternoons = trial_wins(booth, occasion)
  ones = List.filled(Prize.all.size, 1)
  lucky = Prize.all.map(prize => far_above_average(afternoons.map(wins => wins[Int(prize)])) + 1)
  kept = Prize.all.map(prize => min(Int(booth.stock(prize)), lucky[Int(prize)]))
  afresh = buy_in_rounds(booth, [ones, lucky])
  topped_up = buy_in_rounds(booth, [ones, kept, lucky])
  if outlasts(topped_up, afternoons) > outlasts(afresh, afternoons) { topped_up } else { afresh }
}

// Spends the till and the stock's value on bare shelves. Each round brings them as near to its
// counts as it can, cheapest first.
fn buy_in_rounds(booth: Booth, rounds: [List<Int>]) -> List<Int> {
  var counts = List.filled(Prize.all.size, 0), budget = booth.cash + booth.stock_value()
  for wanted in rounds {
    for shelf, prize in Prize.all {
      if not booth.can_award(prize) or counts[shelf] >= wanted[shelf] { continue }
      bought = min(wanted[shelf] - counts[shelf], budget / prize.cost)
      counts[shelf] += bought
      budget -= bought * prize.cost
    }
  }

  counts
}

// On how many of these afternoons the wins would have emptied no shelf.
fn outlasts(counts: [Int], afternoons: [List<Int>]) -> Int {
  afternoons.count(wins => {
    Prize.all.all(prize => wins[Int(prize)] == 0 or wins[Int(prize)] < counts[Int(prize)])
  })
}

// Brings the shelves to these counts. The returns go first, to pay for the rest.
pub fn restock(edit booth: Booth, counts: [Int]) {
  require counts.size == Prize.all.size
  claim booth.assets() == (old booth).assets()
  claim booth.board == old booth.board and booth.slots == old booth.slots
  claim booth.price == old booth.price
  claim if succeeds {
    every shelf, prize in Prize.all { booth.stock(prize) == counts[shelf] }
  }

  for shelf, prize in Prize.all {
    booth.set_stock(prize, min(counts[shelf], booth.stock(prize)))
  }

  for shelf, prize in Prize.all { booth.set_stock(prize, counts[shelf]) }
}

// For each trial afternoon, how many of each prize are won if nothing runs out.
fn trial_wins(booth: Booth, occasion: Occasion) -> List<List<Int>> {
  bottomless = with_full_shelves(booth)
  var rng = random.new(trial_seed), afternoons = List<List<Int>>()
  for _ in 0..trials {
    var afternoon = Afternoon(bottomless, crowd.gather(booth, occasion, edit rng))
    afternoon.play_out()
    afternoons.push(Prize.all.map(prize => afternoon.times_won(prize)))
  }

  afternoons
}

// Four standard deviations above the mean. Three is too few, since followers come in rushes.
fn far_above_average(counts: [Int]) -> Int {
  mean = F64(counts.sum()) / F64(counts.size)
  variance = F64(counts.sum(count => count * count)) / F64(counts.size) - mean * mean
  (mean + 4.0 * max(variance, 0.0).sqrt()).ceil().to_int_clamped(0, shelf_size - 1)
}

// An imaginary copy of the booth, which has been given the money to fill every shelf.
fn with_full_shelves(take booth: Booth) -> Booth {
  {
    booth.pay(-shelf_size * Prize.all.sum(prize => prize.cost))
    restock(edit booth, List.filled(Prize.all.size, shelf_size))
  } catch _ {
    panic("a marble is falling in the morning")
  }

  booth
}
