// Suggests how much of each prize to buy.
import random
import ./afternoon { Afternoon }
import ./booth { Booth, shelf_size }
import ./crowd { Occasion }
import ./prizes { Prize }

const trials = 200

// These aren't the forecast's crowds. Stock that was fitted to those would look safer than it is.
const trial_seed = 2

// Returns a count for each prize: enough to outlast a very lucky afternoon. If the booth
// can't afford that, the dearest prizes go short, though each keeps one if it can.
pub fn for_a_lucky_day(booth: Booth, occasion: Occasion) -> List<Int> {
  lucky = lucky_wins(booth, occasion)
  var counts = List.filled(Prize.all.size, 0), budget = booth.cash + booth.stock_value()
  for is_first_round in [true, false] {
    for shelf, prize in Prize.all {
      if not booth.can_award(prize) { continue }
      wanted = if is_first_round { 1 } else { lucky[shelf] + 1 }
      bought = min(wanted - counts[shelf], budget / prize.cost)
      counts[shelf] += bought
      budget -= bought * prize.cost
    }
  }

  counts
}

// Brings the shelves to these counts. The returns go first, to pay for the rest.
pub fn restock(edit booth: Booth, counts: [Int]) {
  require counts.size == Prize.all.size
  claim booth.assets() == (old booth).assets()
  claim booth.board == old booth.board and booth.slots == old booth.slots
  claim booth.price == old booth.price
  claim if succeeds {
    every shelf, prize in Prize.all { booth.stock(prize) == counts[shelf] }
  }

  for shelf, prize in Prize.all {
    booth.set_stock(prize, min(counts[shelf], booth.stock(prize)))
  }

  for shelf, prize in Prize.all { booth.set_stock(prize, counts[shelf]) }
}

// How many of each prize are won on a very lucky afternoon.
fn lucky_wins(booth: Booth, occasion: Occasion) -> List<Int> {
  bottomless = with_full_shelves(booth)
  var rng = random.new(trial_seed), tallies = List.filled(Prize.all.size, List<Int>())
  for _ in 0..trials {
    var afternoon = Afternoon(bottomless, crowd.gather(booth, occasion, edit rng))
    afternoon.play_out()
    for shelf, prize in Prize.all { tallies[shelf].push(afternoon.times_won(prize)) }
  }

  tallies.map(wins => far_above_average(wins))
}

// Four standard deviations above the mean. Three is too few, since followers come in rushes.
fn far_above_average(counts: [Int]) -> Int {
  mean = F64(counts.sum()) / F64(counts.size)
  variance = F64(counts.sum(count => count * count)) / F64(counts.size) - mean * mean
  (mean + 4.0 * max(variance, 0.0).sqrt()).ceil().to_int_clamped(0, shelf_size - 1)
}

// An imaginary copy of the booth, which has been given the money to fill every shelf.
fn with_full_shelves(take booth: Booth) -> Booth {
  {
    booth.pay(-shelf_size * Prize.all.sum(prize => prize.cost))
    restock(edit booth, List.filled(Prize.all.size, shelf_size))
  } catch _ {
    panic("a marble is falling in the morning")
  }

  booth
}
