// Suggests how much of each prize to buy.
import random
import ./afternoon { Afternoon }
import ./booth { Booth, shelf_size }
import ./crowd { Occasion, Visitor }
import ./prizes { Prize }
import ./spares { Spares, Trial, cost_of }

// How many trial afternoons it takes to size up a lucky day, and to tell safer stock from riskier.
const sizing_trials = 200
const safety_trials = 600

// These aren't the forecast's crowds. Stock that was fitted to those would look safer than it is.
const trial_seed = 2

// Returns a count for each prize: enough to outlast a very lucky afternoon. If the till and the
// stock can't pay for that, it's about the safest that they can pay for. If they can't even pay to
// open, it's the stock that there is.
pub fn for_a_lucky_day(booth: Booth, occasion: Occasion) -> List<Int> {
  one_of_each = Prize.all.sum(prize => if booth.can_award(prize) { prize.cost } else { 0 })
  money = booth.cash + booth.stock_value() - one_of_each
  if money < 0 { return Prize.all.map(prize => Int(booth.stock(prize))) }

  bottomless = with_shelves(booth, List.filled(Prize.all.size, shelf_size))
  var rng = random.new(trial_seed)
  var crowds = List.filled_by(sizing_trials, _ => crowd.gather(booth, occasion, edit rng))
  var trials = play(bottomless, crowds)
  lucky = lucky_spares(trials)
  if cost_of(lucky) <= money { return counts_for(booth, lucky) }

  while crowds.size < safety_trials { crowds.push(crowd.gather(booth, occasion, edit rng)) }
  trials.append(play(bottomless, crowds[sizing_trials..]))
  counts_for(booth, spares.safest(money, lucky, trials))
}

fn counts_for(booth: Booth, bought: Spares) -> List<Int> {
  Prize.all.map(prize => if booth.can_award(prize) { 1 + bought[Int(prize)] } else { 0 })
}

// Brings the shelves to these counts. The returns go first, to pay for the rest.
pub fn restock(edit booth: Booth, counts: [Int]) {
  require counts.size == Prize.all.size
  claim booth.assets() == (old booth).assets()
  claim booth.board == old booth.board and booth.slots == old booth.slots
  claim booth.price == old booth.price
  claim if succeeds {
    every shelf, prize in Prize.all { booth.stock(prize) == counts[shelf] }
  }

  for shelf, prize in Prize.all {
    booth.set_stock(prize, min(counts[shelf], booth.stock(prize)))
  }

  for shelf, prize in Prize.all { booth.set_stock(prize, counts[shelf]) }
}

fn play(booth: Booth, crowds: [List<Visitor>]) -> List<Trial> {
  crowds.map(line => {
    var afternoon = Afternoon(booth, line)
    afternoon.play_out()
    Trial(afternoon.wins.map(win => win.prize))
  })
}

fn lucky_spares(trials: [Trial]) -> Spares {
  var lucky: Spares = [0; 6]
  for shelf in 0..lucky.size {
    lucky[shelf] = far_above_average(trials.map(trial => Int(trial.won_on[shelf].size)))
  }

  lucky
}

// Four standard deviations above the mean. Three is too few, since followers come in rushes.
fn far_above_average(counts: [Int]) -> Int {
  mean = F64(counts.sum()) / F64(counts.size)
  variance = F64(counts.sum(count => count * count)) / F64(counts.size) - mean * mean
  (mean + 4.0 * max(variance, 0.0).sqrt()).ceil().to_int_clamped(0, shelf_size - 1)
}

// An imaginary copy of the booth, which has been given the money for these counts.
fn with_shelves(take booth: Booth, counts: [Int]) -> Booth {
  {
    booth.pay(-shelf_size * Prize.all.sum(prize => prize.cost))
    restock(edit booth, counts)
  } catch _ {
    panic("a marble is falling in the morning")
  }

  booth
}
