// Suggests how much of each prize to buy.
import random
import ./afternoon { beats_to_fall, played_out }
import ./booth { Booth, shelf_size }
import ./crowd { Occasion, Visitor }
import ./odds
import ./prizes { Prize }
import ./spares { Merit, Spares, Trial, cost_of, merit_of }

// How many trial afternoons it takes to size up a lucky day, and to tell safer stock from riskier.
const sizing_trials = 200
const safety_trials = 400

// These aren't the forecast's crowds. Stock that was fitted to those would look safer than it is.
const trial_seed = 2

const no_spares: Spares = [0; 6]
const plenty: Spares = [shelf_size - 1; 6]

// With this many on every shelf, a marble can be sold at every beat.
const spares_for_full_pace = beats_to_fall - 1

// How many more cents the till and the stock would have to be worth, and for what.
pub type Shortfall = to_open(Int) | for_a_lucky_day(Int)

// `counts` has one for each prize.
pub data Advice { counts: List<Int>, shortfall: Shortfall? }

// Advises enough stock to outlast a very lucky afternoon. If the till and the stock can't pay for
// that, it's about the safest that they can pay for. If they can't even pay to open, it's the stock
// that there is.
pub fn for_a_lucky_day(booth: Booth, occasion: Occasion) -> Advice {
  claim can_buy(booth, result.counts)
  claim every shelf, prize in Prize.all {
    if booth.can_afford_to_open() {
      result.counts[shelf] > 0 or not booth.can_award(prize)
    } else {
      result.counts[shelf] == booth.stock(prize)
    }
  }

  money = money_for_spares(booth)
  held = Prize.all.map(prize => Int(booth.stock(prize)))
  if money < 0 { return Advice { counts: held, shortfall: :to_open(-money) } }

  var rng = random.new(trial_seed)
  var crowds = List.filled_by(sizing_trials, _ => crowd.gather(booth, occasion, edit rng))
  lucky = lucky_spares(trials_with(plenty, booth, crowds))
  if cost_of(lucky) <= money {
    return Advice { counts: counts_for(booth, lucky), shortfall: none }
  }

  while crowds.size < safety_trials { crowds.push(crowd.gather(booth, occasion, edit rng)) }
  (safest, merit) = safest_at_any_pace(booth, money, lucky, crowds)

  // The search allows for the pace of only one shelf, so the owner may have done better.
  is_held_safer = booth.can_sell() and outlasts(booth, crowds) > merit.outlasted
  Advice {
    counts: if is_held_safer { held } else { counts_for(booth, safest) },
    shortfall: :for_a_lucky_day(cost_of(lucky) - money),
  }
}

fn money_for_spares(booth: Booth) -> Int {
  claim result == booth.assets() - booth.opening_cost()

  var money = booth.money_for_stock()
  for prize in Prize.all {
    if booth.can_award(prize) { money -= prize.cost }
  }

  money
}

// The thinnest shelf limits how many marbles fall at once, and that changes how many followers see
// a winner. So each count of the rarest prize that would slow the sales gets trials of its own.
fn safest_at_any_pace(
  booth: Booth,
  money: Int,
  lucky: Spares,
  crowds: [List<Visitor>],
) -> (Spares, Merit) {
  require money >= 0
  claim cost_of(result.0) <= money

  on_offer = Prize.all.reversed().filter(prize => booth.can_award(prize))
  rarest = Int(on_offer.min_by(prize => odds.ways_to_win(booth, prize)) else panic("nobody wins"))
  var best = no_spares, to_beat = Merit { outlasted: 0, turns: 0 }
  for count in reverse 0..=min(lucky[rarest], spares_for_full_pace) {
    var fewest = no_spares, wanted = copy lucky, on_trial = plenty
    fewest[rarest] = count
    if cost_of(fewest) > money { continue }
    if count < spares_for_full_pace { (wanted[rarest], on_trial[rarest]) = (count, count) }

    trials = trials_with(on_trial, copy booth, crowds)
    found = spares.safest(money, fewest, wanted, trials)
    merit = merit_of(found, trials)
    if merit > to_beat { (best, to_beat) = (found, merit) }

    // A thinner shelf isn't worth trying if it would lose even with plenty of everything else.
    if count > 0 { on_trial[rarest] = count - 1 }
    if merit_of(on_trial, trials) <= to_beat { break }
  }

  (best, to_beat)
}

fn counts_for(booth: Booth, bought: Spares) -> List<Int> {
  claim if booth.opening_cost() + cost_of(bought) <= booth.assets() { can_buy(booth, result) }

  Prize.all.map(prize => if booth.can_award(prize) { 1 + bought[Int(prize)] } else { 0 })
}

// Whether these counts fit the shelves, and the till and the stock would pay for them.
spec fn can_buy(booth: Booth, counts: [Int]) -> Bool {
  counts.size == Prize.all.size
    and (every count in counts { 0 <= count <= shelf_size })
    and Prize.all.sum(prize => counts[Int(prize)] * prize.cost) <= booth.assets()
}

// Brings the shelves to these counts. The returns go first, to pay for the rest.
pub fn restock(edit booth: Booth, counts: [Int]) {
  require counts.size == Prize.all.size
  claim if (old booth.falling).is_empty() and can_buy(old booth, counts) { succeeds }
  claim booth.assets() == (old booth).assets()
  claim booth.board == old booth.board and booth.slots == old booth.slots
  claim booth.price == old booth.price
  claim if succeeds {
    every shelf, prize in Prize.all { booth.stock(prize) == counts[shelf] }
  }

  for shelf, prize in Prize.all {
    booth.set_stock(prize, min(counts[shelf], booth.stock(prize)))
  }

  for shelf, prize in Prize.all { booth.set_stock(prize, counts[shelf]) }
}

// Plays each crowd at an imaginary copy of the booth, which has been given these spares.
fn trials_with(on_trial: Spares, take booth: Booth, crowds: [List<Visitor>]) -> List<Trial> {
  counts = counts_for(booth, on_trial)
  booth.receive(shelf_size * Prize.all.sum(prize => prize.cost))
  restock(edit booth, counts) catch _ { panic("a marble is falling in the morning") }

  crowds.map(line => Trial(played_out(booth, line).wins.map(win => win.prize)))
}

// How many of these crowds empty none of the booth's shelves.
fn outlasts(booth: Booth, crowds: [List<Visitor>]) -> Int {
  crowds.count(line => played_out(booth, line).emptied.is_empty())
}

fn lucky_spares(trials: [Trial]) -> Spares {
  var lucky: Spares = [0; 6]
  for shelf in 0..lucky.size {
    lucky[shelf] = far_above_average(trials.map(trial => Int(trial.won_on[shelf].size)))
  }

  lucky
}

// Four standard deviations above the mean. Three is too few, since followers come in rushes.
fn far_above_average(counts: [Int]) -> Int {
  mean = F64(counts.sum()) / F64(counts.size)
  variance = F64(counts.sum(count => count * count)) / F64(counts.size) - mean * mean
  (mean + 4.0 * max(variance, 0.0).sqrt()).ceil().to_int_clamped(0, shelf_size - 1)
}
