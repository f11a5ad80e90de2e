// Shares out too little money among the shelves. A shelf needs one prize for the booth to open, and
// the rest are its spares, so it's emptied by the first win that it has no spare for.
import ./booth { shelf_size }
import ./prizes { Prize }

// A stock is all but sure to run out if it outlasts no more than this percentage of the trials.
const hopeless_percent = 2

pub type SpareCount = Int where 0 <= it < shelf_size

// A count for each prize, from the cheapest to the dearest.
pub type Spares = [SpareCount; 6]

pub fn cost_of(spares: Spares) -> Int { Prize.all.sum(prize => spares[Int(prize)] * prize.cost) }

// An afternoon that was played for practice. For each prize, `won_on` has the turns that won it,
// counting from 1.
pub data Trial { turns: Int, won_on: List<List<Int>> }

pub fn Trial.new(wins: [Prize]) -> Trial {
  var won_on = List.filled(Prize.all.size, List<Int>())
  for index, prize in wins { won_on[Int(prize)].push(index + 1) }
  Trial { turns: wins.size, won_on }
}

// How many trials a stock outlasts, and then how many turns it sells before a shelf is emptied.
pub data Merit is Ordered { outlasted: Int, turns: Int }

// Hopeless stocks tie on what they outlast, so that a fluke afternoon doesn't choose among them.
pub fn merit_of(spares: Spares, trials: [Trial]) -> Merit {
  var outlasted = 0, turns = 0
  for trial in trials {
    var emptied_on = trial.turns + 1
    for shelf, wins in trial.won_on {
      if spares[shelf] < wins.size { emptied_on = min(emptied_on, wins[spares[shelf]]) }
    }

    if emptied_on > trial.turns { outlasted += 1 }
    turns += min(emptied_on, trial.turns)
  }

  Merit { outlasted: max(outlasted, trials.size * hopeless_percent / 100), turns }
}

// The choices that have from `fewest` to `most` on each shelf. Another spare never does harm in a
// trial, so none of them beats `hope`, which is the merit of `most`.
data Choices { fewest: Spares, most: Spares, hope: Merit }

fn is_more_hopeful(one: Choices, other: Choices) -> Bool { one.hope > other.hope }

// Returns the spares with the most merit that the money can buy, from `fewest` up to what's
// `wanted`. It keeps halving the most hopeful choices, until it can pay for the best among them.
pub fn safest(money: Int, fewest: Spares, wanted: Spares, trials: [Trial]) -> Spares {
  require cost_of(fewest) <= money
  claim cost_of(result) <= money

  var queue = Heap<Choices>(), choices = choices_between(fewest, wanted, money, trials)
  while cost_of(choices.most) > money {
    shelf = choices.costliest_doubt()
    middle = (choices.fewest[shelf] + choices.most[shelf]) / 2
    var below = copy choices.most, above = copy choices.fewest
    below[shelf] = middle
    above[shelf] = middle + 1
    queue.push(choices_between(choices.fewest, below, money, trials), is_more_hopeful)
    queue.push(choices_between(above, choices.most, money, trials), is_more_hopeful)
    choices = queue.pop(is_more_hopeful) else panic("the halves weren't queued")
  }

  topped_up(choices.most, wanted, money)
}

// Leaves out the counts that can't be paid for even with the fewest on every other shelf.
fn choices_between(fewest: Spares, take most: Spares, money: Int, trials: [Trial]) -> Choices {
  left = money - cost_of(fewest)
  for shelf, prize in Prize.all {
    most[shelf] = min(most[shelf], fewest[shelf] + left / prize.cost)
  }

  Choices { fewest, most, hope: merit_of(most, trials) }
}

// The shelf on which these choices differ by the most money.
fn Choices.costliest_doubt(self) -> Int {
  widest = Prize.all.max_by(prize => (@most[Int(prize)] - @fewest[Int(prize)]) * prize.cost)
  Int(widest else panic("there are no prizes"))
}

// Spends what's left, cheapest first, since the real afternoon may be luckier than any trial.
fn topped_up(take spares: Spares, wanted: Spares, money: Int) -> Spares {
  for shelf, prize in Prize.all {
    spares[shelf] = min(wanted[shelf], spares[shelf] + (money - cost_of(spares)) / prize.cost)
  }

  spares
}
