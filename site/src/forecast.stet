// The forecast plays the coming afternoon many times over, by the same rules as the real one, and
// with a different crowd each time.
import random
import ./afternoon { played_out }
import ./booth { Booth }
import ./challenges { Challenge }
import ./crowd { Occasion, Visitor }
import ./judge
import ./odds { rounded }
import ./prizes { Prize }

pub const rehearsals = 500

// The same crowds come to every forecast, so that a change in it comes from a change in the booth.
const forecast_seed = 1

// How one rehearsal went. If a shelf was emptied, the booth packed up there and then.
pub data Outcome { profit: Int, turns: Int, emptied: List<Prize>, wins_entry: Bool = false }

pub type Forecast { outcomes: List<Outcome> } where not outcomes.is_empty()

pub fn Forecast.new(booth: Booth, occasion: Occasion, entry: Challenge? = none) -> Forecast {
  var rng = random.new(forecast_seed), outcomes = List<Outcome>()
  for _ in 0..rehearsals {
    outcomes.push(rehearse(booth, crowd.gather(booth, occasion, edit rng), entry))
  }

  outcomes.sort_by(outcome => outcome.profit)
  Forecast { outcomes }
}

fn rehearse(booth: Booth, take line: List<Visitor>, entry: Challenge?) -> Outcome {
  var afternoon = played_out(booth, line)
  won = judge.settle(edit afternoon, entry)
  Outcome {
    profit: afternoon.accounts.profit(),
    turns: afternoon.turns_sold(),
    emptied: afternoon.booth.sold_out(),
    wins_entry: won is not none,
  }
}

pub fn Forecast.average_profit(self) -> Int {
  rounded(@outcomes.sum(outcome => outcome.profit), @outcomes.size)
}

pub fn Forecast.average_turns(self) -> Int {
  rounded(@outcomes.sum(outcome => outcome.turns), @outcomes.size)
}

// The profits between which nine afternoons in ten fall.
pub fn Forecast.usual_range(self) -> (Int, Int) {
  tail = @outcomes.size / 20
  (@outcomes[tail].profit, @outcomes[@outcomes.size - 1 - tail].profit)
}

// In how many rehearsals any shelf was emptied.
pub fn Forecast.runs_out(self) -> Int { @outcomes.count(outcome => not outcome.emptied.is_empty()) }

// In how many rehearsals this prize's shelf was the one.
pub fn Forecast.runs_out_of(self, prize: Prize) -> Int {
  @outcomes.count(outcome => outcome.emptied.has(prize))
}

// The percent chance that any shelf is emptied.
pub fn Forecast.risk(self) -> Int { rounded(100 * @runs_out(), @outcomes.size) }

pub fn Forecast.risk_of(self, prize: Prize) -> Int {
  rounded(100 * @runs_out_of(prize), @outcomes.size)
}

// The percent chance that the entry is won.
pub fn Forecast.chance_of_winning(self) -> Int {
  rounded(100 * @outcomes.count(outcome => outcome.wins_entry), @outcomes.size)
}

// Rehearsals can't show that something is impossible, or certain.
pub table chance_text(percent: Int) -> Text {
  0    => "<1%"
  100  => ">99%"
  else => "{percent}%"
}

// How worrying a percent chance of running out is, which decides its color.
pub type RiskLevel = low | middling | high

pub fn risk_level(percent: Int) -> RiskLevel {
  if percent <= 5 { :low } else if percent <= 20 { :middling } else { :high }
}

// A bar of the chart, which counts the rehearsals whose profit was at least `from` and below `to`.
pub data Bar { from: Int, to: Int, stocked: Int = 0, ran_out: Int = 0 }

const most_bars = 24
const bar_widths: List<Int> = [1_00, 2_00, 5_00, 10_00, 20_00, 50_00, 100_00, 200_00, 500_00]

// The chart always takes in zero, so that a loss looks like one.
pub fn Forecast.bars(self) -> List<Bar> {
  lowest = min(@outcomes[0].profit, 0)
  highest = max(@outcomes[@outcomes.size - 1].profit, 0)
  width = bar_widths.first_where(it => highest - lowest < it * most_bars) else 1000_00
  first = lowest.floor_div(width)
  var bars = List.filled_by(highest.floor_div(width) - first + 1, index => {
    Bar { from: (first + index) * width, to: (first + index + 1) * width }
  })

  for outcome in @outcomes {
    edit bar = bars[outcome.profit.floor_div(width) - first]
    if outcome.emptied.is_empty() { bar.stocked += 1 } else { bar.ran_out += 1 }
  }

  bars
}
