import ./helpers/booths { hunting_booth }

// At 25 cents every odds reader and bear chaser plays, and with no showy prize no follower does.
// So the number of turns, and of wins in any slot, follows a binomial distribution.
fn lollipop_booth() -> Booth {
  var booth = Booth()
  booth.receive(100_00)
  for slot in 0..4 { booth.offer(slot, :sticker) }
  booth.offer(4, :lollipop)
  for prize in Prize.all { booth.set_stock(prize, 0) }
  booth.set_stock(:sticker, 41)
  booth.set_price(25)
  booth
}

// The chance of at least `wins` successes in `tries`, worked out by the textbook's formula.
fn chance_of_at_least(wins: Int, tries: Int, chance: F64) -> F64 {
  var term = (1.0 - chance).pow(F64(tries)), fewer = 0.0
  for count in 0..wins {
    fewer += term
    term *= F64(tries - count) / F64(count + 1) * chance / (1.0 - chance)
  }

  1.0 - fewer
}

test "the chance of running out agrees with the textbook" {
  stock = each(1..=4)
  var booth = lollipop_booth()
  booth.set_stock(:lollipop, stock)
  forecast = Forecast(booth, :sunny)

  // Each of 40 visitors is a reader four times in ten, and then wins a lollipop once in 16.
  chance = chance_of_at_least(stock, 40, 0.4 / 16.0)
  deviation = (F64(rehearsals) * chance * (1.0 - chance)).sqrt()
  expect (F64(forecast.runs_out()) - F64(rehearsals) * chance).abs() < 3.0 * deviation
  expect forecast.runs_out_of(:lollipop) == forecast.runs_out()
  expect forecast.runs_out_of(:sticker) == 0
}

test "the average profit agrees with a sum done by hand" {
  var booth = lollipop_booth()
  booth.set_stock(:lollipop, 41)
  forecast = Forecast(booth, :sunny)

  // 16 turns take $4.00 and cost $1.80 in prizes, and packing the other $14.60 costs $0.73.
  expect forecast.runs_out() == 0 and forecast.average_turns() == 16
  expect (forecast.average_profit() - 1_47).abs() <= 6
}

fn forecast_of(profits: [Int]) -> Forecast {
  outcomes = profits.map(profit => {
    Outcome { profit, turns: 1, emptied: if profit < 0 { [:bear] } else { [] } }
  })

  Forecast { outcomes }
}

test "the usual range leaves out the best and worst twentieth" {
  expect forecast_of(List.filled_by(100, index => index + 1)).usual_range() == (6, 95)
}

test "each rehearsal is in one bar of the chart" {
  expect forecast_of([-1, 0, 99, 2_00]).bars() == [
    Bar { from: -1_00, to: 0, ran_out: 1 },
    Bar { from: 0, to: 1_00, stocked: 2 },
    Bar { from: 1_00, to: 2_00 },
    Bar { from: 2_00, to: 3_00, stocked: 1 },
  ]

  bars = forecast_of([310_00]).bars()
  expect bars.size == 16 and bars[15] == Bar { from: 300_00, to: 320_00, stocked: 1 }
}

test "the risk is the share of rehearsals that ran out" {
  forecast = forecast_of([-2, -1, 5])
  expect forecast.risk() == 67 and forecast.risk_of(:bear) == 67 and forecast.risk_of(:duck) == 0
}

test "the hunting booth wins about 62% of the time, and its profit has that share of the purse" {
  entered = Forecast(hunting_booth(), :sunny, entry: :bear_hunt)
  plain = Forecast(hunting_booth(), :sunny)
  chance = entered.chance_of_winning()
  expect 56 <= chance <= 68 and plain.chance_of_winning() == 0
  expect (entered.average_profit() - plain.average_profit() - chance * 20).abs() <= 11
  expect entered.runs_out() == plain.runs_out()
}

test "the purse is in just those rehearsals that sell enough turns and empty no shelf" {
  plain = Forecast(hunting_booth(), :sunny).outcomes
  expected = plain.map(outcome => {
    wins_entry = outcome.turns >= 15 and outcome.emptied.is_empty()
    Outcome { ..outcome, profit: outcome.profit + (if wins_entry { 20_00 } else { 0 }), wins_entry }
  })

  entered = Forecast(hunting_booth(), :sunny, entry: :bear_hunt).outcomes
  expect entered.map(outcome => outcome.profit) == expected.map(outcome => outcome.profit).sorted()
  expect entered.all(outcome => expected.has(outcome))
}

test "an entry whose odds aren't met makes no difference to the forecast" {
  expect Forecast(Booth(), :sunny, entry: :bear_hunt) == Forecast(Booth(), :sunny)
}

expect [0, 5, 6, 20, 21, 100].map(risk_level) == [:low, :low, :middling, :middling, :high, :high]
