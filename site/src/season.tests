const promise = Promise { profit: 10_00, risk: 25 }

fn assets(booth: Booth) -> Int { booth.cash + booth.stock_value() }

test "a day goes from morning to morning, and leaves a line in the ledger" (seed: u64) {
  var season = Season()
  season.open(seed, promise)
  season.close()
  expect season.phase is :open(_)

  season.play_out()
  season.close()
  season.close()
  expect season.day() == 1 and season.ledger.size == 1 and season.ledger[0].promise == promise

  season.next_morning()
  expect season.day() == 2 and season.occasion() == :school_trip
  expect assets(season.booth) == assets(Booth()) + season.ledger[0].accounts.profit()
}

test "the booth won't open with a bare shelf" {
  var season = Season()
  season.prepare(:stock(:bear, 0))
  season.open(1, promise)
  expect season.phase == :morning
}

test "opening again doesn't bring another crowd, and the board is fixed once it's open" {
  var season = Season()
  season.open(1, promise)
  opened = copy season
  season.open(2, promise)
  season.prepare(:fit(0, 0, :left_ramp))
  season.prepare(:price(25))
  expect season == opened
}

test "a season reads back as it was saved, at any beat" (seed: u64, beats: u8) {
  var season = Season()
  season.open(seed, promise)
  for _ in 0..beats { season.step() }
  season.close()
  expect json.try_decode<Season>(json.encode(season)) == season
}

test "Best in Show takes the Grand Pier, the profit, and shelves that held" {
  accounts = Accounts { takings: winning_profit }
  day = Day { venue: :grand_pier, promise, accounts, turns: 1, missed: 0, emptied: [] }
  also_rans = [
    Day { ..day, venue: :city_carnival },
    Day { ..day, emptied: [:sticker] },
    Day { ..day, accounts: Accounts { ..accounts, packing: 1 } },
  ]

  expect Season { ledger: also_rans }.winning_day() is none
  expect Season { ledger: also_rans + [day, day] }.winning_day() == 4
}
