import ./board { min_rows }
import ./helpers/booths { booth_meeting, booth_of, hunting_booth }
import ./money { short_dollars }

fn terms_of(challenge: Challenge) -> Text {
  wants = challenge.wants().map(want => "{want.prize.name} {want.chance.text()}")
  purse = short_dollars(challenge.purse)
  "{challenge.label}, {challenge.venue.label}, {wants.join(" ")}, {challenge.turns}, {purse}"
}

test "the judge's terms are those in the README" {
  expect Challenge.all.map(terms_of) == [
    "Bear Hunt, Village Green, bear 3/64, 15, $20",
    "Fair Shares, Village Green, sticker 1/4 lollipop 1/4 duck 1/4 crown 1/4, 20, $25",
    "Coronation, School Fête, crown 45/64, 25, $40",
    "Staircase, Market Square, duck 1/2 crown 1/4 robot 1/8, 35, $60",
    "Twins, Harbor Regatta, robot 3/128 bear 3/128, 45, $90",
    "Duck Pond, County Fair, duck 13/16 bear 3/128, 60, $130",
    "Three-Way Tie, City Carnival, lollipop 21/64 duck 21/64 crown 21/64, 75, $180",
    "One in a Million, Grand Pier, bear 1/1048576, 90, $250",
    "Full House, Grand Pier, sticker 1/16 lollipop 1/8 duck 1/4 crown 1/2 robot 1/32 bear 1/32, 100, $300",
  ]
}

test "a challenge opens at its own fair, and at every larger one" {
  opened = Venue.all.map(venue => Challenge.all.count(it => it.has_opened_at(venue)))
  expect opened == [2, 3, 4, 5, 6, 7, 9]
}

test "each challenge can be met at the fair where it opens, and then posts the wanted fractions" {
  for challenge in Challenge.all {
    booth = booth_meeting(challenge)
    expect booth.venue() == challenge.venue and challenge.is_met_by(booth)
    expect challenge.wants().all(want => want.chance == odds.of_prize(booth, want.prize))
    expect not challenge.is_met_by(booth_of(min_rows + Int(challenge.venue)))
  }
}

test "the bear's odds go from too high, to met, to too low with another row" {
  hunt = Challenge.bear_hunt
  expect hunt.standing(Booth(), :bear) == :too_high
  var booth = hunting_booth()
  expect hunt.standing(booth, :bear) == :met and hunt.is_met_by(booth)
  booth.receive(18_00)
  booth.add_row()
  expect hunt.standing(booth, :bear) == :too_low and odds.of_prize(booth, :bear).text() == "3/128"
}

test "a prize that isn't named can have any odds, but each that's named has to be met" {
  var booth = booth_meeting(:twins)
  booth.offer(3, :sticker)
  expect Challenge.twins.is_met_by(booth)
  booth.offer(6, :sticker)
  expect not Challenge.twins.is_met_by(booth) and Challenge.twins.standing(booth, :bear) == :met
}

test "One in a Million needs every one of its deflectors" {
  row = each(0..10)
  var booth = booth_meeting(:one_in_a_million)
  booth.fit(row, row, :pin)
  expect odds.of_prize(booth, :bear).text() == "1/524288"
  expect Challenge.one_in_a_million.standing(booth, :bear) == :too_high
}
