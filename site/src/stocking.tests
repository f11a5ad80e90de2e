import ./board { Peg, max_rows, min_rows }
import ./forecast { Forecast }
import ./helpers/booths { bare_booth_with, booth_of, booth_with, set_till }

// The booth after a press of the button.
fn stocked(take booth: Booth, occasion: Occasion) -> Booth {
  restock(edit booth, for_a_lucky_day(booth, occasion).counts)
  booth
}

fn counts_of(booth: Booth) -> List<Int> { Prize.all.map(prize => Int(booth.stock(prize))) }

test "with enough money, the suggested stock seldom runs out" {
  var booth = Booth()
  booth.receive(500_00)
  restock(edit booth, for_a_lucky_day(booth, :holiday).counts)
  expect Forecast(booth, :holiday).runs_out() <= 10
  expect booth.stock(:robot) == 0 and booth.stock(:bear) <= 10
}

test "when money is short, the bears go short, but there's still one" {
  var booth = Booth()
  booth.set_stock(:bear, 0)
  booth.pay(65_00)

  // That leaves $29.50, of which one of each prize takes $23.15.
  restock(edit booth, for_a_lucky_day(booth, :sunny).counts)
  expect booth.stock(:bear) == 1 and booth.can_sell() and booth.cash < Prize.duck.cost
}

test "when money is short, the suggestion doesn't sell a bear that's likely to be needed" {
  var booth = Booth()
  booth.pay(20_00)
  risk = Forecast(booth, :sunny).risk()
  restock(edit booth, for_a_lucky_day(booth, :sunny).counts)
  expect Forecast(booth, :sunny).risk() <= risk and booth.stock(:bear) == 2
}

// Any board, prizes and price, with each shelf from a third to all of a lucky day's, and little
// cash.
fn short_of_money(occasion: Occasion, edit rng: random.Rng) -> Booth {
  var booth = booth_of(min_rows + rng.below(max_rows - min_rows + 1))
  booth.receive(10_000_00)
  for slot in 0..=booth.board.rows() { booth.offer(slot, Prize.all[rng.below(Prize.all.size)]) }
  booth.set_price(25 * (1 + rng.below(16)))
  for shelf, count in for_a_lucky_day(booth, occasion).counts {
    booth.set_stock(Prize.all[shelf], (count * (2 + rng.below(5))).ceil_div(6))
  }

  set_till(edit booth, rng.below(15_00))
  booth
}

test "whatever the booth, the suggestion leaves it able to open, and no likelier to run out" {
  set_time_limit(120s)
  var rng = random.new(each(0..120))
  occasion = Occasion.all[rng.below(Occasion.all.size)]
  var booth = short_of_money(occasion, edit rng)
  risk = Forecast(booth, occasion).risk()
  restock(edit booth, for_a_lucky_day(booth, occasion).counts)

  // A forecast can itself be out by four points.
  expect booth.can_sell() and Forecast(booth, occasion).risk() <= risk + 4
}

test "the suggestion can always be paid for" (spent: u16, prize: Prize, occasion: Occasion) {
  var booth = Booth()
  booth.offer(2, prize)
  booth.pay(Int(spent) % 30_01)
  counts = for_a_lucky_day(booth, occasion).counts
  restock(edit booth, counts)
  expect Prize.all.map(each_prize => Int(booth.stock(each_prize))) == counts
}

test "nothing is spent on a booth that still couldn't open" {
  booth = bare_booth_with(each(10_00, 23_14))
  expect stocked(booth, :sunny) == booth
}

test "the price of one of each prize is enough to open with" {
  booth = stocked(bare_booth_with(23_15), :sunny)
  expect counts_of(booth) == [1, 1, 1, 1, 0, 1] and booth.cash == 0 and booth.can_sell()
}

test "on the first morning, cheap spares are given up for another bear" {
  (cash, bears, risk) = each((30_00, 3, 27), (20_00, 3, 34), (45_00, 4, 14))
  booth = stocked(booth_with(cash), :sunny)
  expect booth.stock(:bear) == bears and Forecast(booth, :sunny).risk() <= risk
  expect booth.cash + booth.stock_value() == cash + 64_50
  expect stocked(booth, :sunny) == booth
}

test "a lucky day's stock for the first booth costs $216.25" {
  (cash, left) = each((200_00, 48_25), (151_75, 0))
  booth = stocked(booth_with(cash), :sunny)
  expect counts_of(booth) == [21, 18, 17, 8, 0, 9] and booth.cash == left
}

// A booth with a slot for each of these prizes.
fn offering(prizes: [Prize], price: Int) -> Booth {
  var booth = booth_of(prizes.size - 1)
  for slot, prize in prizes { booth.offer(slot, prize) }
  booth.set_price(price)
  booth
}

// On this board, how many marbles fall at once makes a great difference to how many followers play.
test "the suggestion allows for a thin shelf slowing the sales" {
  var booth = offering(
    [
      :duck, :duck, :lollipop, :crown, :duck, :crown, :lollipop, :crown, :crown, :lollipop,
      :sticker,
    ],
    4_00,
  )
  restock(edit booth, [1, 29, 20, 33, 0, 0])
  set_till(edit booth, 0)
  risk = Forecast(booth, :holiday).risk()
  restock(edit booth, [0; 6])
  expect Forecast(stocked(booth, :holiday), :holiday).risk() <= risk + 5
}

// Here the one robot sets the pace, though stickers are rarer, and the search does nine points
// worse.
test "the owner's own stock stays if it's safer than what the search finds" {
  var booth = offering([:duck, :robot, :lollipop, :crown, :duck, :crown, :crown, :sticker], 3_50)
  booth.fit(0, 0, :right_deflector)
  booth.fit(1, 0, :right_ramp)
  booth.fit(6, 4, :left_ramp)
  restock(edit booth, [5, 11, 24, 18, 1, 0])
  set_till(edit booth, 9)
  expect stocked(booth, :holiday) == booth
}

// Any board, pegs, prizes and price, with bare shelves, and anything from the money to open to most
// of a lucky day's.
fn bare_and_short(occasion: Occasion, edit rng: random.Rng) -> Booth {
  var booth = short_of_money(occasion, edit rng)
  booth.receive(10_000_00)
  for _ in 0..rng.below(6) {
    row = rng.below(booth.board.rows())
    booth.fit(row, rng.below(row + 1), Peg.all[rng.below(Peg.all.size)])
  }

  lucky = stocked(booth, occasion).stock_value()
  opening = Prize.all.filter(prize => booth.can_award(prize)).sum(prize => prize.cost)
  restock(edit booth, [0; 6])
  set_till(edit booth, opening + (lucky - opening) * rng.below(85) / 100)
  booth
}

// Another stock for the same money, if there is one. It has one more or one fewer of some prize,
// and the other shelves make up the difference at random.
fn rival_of(take booth: Booth, edit rng: random.Rng) -> Booth? {
  on_offer = Prize.all.filter(prize => booth.can_award(prize))
  changed = on_offer[rng.below(on_offer.size)]
  count = max(booth.stock(changed) + 2 * rng.below(2) - 1, 1)
  for _ in 0..1000 {
    if (count - booth.stock(changed)) * changed.cost <= booth.cash { break }
    prize = on_offer[rng.below(on_offer.size)]
    if prize != changed and booth.stock(prize) > 1 {
      booth.set_stock(prize, booth.stock(prize) - 1)
    }
  }

  booth.set_stock(changed, count) catch _ { return none }
  for _ in 0..100 {
    prize = on_offer[rng.below(on_offer.size)]
    if prize != changed and prize.cost <= booth.cash {
      booth.set_stock(prize, booth.stock(prize) + 1)
    }
  }

  booth
}

// The rivals are judged by the forecast, which shares neither its crowds nor its sums with the
// suggestion. Each is drawn from the best so far.
test "whatever the booth, no rival stock is five points safer, or sells more when all run out" {
  set_time_limit(120s)
  var rng = random.new(each(0..24))
  occasion = Occasion.all[rng.below(Occasion.all.size)]
  suggested = stocked(bare_and_short(occasion, edit rng), occasion)
  expect stocked(suggested, occasion) == suggested

  ours = Forecast(suggested, occasion)
  var leader = copy suggested, best = copy ours
  for _ in 0..25 {
    rival = rival_of(leader, edit rng) else continue
    theirs = Forecast(rival, occasion)
    if (theirs.risk(), -theirs.average_turns()) < (best.risk(), -best.average_turns()) {
      (leader, best) = (rival, theirs)
    }
  }

  expect ours.risk() <= best.risk() + 5

  // The forecast rounds its turns.
  if best.risk() == 100 { expect ours.average_turns() >= best.average_turns() - 1 }
}
