import ./forecast { Forecast }

test "with enough money, the suggested stock seldom runs out" {
  var booth = Booth()
  booth.pay(-500_00)
  restock(edit booth, for_a_lucky_day(booth, :holiday))
  expect Forecast(booth, :holiday).runs_out() <= 10
  expect booth.stock(:robot) == 0 and booth.stock(:bear) <= 10
}

test "when money is short, the bears go short, but there's still one" {
  var booth = Booth()
  booth.set_stock(:bear, 0)
  booth.pay(65_00)

  // That leaves $29.50, of which one of each prize takes $23.15.
  restock(edit booth, for_a_lucky_day(booth, :sunny))
  expect booth.stock(:bear) == 1 and booth.can_sell() and booth.cash < Prize.duck.cost
}

test "when money is short, the suggestion doesn't sell a bear that's likely to be needed" {
  var booth = Booth()
  booth.pay(20_00)
  risk = Forecast(booth, :sunny).risk()
  restock(edit booth, for_a_lucky_day(booth, :sunny))
  expect Forecast(booth, :sunny).risk() <= risk and booth.stock(:bear) == 2
}

test "the suggestion can always be paid for" (spent: u16, prize: Prize, occasion: Occasion) {
  var booth = Booth()
  booth.offer(2, prize)
  booth.pay(Int(spent) % 30_01)
  counts = for_a_lucky_day(booth, occasion)
  restock(edit booth, counts)
  expect Prize.all.map(each_prize => Int(booth.stock(each_prize))) == counts
}
