// On the first board, ticket 0 goes right at every peg, to the bear, and 255 goes left, to the
// crown.
fn marble(ticket: Int) -> Marble { Marble { ticket, player: 0, sold_at: 0 } }

test "a turn fills the till, and its win takes one prize from the shelves" {
  var booth = Booth()
  expect booth.sell(marble(255))
  expect booth.cash == 33_00 and booth.stock(:crown) == 4
  expect booth.land() == 0
  expect Prize.all.map(prize => booth.stock(prize)) == [18, 14, 14, 3, 0, 2]
}

test "with two bears on the shelf, a third marble waits until one has landed" {
  var booth = Booth()
  expect booth.sell(marble(255)) and booth.sell(marble(255))
  expect not booth.sell(marble(255)) and booth.sold_out().is_empty()
  _ = booth.land()
  expect booth.sell(marble(255))
}

test "two bears in a row empty the shelf, and sales pause until it's filled" {
  var booth = Booth()
  expect booth.sell(marble(0)) and booth.sell(marble(0))
  expect booth.land() == 4 and booth.land() == 4
  expect booth.sold_out() == [:bear] and not booth.sell(marble(255))
  booth.set_stock(:bear, 1)
  expect booth.sell(marble(255))
}

test "a prize that no marble can reach needs no stock" {
  var booth = Booth()
  booth.set_stock(:bear, 0)
  expect not booth.can_sell()
  booth.fit(3, 3, :left_ramp)
  expect booth.can_sell() and booth.sold_out().is_empty()
}

test "nothing about the odds or the shelves changes under a falling marble" {
  var booth = Booth()
  expect booth.sell(marble(0))
  expect booth.fit(0, 0, :left_ramp) fails Refusal.marbles_falling
  expect booth.offer(4, :robot) fails Refusal.marbles_falling
  expect booth.set_stock(:bear, 0) fails Refusal.marbles_falling
  expect booth.add_row() fails Refusal.marbles_falling
}

test "pegs and prizes go back for what they cost, and nothing is bought on credit" {
  var booth = Booth()
  booth.fit(1, 0, :left_deflector)
  booth.fit(1, 0, :right_ramp)
  expect booth.cash == 18_00
  expect booth.set_stock(:bear, 3) fails Refusal.too_dear
  booth.fit(1, 0, :pin)
  booth.set_stock(:bear, 3)
  expect booth.cash == 10_00
  booth.set_stock(:bear, 2)
  expect booth == Booth()
}

test "a new row adds a slot in the middle, up to the largest board" {
  var booth = Booth()
  expect booth.add_row() fails Refusal.too_dear
  booth.receive(1330_00)
  booth.add_row()
  expect booth.slots == [:crown, :lollipop, :sticker, :sticker, :duck, :bear]
  for _ in 0..5 { booth.add_row() }
  expect booth.venue() == :grand_pier and booth.cash == 0
  expect booth.add_row() fails Refusal.largest_board
}

test "a new row leaves the pegs, the prizes, the shelves and the price as they were" {
  var booth = Booth()
  booth.receive(100_00)
  booth.fit(0, 0, :left_deflector)
  booth.fit(3, 2, :right_ramp)
  booth.set_stock(:robot, 3)
  booth.offer(2, :robot)
  booth.set_price(4_25)
  booth.add_row()
  expect booth.board.pegs == [
    [:left_deflector],
    [:pin, :pin],
    [:pin, :pin, :pin],
    [:pin, :pin, :right_ramp, :pin],
    [:pin, :pin, :pin, :pin, :pin],
  ]

  expect booth.slots == [:crown, :lollipop, :robot, :robot, :duck, :bear]
  expect Prize.all.map(prize => booth.stock(prize)) == [18, 14, 14, 4, 3, 2]

  // Of $130, the pegs took $16, the robots $18 and the row $40.
  expect booth.cash == 56_00 and booth.price == 4_25
}
