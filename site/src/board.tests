fn board_from(rows: Int, choices: [Peg]) -> Board {
  var board = Board(), next = 0
  while board.rows() < rows { board = board.with_another_row() }
  for row in 0..rows {
    for column in 0..=row {
      board = board.with_peg(row, column, choices.get(next) else Peg.pin)
      next += 1
    }
  }

  board
}

test "plain pegs give Pascal's triangle" {
  expect Board().tickets() == 256
  expect Board().ways == [16, 64, 96, 64, 16]
  expect Board().with_another_row().ways == [32, 160, 320, 320, 160, 32]
}

test "a deflector sends three marbles in four its way, and a ramp sends them all" {
  expect Board().with_peg(0, 0, :right_deflector).ways == [8, 48, 96, 80, 24]
  expect Board().with_peg(0, 0, :left_deflector).ways == [24, 80, 96, 48, 8]
  expect Board().with_peg(0, 0, :left_ramp).ways == [32, 96, 96, 32, 0]
  expect Board().with_peg(3, 0, :right_ramp).ways == [0, 80, 96, 64, 16]
}

test "the largest board can make a slot one in a million" {
  board = board_from(10, List.filled(55, Peg.right_deflector))
  expect board.tickets() == 1_048_576
  expect board.ways[0] == 1 and board.ways[10] == 59_049
}

test "a ticket's digits steer its marble, from the top row down" {
  // In base four, 198 is 3012: left, right, right, left.
  expect Board().route(198) == [0, 0, 1, 2, 2]
  expect Board().with_peg(3, 2, :right_deflector).route(198) == [0, 0, 1, 2, 3]
}

test "dropping every marble once fills the slots as posted" (choices: List<Peg>) {
  board = board_from(5, choices)
  var landed = List.filled(6, 0)
  for ticket in 0..board.tickets() { landed[board.slot_of(ticket)] += 1 }
  expect landed == board.ways
}

test "a route steps from peg to peg, and ends in its slot" (choices: List<Peg>, luck: u32) {
  board = board_from(10, choices)
  ticket = Int(luck) % board.tickets()
  route = board.route(ticket)
  expect route[0] == 0 and route[10] == board.slot_of(ticket)
  for row in 0..10 {
    match board.pegs[row][route[row]] {
      :left_ramp => expect route[row + 1] == route[row]
      :right_ramp => expect route[row + 1] == route[row] + 1
      else => expect route[row + 1] - route[row] is 0 | 1
    }
  }
}

test "a saved board has only its pegs, which must form a triangle" {
  board = Board().with_peg(1, 1, :left_ramp)
  expect json.try_decode<Board>(json.encode(board)) == board
  expect json.try_decode<Board>(`[["pin"], ["pin"], ["pin"], ["pin"]]`) is none
}
