// The marble board: its pegs, the path that a marble takes through them, and the exact odds.
//
// A marble is a numbered ticket. Written in base four, the number has a digit for each row, and a
// peg sends the marble right if that digit is less than its `rightward`. So there's one ticket for
// each way that a marble's luck can go, and the odds of a slot are a count of tickets.
import json { Json }

pub const min_rows = 4
pub const max_rows = 10

// `rightward` is how many marbles in four go right, and `cost` is in cents.
pub table Peg     | rightward: Int | cost: Int | label: Str {
  left_ramp       | 0              | 12_00     | "Left ramp"
  left_deflector  | 1              | 4_00      | "Left deflector"
  pin             | 2              | 0         | "Plain peg"
  right_deflector | 3              | 4_00      | "Right deflector"
  right_ramp      | 4              | 12_00     | "Right ramp"
}

pub Peg is Json

// The rows of pegs, from the top. Each has one peg more than the last.
pub type Pegs = List<List<Peg>>
  where min_rows <= it.size <= max_rows and every row, pegs in it { pegs.size == row + 1 }

// `ways` has the number of tickets that land in each slot.
pub type Board { pub readonly pegs: Pegs, pub readonly ways: List<Int> }
  claim @ways.size == @pegs.size + 1
  // The odds total one.
  claim @ways.sum() == tickets_for(@pegs.size)
  // A slot's odds are exactly the share of all tickets whose marbles land in it.
  claim every slot, count in @ways {
    count == tickets_reaching(@pegs, @pegs.size, slot, tickets_for(@pegs.size))
  }

// Only the pegs are saved, so saved odds can never disagree with them.
pub Board is StandIn {
  fn stand_in(self) -> Pegs { copy @pegs }
  fn from_stand_in(take pegs: Pegs) -> Board? { Board.of(pegs) }
}

pub fn Board.of(take pegs: Pegs) -> Board {
  claim result.pegs == pegs

  ways = ways_past(pegs, pegs.size)
  Board { pegs, ways }
}

// The smallest board, with nothing but plain pegs.
pub fn Board.new() -> Board {
  Board.of(List.filled_by(min_rows, row => List.filled(row + 1, Peg.pin)))
}

pub fn Board.rows(self) -> Int { @pegs.size }

pub fn Board.tickets(self) -> Int { tickets_for(@pegs.size) }

// What the deflectors and ramps would go back for.
pub fn Board.value(self) -> Int { @pegs.sum(row => row.sum(peg => peg.cost)) }

pub fn Board.has_peg(self, row: Int, column: Int) -> Bool { 0 <= column <= row < @pegs.size }

pub fn Board.with_peg(self, row: Int, column: Int, peg: Peg) -> Board {
  require @has_peg(row, column)
  claim result.pegs == @pegs.with_item_at(row, @pegs[row].with_item_at(column, peg))

  var pegs: List<List<Peg>> = copy @pegs
  pegs[row][column] = peg
  Board.of(pegs)
}

pub fn Board.with_another_row(self) -> Board {
  require @rows() < max_rows

  // The pegs that were fitted stay as they are, and the new ones are plain.
  claim result.rows() == @rows() + 1 and result.pegs[..@rows()] == @pegs
  claim every peg in result.pegs[@rows()] { peg == :pin }

  var pegs: List<List<Peg>> = copy @pegs
  pegs.push(List.filled(@rows() + 1, Peg.pin))
  Board.of(pegs)
}

// Returns the slot in which this ticket's marble lands.
pub fn Board.slot_of(self, ticket: Int) -> Int {
  require 0 <= ticket < @tickets()
  claim result == column_after(@pegs, @rows(), ticket)

  // No marble lands in a slot whose odds are posted as zero.
  claim 0 <= result < @ways.size and @ways[result] > 0

  follow(@pegs, @rows(), ticket)
}

// Returns the column of the peg that this ticket's marble strikes in each row, and then its slot.
pub fn Board.route(self, ticket: Int) -> List<Int> {
  require 0 <= ticket < @tickets()

  // The marble that's drawn starts at the top peg, and ends in the slot whose prize it wins.
  claim result.size == @rows() + 1 and result[0] == 0 and result[@rows()] == @slot_of(ticket)

  List.filled_by(@rows() + 1, row => follow(@pegs, row, ticket / tickets_for(@rows() - row)))
}

// Returns the number of different tickets for a board with this many rows.
pub fn tickets_for(rows: Int) -> Int {
  require 0 <= rows <= max_rows
  claim result == Int(4).power(rows)

  1 << (2 * rows)
}

// Returns how many of the tickets for the top `rows` rows come out of them in each column.
pub fn ways_past(pegs: Pegs, rows: Int) -> List<Int> {
  require 0 <= rows <= pegs.size
  claim result.size == rows + 1 and result.sum() == tickets_for(rows)
  claim every column, count in result {
    count == tickets_reaching(pegs, rows, column, tickets_for(rows))
  }

  if rows == 0 { return [1] }
  prove every column in 0..=rows {
    tickets_reaching(pegs, rows, column, 4 * tickets_for(rows - 1))
      == tickets_passed_down(pegs, rows - 1, column, tickets_for(rows - 1))
  } by {
    each_ticket_splits_in_four(pegs, rows - 1, column, tickets_for(rows - 1))
  }

  scatter(ways_past(pegs, rows - 1), pegs[rows - 1])
}

// Shares out the ways of reaching each peg of a row between the two columns below it.
fn scatter(ways: [Int], row: [Peg]) -> List<Int> {
  require ways.size == row.size
  claim result.size == ways.size + 1 and result.sum() == 4 * ways.sum()
  claim every column, count in result {
    count
      == (if column > 0 { ways[column - 1] * row[column - 1].rightward } else { 0 })
        + (if column < row.size { ways[column] * (4 - row[column].rightward) } else { 0 })
  }

  var below = List<Int>(), from_left = 0
  for column, peg in row {
    below.push(from_left + ways[column] * (4 - peg.rightward))
    from_left = ways[column] * peg.rightward
  }

  below.push(from_left)
  below
}

fn follow(pegs: Pegs, rows: Int, ticket: Int) -> Int {
  require 0 <= rows <= pegs.size and ticket >= 0
  claim result == column_after(pegs, rows, ticket)

  var column = 0
  for row in 0..rows {
    invariant column == column_after(pegs, row, ticket >> (2 * (rows - row)))

    digits = ticket >> (2 * (rows - row - 1))
    if digits % 4 < pegs[row][column].rightward { column += 1 }
  }

  column
}

// The column in which a marble leaves the top `rows` rows. The ticket's last digit is for the
// lowest of them.
pub spec fn column_after(pegs: Pegs, rows: Int, ticket: Int) -> Int {
  require 0 <= rows <= pegs.size and ticket >= 0
  claim 0 <= result <= rows

  if rows == 0 { return 0 }
  column = column_after(pegs, rows - 1, ticket / 4)
  column + Int(ticket % 4 < pegs[rows - 1][column].rightward)
}

// How many of the first `tickets` tickets leave the top `rows` rows in this column, counted one by
// one.
pub spec fn tickets_reaching(pegs: Pegs, rows: Int, column: Int, tickets: Int) -> Int {
  require 0 <= rows <= pegs.size
  claim result >= 0

  if tickets <= 0 { return 0 }
  tickets_reaching(pegs, rows, column, tickets - 1)
    + Int(column_after(pegs, rows, tickets - 1) == column)
}

// What the two pegs of `row` that are above a column pass down to it.
spec fn tickets_passed_down(pegs: Pegs, row: Int, column: Int, tickets: Int) -> Int {
  require 0 <= row < pegs.size and 0 <= column <= row + 1

  from_left = if column == 0 {
    0
  } else {
    tickets_reaching(pegs, row, column - 1, tickets) * pegs[row][column - 1].rightward
  }

  from_right = if column > row {
    0
  } else {
    tickets_reaching(pegs, row, column, tickets) * (4 - pegs[row][column].rightward)
  }

  from_left + from_right
}

// Another row makes four tickets of each one, and the peg that they strike shares those out.
proof fn each_ticket_splits_in_four(pegs: Pegs, row: Int, column: Int, tickets: Int) {
  require 0 <= row < pegs.size and 0 <= column <= row + 1 and tickets >= 0
  claim tickets_reaching(pegs, row + 1, column, 4 * tickets)
    == tickets_passed_down(pegs, row, column, tickets)

  if tickets > 0 { each_ticket_splits_in_four(pegs, row, column, tickets - 1) }
}
