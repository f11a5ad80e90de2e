// Booths for tests to start from. The first booth is a new season's.
import ../board { Peg, min_rows }
import ../booth { Booth }
import ../challenges { Challenge }
import ../prizes { Prize }
import ../stocking

pub fn set_till(edit booth: Booth, cash: Int) {
  booth.pay(booth.cash) catch _ { panic("a marble is falling") }
  booth.receive(cash)
}

// The first booth, with this much in the till.
pub fn booth_with(cash: Int) -> Booth {
  var booth = Booth()
  set_till(edit booth, cash)
  booth
}

// The same, with nothing on its shelves.
pub fn bare_booth_with(cash: Int) -> Booth {
  var booth = Booth()
  stocking.restock(edit booth, [0; 6]) catch _ { panic("stock can always go back") }
  set_till(edit booth, cash)
  booth
}

// Five rows of plain pegs and bare shelves, as buying a row could once leave a season.
pub fn overbuilt_booth_with(cash: Int) -> Booth {
  var booth = bare_booth_with(100_00)
  booth.add_row() catch _ { panic("the till can pay for a row") }
  set_till(edit booth, cash)
  booth
}

// The first booth, grown to this many rows, with $1,000 left in the till.
pub fn booth_of(rows: Int) -> Booth {
  var booth = booth_with(10_000_00)
  while booth.board.rows() < rows {
    booth.add_row() catch _ { panic("there's no board of {rows} rows") }
  }

  set_till(edit booth, 1000_00)
  booth
}

// The first booth, with the two deflectors that make the bear's odds 3/64. Its till has $22.
pub fn hunting_booth() -> Booth {
  var booth = Booth()
  {
    booth.fit(0, 0, :right_deflector)
    booth.fit(3, 3, :left_deflector)
  } catch _ {
    panic("the till can pay for two deflectors")
  }

  booth
}

// A booth at the Grand Pier that posts One in a Million's odds, and has crowns for the largest
// crowd. A turn is $3, and its till has $100.
pub fn pier_booth() -> Booth {
  var booth = booth_meeting(:one_in_a_million)
  stocking.restock(edit booth, [0, 0, 0, 240, 0, 5]) catch _ { panic("the till can pay for less") }
  set_till(edit booth, 100_00)
  booth
}

// A booth at the Grand Pier where 120 turns that win crowns make $400.00, less `short` cents. They
// take $660 and cost $240 in crowns, so packing up has to cost $20.
pub fn million_booth(short: Int) -> Booth {
  var booth = booth_meeting(:one_in_a_million)
  {
    for prize in Prize.all { booth.set_stock(prize, 0) }
    booth.set_stock(:crown, 130)
    booth.set_stock(:bear, 19)
    booth.set_stock(:sticker, 2 * short)
  } catch _ {
    panic("the till can pay for less stock")
  }

  booth.set_price(5_50)
  booth
}

// A booth that posts this challenge's odds at the fair where it opens, with 200 of each prize.
pub fn booth_meeting(challenge: Challenge) -> Booth {
  (pegs, slots) = answer_to(challenge)
  var booth = booth_of(min_rows + Int(challenge.venue))
  booth.receive(6000_00)
  {
    for (row, column, peg) in pegs { booth.fit(row, column, peg) }
    for slot, prize in slots { booth.offer(slot, prize) }
    for prize in Prize.all { booth.set_stock(prize, 200) }
  } catch _ {
    panic("the till can pay for all that")
  }

  booth
}

fn answer_to(challenge: Challenge) -> (List<(Int, Int, Peg)>, List<Prize>) {
  match challenge {
    :bear_hunt => (
      [(0, 0, :right_deflector), (3, 3, :left_deflector)],
      [:crown, :lollipop, :sticker, :duck, :bear],
    )
    :fair_shares =>
      ([(1, 0, :left_ramp), (1, 1, :right_ramp)], [:crown, :sticker, :lollipop, :duck, :crown])
    :coronation => ([(3, 0, :left_deflector)], [:crown, :crown, :lollipop, :crown, :crown, :crown])
    :staircase => ([(2, 2, :right_ramp)], [:crown, :bear, :duck, :duck, :crown, :robot, :bear])
    :twins => (
      [(4, 3, :left_ramp), (5, 0, :left_ramp)],
      [:bear, :duck, :duck, :duck, :duck, :duck, :robot, :bear],
    )
    :duck_pond => (
      [(4, 1, :right_ramp), (4, 2, :right_ramp)],
      [:bear, :bear, :duck, :duck, :duck, :duck, :crown, :crown, :bear],
    )
    :three_way_tie => (
      [(2, 2, :left_ramp), (8, 7, :right_ramp)],
      [:lollipop, :lollipop, :duck, :crown, :lollipop, :duck, :crown, :lollipop, :bear, :lollipop],
    )
    :one_in_a_million => (
      List.filled_by(10, row => (row, row, Peg.left_deflector)),
      List.filled(10, Prize.crown) + [:bear],
    )
    :full_house => (
      [
        (0, 0, :left_ramp), (5, 0, :left_ramp), (5, 2, :right_ramp), (6, 0, :left_ramp),
        (6, 3, :right_ramp), (7, 5, :right_ramp),
      ],
      [:crown, :robot, :sticker, :crown, :crown, :crown, :duck, :lollipop, :bear, :bear, :sticker],
    )
  }
}
