// Steps and questions that the page tests share.
import json
import test_tabs { BrowserTab, css, open_blank_tab }
import ./afternoon { Afternoon }
import ./board { Peg, min_rows }
import ./booth { Booth }
import ./challenges { Challenge }
import ./crowd { Kind, Visitor }
import ./prizes { Prize }

// Opens the page on a morning with this booth.
pub fn open_with(booth: Booth) -> BrowserTab { open_saved(`{"booth":` + json.encode(booth) + "}") }

// Opens the page at the start of an afternoon with these visitors, and sets it going.
pub fn open_afternoon(booth: Booth, line: List<Visitor>) -> BrowserTab {
  phase = `{"open":` + json.encode(Afternoon(booth, line)) + "}"
  tab = open_saved(`{"booth":` + json.encode(booth) + `,"phase":` + phase + "}")
  tab.click("Go on")
  tab
}

// Tickets that land on each prize of the first board.
pub const for_bear = 0
pub const for_sticker = 15
pub const for_crown = 255

pub fn keen(kind: Kind, ticket: Int) -> Visitor { Visitor { kind, keenness: 100, ticket } }

// An odds reader who won't pay the first booth's price.
pub const stingy = Visitor { kind: :reader, keenness: 1, ticket: for_bear }

pub fn open_saved(season: Str) -> BrowserTab {
  tab = open_blank_tab()
  tab.store(:local, "season", season)
  tab.visit("/")
  tab
}

// The first booth, with this much in the till.
pub fn booth_with(cash: Int) -> Booth {
  var booth = Booth()
  booth.pay(booth.cash - cash) catch _ { panic("the till can't be overdrawn") }
  booth
}

// The same, with nothing on its shelves.
pub fn bare_booth_with(cash: Int) -> Booth {
  var booth = Booth()
  {
    for prize in Prize.all { booth.set_stock(prize, 0) }
    booth.pay(booth.cash - cash)
  } catch _ {
    panic("the till can't be overdrawn")
  }

  booth
}

// Five rows of plain pegs and bare shelves, as buying a row could once leave a season.
pub fn overbuilt_booth_with(cash: Int) -> Booth {
  var booth = bare_booth_with(100_00)
  {
    booth.add_row()
    booth.pay(booth.cash - cash)
  } catch _ {
    panic("the till can't be overdrawn")
  }

  booth
}

pub fn till(tab: BrowserTab) -> Text { tab.texts(css(".till strong")).join("") }

// The numbers of the fractions under the slots, from left to right.
pub fn posted(tab: BrowserTab) -> Text { tab.texts(css(".posted text")).join(" ") }

// The first booth, grown to this many rows, with $1,000 left in the till.
pub fn booth_of(rows: Int) -> Booth {
  var booth = booth_with(10_000_00)
  {
    while booth.board.rows() < rows { booth.add_row() }
    booth.pay(booth.cash - 1000_00)
  } catch _ {
    panic("there's no board of {rows} rows")
  }

  booth
}

// Whether a count is within five standard deviations of this share of the tries. That's wide enough
// for thousands of fair counts to pass together, and a share of none or all has to be exact.
pub fn is_about(count: Int, tries: Int, share: F64) -> Bool {
  (F64(count) - F64(tries) * share).abs() <= 5.0 * (F64(tries) * share * (1.0 - share)).sqrt()
}

// The first booth, with the two deflectors that make the bear's odds 3/64. Its till has $22.
pub fn hunting_booth() -> Booth {
  var booth = Booth()
  {
    booth.fit(0, 0, :right_deflector)
    booth.fit(3, 3, :left_deflector)
  } catch _ {
    panic("the till can pay for two deflectors")
  }

  booth
}

// A booth that posts this challenge's odds at the fair where it opens, with 200 of each prize.
pub fn booth_meeting(challenge: Challenge) -> Booth {
  (pegs, slots) = answer_to(challenge)
  var booth = booth_of(min_rows + Int(challenge.venue))
  {
    booth.pay(-6000_00)
    for (row, column, peg) in pegs { booth.fit(row, column, peg) }
    for slot, prize in slots { booth.offer(slot, prize) }
    for prize in Prize.all { booth.set_stock(prize, 200) }
  } catch _ {
    panic("the till can pay for all that")
  }

  booth
}

fn answer_to(challenge: Challenge) -> (List<(Int, Int, Peg)>, List<Prize>) {
  match challenge {
    :bear_hunt => (
      [(0, 0, :right_deflector), (3, 3, :left_deflector)],
      [:crown, :lollipop, :sticker, :duck, :bear],
    )
    :fair_shares =>
      ([(1, 0, :left_ramp), (1, 1, :right_ramp)], [:crown, :sticker, :lollipop, :duck, :crown])
    :coronation => ([(3, 0, :left_deflector)], [:crown, :crown, :lollipop, :crown, :crown, :crown])
    :staircase => ([(2, 2, :right_ramp)], [:crown, :bear, :duck, :duck, :crown, :robot, :bear])
    :twins => (
      [(4, 3, :left_ramp), (5, 0, :left_ramp)],
      [:bear, :duck, :duck, :duck, :duck, :duck, :robot, :bear],
    )
    :duck_pond => (
      [(4, 1, :right_ramp), (4, 2, :right_ramp)],
      [:bear, :bear, :duck, :duck, :duck, :duck, :crown, :crown, :bear],
    )
    :three_way_tie => (
      [(2, 2, :left_ramp), (8, 7, :right_ramp)],
      [:lollipop, :lollipop, :duck, :crown, :lollipop, :duck, :crown, :lollipop, :bear, :lollipop],
    )
    :one_in_a_million => (
      List.filled_by(10, row => (row, row, Peg.left_deflector)),
      List.filled(10, Prize.crown) + [:bear],
    )
    :full_house => (
      [
        (0, 0, :left_ramp), (5, 0, :left_ramp), (5, 2, :right_ramp), (6, 0, :left_ramp),
        (6, 3, :right_ramp), (7, 5, :right_ramp),
      ],
      [:crown, :robot, :sticker, :crown, :crown, :crown, :duck, :lollipop, :bear, :bear, :sticker],
    )
  }
}

// This many keen odds readers, whose marbles all win this prize.
pub fn players(booth: Booth, prize: Prize, count: Int) -> List<Visitor> {
  for ticket in reverse 0..booth.board.tickets() {
    if booth.slots[booth.board.slot_of(ticket)] == prize {
      return List.filled(count, keen(:reader, ticket))
    }
  }

  panic("no marble wins a {prize.name}")
}

// At the hunting booth, these win their stickers, then 3 lollipops, 5 ducks and a bear.
pub fn hunters(stickers: Int) -> List<Visitor> {
  wins = [(Prize.sticker, stickers), (:lollipop, 3), (:duck, 5), (:bear, 1)]
  wins.flat_map(((prize, count)) => players(hunting_booth(), prize, count))
}

// Opens the page on a morning with this booth, and enters this challenge.
pub fn open_entered(booth: Booth, entry: Challenge) -> BrowserTab {
  open_saved(`{"booth":` + json.encode(booth) + `,"entry":` + json.encode(entry) + "}")
}

// The same, but at the start of an afternoon with these visitors, which is paused.
pub fn open_contest(booth: Booth, entry: Challenge, line: List<Visitor>) -> BrowserTab {
  phase = `,"phase":{"open":` + json.encode(Afternoon(booth, line)) + "}"
  open_saved(`{"booth":` + json.encode(booth) + phase + `,"entry":` + json.encode(entry) + "}")
}

// What the list says of each challenge.
pub fn states(tab: BrowserTab) -> List<Text> {
  tab.click("Challenges")
  tab.texts(css(".state"))
}

// The afternoon at the beat when this many of its visitors have come by.
pub fn served_up_to(count: Int, booth: Booth, line: List<Visitor>) -> Afternoon {
  var afternoon = Afternoon(booth, line)
  while afternoon.served < count {
    if afternoon.is_stalled() { panic("a shelf was emptied first") }
    afternoon.step()
  }

  afternoon
}

// A booth at the Grand Pier where 120 turns that win crowns make $400.00, less `short` cents. They
// take $660 and cost $240 in crowns, so packing up has to cost $20.
pub fn million_booth(short: Int) -> Booth {
  var booth = booth_meeting(:one_in_a_million)
  {
    for prize in Prize.all { booth.set_stock(prize, 0) }
    booth.set_stock(:crown, 130)
    booth.set_stock(:bear, 19)
    booth.set_stock(:sticker, 2 * short)
  } catch _ {
    panic("the till can pay for less stock")
  }

  booth.set_price(5_50)
  booth
}

// Presses whatever is at this spot of the window, with the mouse or a finger.
pub fn press_at(tab: BrowserTab, x: F64, y: F64, is_touch: Bool = false) {
  page = tab.bounding_box(css(".page"))
  if is_touch {
    tab.finger_down(css(".page"), x - page.x, y - page.y)
    tab.finger_up()
  } else {
    tab.point_at(css(".page"), x - page.x, y - page.y)
    tab.pointer_down()
    tab.pointer_up()
  }
}
