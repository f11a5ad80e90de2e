// Steps and questions that the page tests share.
import json
import test_tabs { BrowserTab, css, open_blank_tab }
import ./afternoon { Afternoon }
import ./booth { Booth }
import ./crowd { Kind, Visitor }
import ./prizes { Prize }

// Opens the page on a morning with this booth.
pub fn open_with(booth: Booth) -> BrowserTab { open_saved(`{"booth":` + json.encode(booth) + "}") }

// Opens the page at the start of an afternoon with these visitors, and sets it going.
pub fn open_afternoon(booth: Booth, line: List<Visitor>) -> BrowserTab {
  phase = `{"open":` + json.encode(Afternoon(booth, line)) + "}"
  tab = open_saved(`{"booth":` + json.encode(booth) + `,"phase":` + phase + "}")
  tab.click("Go on")
  tab
}

// Tickets that land on each prize of the first board.
pub const for_bear = 0
pub const for_sticker = 15
pub const for_crown = 255

pub fn keen(kind: Kind, ticket: Int) -> Visitor { Visitor { kind, keenness: 100, ticket } }

// An odds reader who won't pay the first booth's price.
pub const stingy = Visitor { kind: :reader, keenness: 1, ticket: for_bear }

pub fn open_saved(season: Str) -> BrowserTab {
  tab = open_blank_tab()
  tab.store(:local, "season", season)
  tab.visit("/")
  tab
}

// The first booth, with this much in the till.
pub fn booth_with(cash: Int) -> Booth {
  var booth = Booth()
  booth.pay(booth.cash - cash) catch _ { panic("the till can't be overdrawn") }
  booth
}

// The same, with nothing on its shelves.
pub fn bare_booth_with(cash: Int) -> Booth {
  var booth = Booth()
  {
    for prize in Prize.all { booth.set_stock(prize, 0) }
    booth.pay(booth.cash - cash)
  } catch _ {
    panic("the till can't be overdrawn")
  }

  booth
}

// Five rows of plain pegs and bare shelves, as buying a row could once leave a season.
pub fn overbuilt_booth_with(cash: Int) -> Booth {
  var booth = bare_booth_with(100_00)
  {
    booth.add_row()
    booth.pay(booth.cash - cash)
  } catch _ {
    panic("the till can't be overdrawn")
  }

  booth
}

pub fn till(tab: BrowserTab) -> Text { tab.texts(css(".till strong")).join("") }

// The numbers of the fractions under the slots, from left to right.
pub fn posted(tab: BrowserTab) -> Text { tab.texts(css(".posted text")).join(" ") }

// The first booth, grown to this many rows, with $1,000 left in the till.
pub fn booth_of(rows: Int) -> Booth {
  var booth = booth_with(10_000_00)
  {
    while booth.board.rows() < rows { booth.add_row() }
    booth.pay(booth.cash - 1000_00)
  } catch _ {
    panic("there's no board of {rows} rows")
  }

  booth
}

// Whether a count is within five standard deviations of this share of the tries. That's wide enough
// for thousands of fair counts to pass together, and a share of none or all has to be exact.
pub fn is_about(count: Int, tries: Int, share: F64) -> Bool {
  (F64(count) - F64(tries) * share).abs() <= 5.0 * (F64(tries) * share * (1.0 - share)).sqrt()
}
