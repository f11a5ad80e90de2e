import test_tabs { css, open_tab }
import ./helpers/booths { bare_booth_with, booth_with }
import ./helpers/crowds { keen }
import ./helpers/receipt
import ./helpers/starts { open_morning, open_running }
import ./helpers/steps { posted, till }
import ./stocking

with test_tabs

test "a row is bought only with enough in the till, and a yes" {
  expect open_tab("/", browser: "new").is_disabled("Add a row for $40")

  tab = open_morning(booth_with(45_00))
  tab.click("Add a row for $40")
  expect tab.has_text(css("dialog"), "You'll have $5.00 in the till")
  tab.press("escape")
  expect till(tab) == "$45.00"

  tab.click("Add a row for $40")
  tab.click("Buy the row")
  expect till(tab) == "$5.00" and posted(tab) == "1 32 5 32 5 16 5 16 5 32 1 32"
  expect tab.is_visible("Day 1 · School Fête") and tab.count(css(".reached")) == 2
  expect tab.is_visible("A sunny afternoon will bring 55 visitors.")
  expect tab.is_visible("Next: Market Square, with 75 visitors.")
}

test "a row that would leave less than a sticker's price is refused, and the page says why" {
  tab = open_morning(bare_booth_with(40_09))
  tab.click("Add a row for $40")
  tab.click("Buy the row")
  expect tab.has_text(css(".toast"), "nothing to buy a prize with") and till(tab) == "$40.09"
}

test "a rich afternoon at the pier, with shelves that hold, is Best in Show" {
  var booth = booth_with(2000_00)
  for _ in 0..6 { booth.add_row() }
  for slot in 0..10 { booth.offer(slot, :robot) }
  booth.offer(0, :sticker)
  stocking.restock(edit booth, [60, 0, 0, 0, 5, 5])
  booth.set_price(10_00)

  // The robots tempt the readers, but the last ticket goes left all the way, to a sticker.
  tab = open_running(booth, List.filled(50, keen(:reader, booth.board.tickets() - 1)))
  expect tab.has_text(css(".goal"), "make $400 in an afternoon without emptying a shelf")
  tab.click("Skip")
  expect receipt.heading(tab) == "Best in Show!" and tab.count(css(".reached")) == 8
  tab.click("Next morning")
  expect tab.has_text(css(".goal"), "Best in Show on day 1.")
}
