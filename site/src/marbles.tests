import test_tabs { css, wait }
import ./booth { Booth }
import ./helpers/booths { booth_of }
import ./helpers/crowds { for_crown, for_sticker, keen, stingy }
import ./helpers/starts { open_running }
import ./helpers/steps { till }

with test_tabs

test "a turn is paid for, falls to its slot, and takes a prize off the shelf" {
  tab = open_running(Booth(), [keen(:reader, for_crown), stingy, keen(:chaser, for_sticker)])
  wait(1600ms)
  expect till(tab) == "$36.00" and tab.count(css(".marble")) == 2 and tab.is_visible("4 crowns")
  expect tab.is_visible("3 of 3 have come by, and 2 played.")

  // Just before it lands, the first marble is over the leftmost slot, which ends at 170.
  wait(1250ms)
  place = tab.attribute(css(".tally + .marble"), "transform") else panic("there's no marble")
  expect place.starts_with("translate(11")

  wait(200ms)
  expect tab.texts(css(".tally")) == ["1", "0", "0", "0", "0"] and tab.is_visible("3 crowns")
  wait(2s)
  expect tab.texts(css(".tally")) == ["1", "0", "1", "0", "0"] and tab.is_visible("17 stickers")

  // The slot that lit up last is the middle one, which is 122.4 wide.
  expect tab.attribute(css(".flash"), "x") == "298.8"
  expect tab.is_visible("The booth has closed for the day.")
}

test "on the largest board, a marble is seen to fall into the slot that it wins" {
  var booth = booth_of(10)
  booth.offer(3, :crown)
  booth.set_price(25)

  // In base four this is 3303303303, which goes right at the third, sixth and ninth rows.
  tab = open_running(booth, [keen(:reader, 0b11_11_00_11_11_00_11_11_00_11)])
  wait(2870ms)

  // The fourth of the eleven slots is centered on 245.
  place = tab.attribute(css(".tally + .marble"), "transform") else panic("there's no marble")
  expect place.starts_with("translate(24")
  wait(200ms)
  expect tab.texts(css(".tally")).join("") == "00010000000" and tab.is_visible("3 crowns")
}
