import test_tabs { css, open_tab, wait }
import ./booth { Booth }
import ./helpers/booths { booth_of, overbuilt_booth_with }
import ./helpers/crowds { for_crown, for_sticker, keen, stingy }
import ./helpers/starts { open_morning, open_running }
import ./helpers/steps { till }

with test_tabs

test "a turn is paid for, falls to its slot, and takes a prize off the shelf" {
  tab = open_running(Booth(), [keen(:reader, for_crown), stingy, keen(:chaser, for_sticker)])
  wait(1600ms)
  expect till(tab) == "$36.00" and tab.count(css(".marble")) == 2 and tab.is_visible("4 crowns")
  expect tab.is_visible("3 of 3 have come by, and 2 played.")

  // Just before it lands, the first marble is over the leftmost slot, which ends at 170.
  wait(1250ms)
  place = tab.attribute(css(".tally + .marble"), "transform") else panic("there's no marble")
  expect place.starts_with("translate(11")

  wait(200ms)
  expect tab.texts(css(".tally")) == ["1", "0", "0", "0", "0"] and tab.is_visible("3 crowns")
  wait(2s)
  expect tab.texts(css(".tally")) == ["1", "0", "1", "0", "0"] and tab.is_visible("17 stickers")

  // The slot that lit up last is the middle one, which is 122.4 wide.
  expect tab.attribute(css(".flash"), "x") == "298.8"
  expect tab.is_visible("The booth has closed for the day.")
}

test "on the largest board, a marble is seen to fall into the slot that it wins" {
  var booth = booth_of(10)
  booth.offer(3, :crown)
  booth.set_price(25)

  // In base four this is 3303303303, which goes right at the third, sixth and ninth rows.
  tab = open_running(booth, [keen(:reader, 0b11_11_00_11_11_00_11_11_00_11)])
  wait(2870ms)

  // The fourth of the eleven slots is centered on 245.
  place = tab.attribute(css(".tally + .marble"), "transform") else panic("there's no marble")
  expect place.starts_with("translate(24")
  wait(200ms)
  expect tab.texts(css(".tally")).join("") == "00010000000" and tab.is_visible("3 crowns")
}

test "pausing stops the afternoon, and Fast runs it at three times the pace" {
  tab = open_running(Booth(), List.filled(30, stingy))
  wait(1100ms)
  tab.click("Pause")
  wait(10s)
  expect tab.is_visible("2 of 30 have come by, and 0 played.")
  tab.click("Fast")
  tab.click("Go on")
  wait(1s)
  expect tab.is_visible("8 of 30 have come by, and 0 played.")
}

test "a reload keeps the marbles that are falling, and waits" {
  tab = open_running(Booth(), [keen(:reader, for_crown)])
  wait(1s)
  tab.reload()
  wait(10s)
  expect tab.count(css(".marble")) == 1 and till(tab) == "$33.00"
  tab.click("Skip")
  expect tab.is_visible("3 crowns") and tab.count(css(".marble")) == 0
}

test "the booth won't open without a prize that could be won" {
  tab = open_tab("/")
  expect tab.is_visible("A sunny afternoon will bring 40 visitors.")
  tab.click("Slot 3: Sticker, odds 3/8")
  tab.click("Tin robot")
  expect tab.is_visible("You can't open until you have tin robots in stock.")
  expect tab.is_disabled("Open the booth")
  tab.click("Buy a tin robot")
  expect not tab.is_disabled("Open the booth")
}

test "a season that can't go on says so, and is kept until the player starts over" {
  tab = open_morning(overbuilt_booth_with(each(0, 9)))
  save = tab.stored(:local, "season")
  tab.reload()
  expect tab.has_text(css(".news"), "This season can't go on")
  expect tab.has_text(css(".news"), "Start over") and tab.stored(:local, "season") == save

  tab.click("Start over")
  tab.click("Start again")
  expect tab.texts(css(".news")) == ["A sunny afternoon will bring 40 visitors."]
}

test "the page gives up on a season just when selling everything wouldn't buy a sticker" {
  set_time_limit(120s)
  (cash, has_sticker, has_deflector) = (each(0, 9, 10), each(false, true), each(false, true))
  var booth = overbuilt_booth_with(10_00)
  if has_sticker { booth.set_stock(:sticker, 1) }
  if has_deflector { booth.fit(0, 0, :left_deflector) }
  booth.pay(booth.cash - cash)
  tab = open_morning(booth)
  tab.click("Stock for a lucky day")

  is_stuck = cash < 10 and not has_sticker and not has_deflector
  for (place, advice) in [(".news", "You can't open until"), (".toast", "cheaper prizes")] {
    expect tab.has_text(css(place), "This season can't go on") == is_stuck
    expect tab.has_text(css(place), advice) != is_stuck
  }
}

test "once the booth is open, nothing about it can be changed" {
  tab = open_tab("/")
  expect tab.count(css(".fitting")) == 15
  tab.click("Open the booth")
  expect tab.count(css(".fitting")) == 0 and tab.is_focused("Pause")
  expect tab.is_disabled("Buy a crown") and tab.is_disabled("Stock for a lucky day")
  tab.click("Price and crowd")
  expect tab.is_disabled("Price of a turn")
}

test "each new season has luck of its own" {
  tab = open_tab("/")
  var tallies = Set<List<Text>>()
  for _ in 0..3 {
    tab.click("Open the booth")
    tab.click("Skip")
    tallies.add(tab.texts(css(".tally")))
    tab.click("Start over")
    tab.click("Start again")
  }

  expect tallies.size == 3
}
