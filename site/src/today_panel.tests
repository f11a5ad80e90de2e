import test_tabs { css }
import ./helpers/booths { overbuilt_booth_with, set_till }
import ./helpers/starts { open_morning }

with test_tabs

test "a season that can't go on says so, and is kept until the player starts over" {
  tab = open_morning(overbuilt_booth_with(each(0, 9)))
  save = tab.stored(:local, "season")
  tab.reload()
  expect tab.has_text(css(".news"), "This season can't go on")
  expect tab.has_text(css(".news"), "Start over") and tab.stored(:local, "season") == save

  tab.click("Start over")
  tab.click("Start again")
  expect tab.texts(css(".news")) == ["A sunny afternoon will bring 40 visitors."]
}

test "the page gives up on a season just when selling everything wouldn't buy a sticker" {
  set_time_limit(120s)
  (cash, has_sticker, has_deflector) = (each(0, 9, 10), each(false, true), each(false, true))
  var booth = overbuilt_booth_with(10_00)
  if has_sticker { booth.set_stock(:sticker, 1) }
  if has_deflector { booth.fit(0, 0, :left_deflector) }
  set_till(edit booth, cash)
  tab = open_morning(booth)
  tab.click("Stock for a lucky day")

  is_stuck = cash < 10 and not has_sticker and not has_deflector
  for (place, advice) in [(".news", "You can't open until"), (".toast", "cheaper prizes")] {
    expect tab.has_text(css(place), "This season can't go on") == is_stuck
    expect tab.has_text(css(place), advice) != is_stuck
  }
}
