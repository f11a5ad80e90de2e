import test_tabs { css, open_tab, role, wait }
import ./booth { Booth }
import ./helpers/booths { booth_meeting, booth_with, hunting_booth, pier_booth, set_till }
import ./helpers/crowds { for_bear, for_crown, for_sticker, hunters, keen, players, stingy }
import ./helpers/receipt
import ./helpers/starts { Save, afternoon_save, day_of, open_paused, open_running, open_save }
import ./helpers/steps { mute_for_speed, states, till }

with test_tabs

test "the receipt adds up the day, and the next morning starts from what's left" {
  tab = open_running(Booth(), [keen(:reader, for_crown), stingy, keen(:chaser, for_sticker)])
  tab.click("Skip")
  expect tab.is_visible("The shelves held")
  expect receipt.labels(tab) == ["2 turns", "Prizes won", "Packing up", "Profit"]
  expect receipt.amounts(tab) == ["$6.00", "−$2.10", "−$3.12", "$0.78"]
  expect tab.texts(css(".won")) == ["0", "0", "1", "0", "0", "1"]

  tab.reload()
  tab.click("Next morning")
  expect tab.is_visible("Day 2 · Village Green") and till(tab) == "$32.88"
  expect tab.is_visible("A school trip will bring 40 visitors.")
  expect tab.value("Stock of crowns") == "3" and tab.value("Stock of stickers") == "17"
}

test "the largest crowd all play, and get the same receipt by Skip or by the clock" {
  set_time_limit(120s)
  (booth, ledger) = (pier_booth(), List.filled(3, day_of(none)))
  expect open_save(Save { booth, ledger }).is_visible("A public holiday will bring 234 visitors.")

  tab = open_save(
    Save { ..afternoon_save(booth, players(booth, :crown, 234)), ledger },
    browser: "b",
  )
  if each(false, true) {
    tab.click("Skip")
  } else {
    mute_for_speed(tab)
    tab.set_frame_rate(4)
    for press in ["Fast", "Go on"] { tab.click(press) }
    wait(70s)
  }

  expect tab.is_visible("Day 4 · Grand Pier") and receipt.heading(tab) == "The shelves held"
  expect receipt.labels(tab) == ["234 turns", "Prizes won", "Packing up", "Profit"]
  expect receipt.amounts(tab) == ["$702.00", "−$468.00", "−$5.60", "$228.40"]
  expect receipt.aside(tab).starts_with("The forecast was") and till(tab) == "$796.40"
}

test "with two bears on the shelf, a third marble is never in the air" {
  tab = open_running(Booth(), List.filled(6, keen(:reader, for_sticker)))
  tab.set_frame_rate(8)
  wait(1800ms)
  expect tab.is_visible("Sales wait for a marble to land") and till(tab) == "$36.00"
  always(() => tab.count(css(".marble")) <= 2, () => wait(8s))
  expect not tab.is_visible("Sales wait for a marble to land") and tab.is_visible("6 turns")
}

test "sales pause at an empty shelf, until the runner has been" {
  tab = open_running(Booth(), List.filled(4, keen(:reader, for_crown)) + List.filled(26, stingy))
  tab.click("Skip")
  expect tab.has_text(role(:alert), "Out of crowns!") and tab.is_disabled("Skip")
  wait(10s)

  // Those who weren't tempted went on walking by while the last crown's marble fell.
  expect tab.has_text(role(:alert), "22 visitors still to come") and till(tab) == "$42.00"
  tab.click("Send the runner for $4.00")
  expect tab.is_visible("1 crown") and till(tab) == "$38.00"
  wait(12s)
  expect tab.is_visible("You ran out of crowns")
  expect receipt.amounts(tab) == ["$12.00", "−$8.00", "−$2.00", "−$2.92", "−$0.92"]
}

test "the receipt names each shelf that was emptied, and adds up the runner's trips" {
  booth = booth_with(100_00)
  line = players(booth, :bear, 2) + players(booth, :crown, 4) + players(booth, :sticker, 4)
  tab = open_paused(booth, line)
  for (load, cost) in [("1 giant bear", "$40.00"), ("1 crown", "$4.00")] {
    tab.click("Skip")
    expect tab.is_visible("A runner can fetch {load} at twice the usual cost.")
    tab.click("Send the runner for {cost}")
  }

  tab.click("Skip")
  expect receipt.heading(tab) == "You ran out of giant bears and crowns"
  expect receipt.labels(tab) == ["10 turns", "Prizes won", "Runner's extra", "Packing up", "Profit"]
  expect receipt.amounts(tab) == ["$30.00", "−$48.40", "−$22.00", "−$1.90", "−$42.30"]
  expect till(tab) == "$84.10"
}

test "the runner brings only as many as the till can pay for" {
  // With a full till the runner would bring 7, which is a quarter of two thirds of 39.
  (cash, load, cost, left) = each((0, 2, "$3.00", "$0.00"), (100_00, 7, "$10.50", "$92.50"))
  var booth = Booth()
  booth.set_stock(:duck, 1)
  set_till(edit booth, cash)
  tab = open_paused(booth, players(booth, :duck, 40))
  tab.click("Skip")
  expect tab.has_text(role(:alert), "with 39 visitors still to come")
  expect tab.is_visible("A runner can fetch {load} rubber ducks at twice the usual cost.")
  tab.click("Send the runner for {cost}")
  expect tab.is_visible("{load} rubber ducks") and till(tab) == left
}

test "a booth that can't pay the runner has to pack up" {
  tab = open_running(Booth(), List.filled(5, keen(:chaser, for_bear)))
  wait(10s)
  expect tab.is_visible("A runner would want $40.00 for one, which you don't have.")
  tab.press("space")
  tab.click("Pack up early")
  expect receipt.aside(tab).contains("3 visitors found the booth shut.")
  tab.click("Next morning")
  expect tab.is_visible("You can't open until you have giant bears in stock.")
}

test "a key that was meant for Pause doesn't throw the receipt away" {
  tab = open_running(Booth(), [stingy])
  expect tab.is_focused("Pause")
  wait(1s)
  tab.press("space")
  expect tab.is_visible("The shelves held")
}

test "whichever card comes up, a key meant for a control does nothing, and Tab reaches its button" {
  (line, button) = each(
    (List.filled(2, stingy), "Next morning"),
    (List.filled(5, keen(:reader, for_crown)), "Send the runner for $4.00"),
    (List.filled(3, keen(:chaser, for_bear)), "Pack up early"),
  )

  tab = open_running(Booth(), line)
  mute_for_speed(tab)
  tab.set_frame_rate(4)
  control = each("Pause", "Skip")
  tab.focus(control)
  if control == "Skip" { tab.press("enter") } else { wait(10s) }
  saved = tab.stored(:local, "season")
  for key in ["space", "enter"] { tab.press(key) }
  expect tab.stored(:local, "season") == saved
  tab.press("tab")
  expect tab.is_focused(button)
}

test "the receipt repeats the morning's forecast" {
  tab = open_tab("/")
  tab.click("Buy a giant bear")
  figures = tab.texts(css(".figure"))
  tab.click("Open the booth")
  tab.click("Skip")
  if tab.is_visible("Pack up early") { tab.click("Pack up early") }
  expect receipt.aside(tab).contains("The forecast was {figures[0]}, with a risk of {figures[1]}.")
  expect tab.texts(css(".figure")) == figures
}

test "a win has its own line on the receipt, and is paid once however often it's read" {
  tab = open_paused(hunting_booth(), hunters(stickers: 6), entry: :bear_hunt)
  tab.click("Skip")
  expect receipt.verdict(tab) == "You won Bear Hunt!"
  expect receipt.labels(tab) == ["15 turns", "Prizes won", "Packing up", "Judge's purse", "Profit"]
  expect receipt.amounts(tab) == ["$45.00", "−$25.25", "−$1.96", "$20.00", "$37.79"]
  expect till(tab) == "$85.04"
  tab.reload()
  expect till(tab) == "$85.04" and till(open_tab("/")) == "$85.04"
  tab.click("Next morning")
  expect till(tab) == "$85.04" and tab.count(css(".contest")) == 0
}

test "a turn too few gets no purse, and the entry is still there the next morning" {
  tab = open_paused(hunting_booth(), hunters(stickers: 5), entry: :bear_hunt)
  tab.click("Skip")
  expect tab.is_visible("Bear Hunt wasn't won.")
  expect receipt.reasons(tab) == ["15 turns were wanted, and you sold 14."]
  expect receipt.amounts(tab) == ["$42.00", "−$25.15", "−$1.96", "$14.89"]
  tab.click("Next morning")
  expect till(tab) == "$62.04" and states(tab)[0] == "Entered"
}

test "an emptied shelf is given as the reason, on the last marble or after a runner" {
  (booth, early) = (hunting_booth(), each(10, 6))
  line = hunters(stickers: early) + players(booth, :bear, 1) + players(booth, :sticker, 10 - early)
  tab = open_paused(booth, line, entry: :bear_hunt)
  tab.click("Skip")
  if early < 10 {
    tab.click("Send the runner for $40.00")
    tab.click("Skip")
  }

  expect receipt.reasons(tab) == ["You ran out of giant bears."]
  expect tab.is_visible("20 turns") and not tab.is_visible("Judge's purse")
}

test "the receipt gives every reason" {
  tab = open_paused(Booth(), List.filled(5, keen(:chaser, for_bear)), entry: :fair_shares)
  tab.click("Skip")
  tab.click("Pack up early")
  expect receipt.reasons(tab) == [
    "The odds were too high for stickers, and too low for crowns.",
    "20 turns were wanted, and you sold 2.",
    "You ran out of giant bears.",
  ]
}

test "with no entry there's no verdict, though the odds would have won" {
  booth = booth_meeting(:fair_shares)
  tab = open_running(booth, players(booth, :duck, 20))
  tab.click("Skip")
  expect tab.is_visible("20 turns") and tab.count(css(".verdict")) == 0
  expect not tab.is_visible("Judge's purse")
}
