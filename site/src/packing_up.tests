// Pack up now, as the owner sees it on the page.
import test_tabs { css, open_tab, wait }
import ./booth { Booth }
import ./helpers/booths { hunting_booth, million_booth }
import ./helpers/crowds { crowd_led_by, hunters, players, stingy }
import ./helpers/receipt
import ./helpers/starts { late_in_the_hunt, open_morning, open_paused, open_running, open_save }
import ./helpers/steps { ledger_text, mute_for_speed, states, till }
import ./prizes { Prize }

with test_tabs

test "packing up before anyone has come by costs just the usual fee" {
  tab = open_tab("/")
  shelves = tab.texts(css(".shelf > text"))
  tab.click("Open the booth")
  tab.click("Pause")
  tab.click("Pack up now")
  expect receipt.heading(tab) == "You packed up early" and tab.is_visible("0 turns")
  expect receipt.amounts(tab) == ["$0.00", "$0.00", "−$3.22", "−$3.22"]
  expect receipt.aside(tab).starts_with("40 visitors found the booth shut.")

  tab.click("Next morning")
  expect tab.is_visible("Day 2 · Village Green") and till(tab) == "$26.78"
  expect tab.texts(css(".shelf > text")) == shelves
    and ledger_text(tab) == "1 Held 51% 0 $23.97 −$3.22"
}

test "packing up while ahead wins the purse, once" {
  tab = open_save(late_in_the_hunt(stickers: 6))
  expect tab.is_visible("28 of 40 have come by, and 15 played.")
  tab.click("Pack up now")
  for is_reloaded in [false, true] {
    if is_reloaded { tab.reload() }
    for shown in [tab, open_tab("/")] {
      expect receipt.heading(shown) == "You packed up early"
        and shown.is_visible("You won Bear Hunt!")
      expect receipt.amounts(shown) == ["$45.00", "−$25.25", "−$1.96", "$20.00", "$37.79"]
      expect receipt.aside(shown).starts_with("12 visitors found the booth shut.")
      expect till(shown) == "$85.04" and ledger_text(shown).starts_with("1 Held")
      expect shown.count(css(".ledger tbody tr")) == 1
    }
  }
}

test "packing up a turn too soon gets no purse, and leaving early isn't given as a reason" {
  tab = open_save(late_in_the_hunt(stickers: 5))
  tab.click("Pack up now")
  expect receipt.heading(tab) == "You packed up early" and till(tab) == "$62.04"
  expect receipt.amounts(tab) == ["$42.00", "−$25.15", "−$1.96", "$14.89"]
  expect receipt.reasons(tab) == ["15 turns were wanted, and you sold 14."]
  tab.click("Next morning")
  expect states(tab)[0] == "Entered"
}

test "at a bare shelf the button waits with Skip, and a runner doesn't bring the purse back" {
  booth = hunting_booth()

  // Four more walk by while the second bear's marble falls.
  line = hunters(stickers: 6) + List.filled(8, stingy) + players(booth, :bear, 1)
  tab = open_paused(booth, crowd_led_by(line), entry: :bear_hunt)
  tab.click("Skip")
  expect tab.is_visible("28 of 40 have come by, and 16 played.")
  expect tab.is_disabled("Skip") and tab.is_disabled("Pack up now")
  tab.click("Send the runner for $40.00")
  tab.click("Pack up now")
  expect receipt.heading(tab) == "You ran out of giant bears" and till(tab) == "$28.04"
  expect receipt.amounts(tab) == ["$48.00", "−$45.25", "−$20.00", "−$1.96", "−$19.21"]
}

test "an afternoon that's cut short can be Best in Show" {
  (short, profit, expected) =
    each((0, "$400.00", "Best in Show!"), (1, "$399.99", "You packed up early"))
  booth = million_booth(short)
  tab = open_paused(booth, List.filled(40, stingy) + players(booth, :crown, 140), served: 160)
  tab.click("Pack up now")
  expect receipt.amounts(tab).last() == profit and receipt.heading(tab) == expected
  expect receipt.aside(tab).starts_with("20 visitors found the booth shut.")
}

test "the forecast assumes that the owner plays on, and the shelves hold if they do" {
  morning = open_morning(hunting_booth(), entry: :bear_hunt)
  expect morning.texts(css(".figure, .chance b")) == ["$38.85", "25%", "61%"]

  tab = open_paused(hunting_booth(), crowd_led_by(hunters(stickers: 6)), entry: :bear_hunt)
  tab.click("Skip")
  expect receipt.heading(tab) == "The shelves held"
}

test "the button is there only in the afternoon" {
  tab = open_tab("/")
  expect not tab.is_visible("Pack up now")
  tab.click("Open the booth")
  expect tab.is_visible("Pack up now")
  tab.click("Pack up now")
  expect tab.is_visible("Next morning") and not tab.is_visible("Pack up now")
}

test "running, fast or paused, the falling marbles win their prizes and nobody else steps up" {
  tab = open_running(Booth(), players(Booth(), :crown, 2) + players(Booth(), :duck, 8))
  mute_for_speed(tab)
  wait(1100ms)
  if each<Str?>(none, "Fast", "Pause") is some(control) { tab.click(control) }
  expect tab.count(css(".marble")) == 2
  tab.click("Pack up now")
  wait(5s)
  expect receipt.heading(tab) == "You packed up early" and tab.count(css(".marble")) == 0
  expect tab.texts(css(".tally")) == ["2", "0", "0", "0", "0"] and tab.is_visible("2 crowns")
  expect receipt.amounts(tab) == ["$6.00", "−$4.00", "−$3.02", "−$1.02"] and till(tab) == "$32.98"
}

test "the heading goes by what the falling marbles won, and by who was still to come" {
  (prize, visitors, expected) = each<(Prize, Int, Str)>(
    (:bear, 3, "You ran out of giant bears"),
    (:duck, 3, "You packed up early"),
    (:duck, 2, "The shelves held"),
  )

  tab = open_paused(Booth(), players(Booth(), prize, visitors), served: 2)
  expect tab.count(css(".marble")) == 2
  tab.click("Pack up now")
  expect receipt.heading(tab) == expected
}

test "the button is one Tab from Pause, and a second press of the key leaves the receipt up" {
  tab = open_tab("/")
  tab.press_in("Open the booth", "enter")
  tab.press("tab")
  expect tab.is_focused("Pack up now")
  key = each("enter", "space")
  for _ in 0..2 { tab.press(key) }
  expect receipt.heading(tab) == "You packed up early"
  tab.press("tab")
  expect tab.is_focused("Next morning")
}

test "a double click on the button doesn't throw the receipt away" {
  set_time_limit(120s)
  tab = open_paused(Booth(), List.filled(40, stingy), entry: :bear_hunt)
  tab.resize(390, 800)

  // From here, the page scrolls back to the receipt and puts Next morning under the pointer.
  tab.scroll_by(css(".today"), 0.0, 260.0)
  wait(1s)
  place = tab.bounding_box("Pack up now")
  tab.double_click("Pack up now")
  expect receipt.heading(tab) == "You packed up early"
    and tab.bounding_box("Next morning").overlaps(place)
}
