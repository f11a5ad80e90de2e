import test_tabs { BrowserTab, css, open_tab, wait }
import ./helpers/booths { booth_meeting, booth_of, hunting_booth }
import ./helpers/crowds { hunters, players }
import ./helpers/starts { open_morning, open_paused }
import ./helpers/steps { mute_for_speed, till }

with test_tabs

fn compared(tab: BrowserTab) -> Text { tab.texts(css(".contest td")).join(" ") }

test "two deflectors take the bear from too high to met, and a new row makes it too low" {
  tab = open_tab("/")
  expect tab.count(css(".contest")) == 0
  tab.click("Challenges")
  tab.click("Enter Bear Hunt")
  expect compared(tab) == "Giant bear 3/64 1/16 too high"
  expect tab.is_visible("Bear Hunt, for $20")
    and tab.is_visible("Sell 15 turns, and empty no shelf.")
  for press in [
    "Row 1, peg 1: Plain peg",
    "Right deflector",
    "Row 4, peg 4: Plain peg",
    "Left deflector",
  ] {
    tab.click(press)
  }

  expect compared(tab) == "Giant bear 3/64 3/64 met" and till(tab) == "$22.00"

  var booth = hunting_booth()
  booth.receive(18_00)
  booth.add_row()
  expect compared(open_morning(booth, entry: :bear_hunt)) == "Giant bear 3/64 3/128 too low"
}

test "each named prize has a line of its own" {
  tab = open_morning(booth_of(4), entry: :fair_shares)
  expect tab.texts(css(".contest td b")).join(" ") == "1/4 3/8 1/4 1/4 1/4 1/4 1/4 1/16"
  expect tab.texts(css(".standing")) == ["too high", "met", "met", "too low"]
}

test "the turns are counted as they're sold, and an emptied shelf is pointed out" {
  booth = hunting_booth()
  tab = open_paused(booth, hunters(stickers: 6) + players(booth, :bear, 1), entry: :bear_hunt)
  expect tab.texts(css(".turns")) == ["0 of 15 turns"]
  mute_for_speed(tab)
  tab.click("Go on")
  wait(1100ms)
  expect tab.texts(css(".turns")) == ["2 of 15 turns"]
  tab.click("Skip")
  expect tab.texts(css(".turns")) == ["16 of 15 turns, but a shelf was emptied"]
}

test "the longest fractions fit on a phone" {
  var booth = booth_meeting(:one_in_a_million)
  for slot in 0..10 { booth.offer(slot, :bear) }
  booth.offer(10, :duck)
  tab = open_morning(booth, entry: each(Challenge.one_in_a_million, Challenge.full_house))
  tab.resize(390, 800)
  expect tab.has_text(css(".contest"), "1048575/1048576")
  expect not tab.overflows_horizontally(css("html"))
  expect not tab.overflows_horizontally(css(".contest .plain-table"))
}
