import test_tabs { css, open_tab }
import ./helpers/booths { booth_meeting, booth_of, booth_with }
import ./helpers/starts { open_morning }
import ./helpers/steps { posted, till }

with test_tabs

test "a deflector is paid for, changes the odds, and can be returned" {
  tab = open_tab("/")
  tab.click("Row 1, peg 1: Plain peg")
  expect tab.texts(css(".cost")) == ["$12", "$4", "fitted", "$4", "$12"]
  tab.click("Left deflector")
  expect till(tab) == "$26.00" and posted(tab) == "3 32 5 16 3 8 3 16 1 32"
  expect tab.count(css(".scene .peg[data-peg=left_deflector]")) == 1

  tab.reload()
  tab.click("Row 1, peg 1: Left deflector")
  expect tab.texts(css(".cost")) == ["$8", "fitted", "$4 back", "$0", "$8"]
  tab.click("Plain peg")
  expect till(tab) == "$30.00" and posted(tab) == "1 16 1 4 3 8 1 4 1 16"
}

test "a lopsided board of ten rows posts each slot's odds under that slot" {
  var booth = booth_of(10)
  booth.fit(0, 0, :left_ramp)

  // After the ramp, nine rows of plain pegs give 1, 9, 36, 84 and 126 in 512, and back down.
  expect posted(open_morning(booth))
    == "1 512 9 512 9 128 21 128 63 256 63 256 21 128 9 128 9 512 1 512 0"
}

test "the streams are as wide as their share, and a ramp cuts one off" {
  tab = open_tab("/")
  expect tab.count(css(".streams path")) == 21
  tab.click("Row 4, peg 4: Plain peg")
  tab.click("Left ramp")
  expect posted(tab) == "1 16 1 4 3 8 5 16 0" and tab.count(css(".unreachable")) == 1
  expect tab.count(css(".streams path")) == 20

  // An eighth of the marbles reach the ramp, and the chute's stream is 40 wide.
  expect tab.attribute(css(".streams path:last-child"), "stroke-width") == "5"
}

test "a peg that the till can't pay for can't be chosen" {
  tab = open_morning(booth_with(4_00))
  tab.click("Row 2, peg 1: Plain peg")
  expect tab.is_disabled("Right ramp") and not tab.is_disabled("Right deflector")
  tab.press("escape")
  expect till(tab) == "$4.00"
}

test "a slot takes another prize" {
  tab = open_tab("/")
  tab.click("Slot 2: Lollipop, odds 1/4")
  expect tab.is_visible("Odds 1/4, or 1 in 4")
  tab.click("Tin robot")
  expect tab.is_visible("Slot 2: Tin robot, odds 1/4")
  expect tab.count(css(".slot .prize[data-prize=robot]")) == 1 and till(tab) == "$30.00"
}

test "a left deflector points left, and its wider stream goes that way" {
  tab = open_tab("/")
  tab.click("Row 1, peg 1: Plain peg")
  tab.click("Left deflector")
  expect tab.attribute(css(".scene .peg[data-peg=left_deflector]"), "transform")
      .map(it => it.starts_with("scale(-"))
    == true

  // The first stream is the chute's, and the second goes from the top peg to the one on its left.
  stream = css(".streams path:nth-child(2)")
  expect tab.attribute(stream, "stroke-width") == "30"
  expect tab.attribute(stream, "d") == "M360 136Q296.8 136 296.8 208"
}

test "with an entry, each choice shows what the named prize's odds would become" {
  tab = open_tab("/")
  tab.click("Row 1, peg 1: Plain peg")
  expect tab.count(css(".preview")) == 0
  tab.press("escape")
  tab.click("Challenges")
  tab.click("Enter Bear Hunt")

  tab.click("Row 1, peg 1: Plain peg")
  expect tab.texts(css(".preview")) == ["bear 0", "bear 1/32", "bear 1/16", "bear 3/32", "bear 1/8"]
  expect tab.texts(css(".wanted span")) == ["bear 3/64"]
  tab.click("Right deflector")
  tab.click("Row 4, peg 4: Plain peg")
  expect tab.texts(css(".met")) == ["bear 3/64 ✓"]
  expect tab.attribute("Left deflector", "aria-describedby")
    == tab.attribute(css(".preview:has(.met)"), "id")
}

test "a slot's menu shows the odds of every named prize, with each prize in that slot" {
  tab = open_morning(booth_of(4), entry: :bear_hunt)
  tab.click("Slot 1: Crown, odds 1/16")
  expect tab.texts(css(".preview")) == List.filled(5, Text("bear 1/16")) + ["bear 1/8"]

  other = open_morning(booth_of(4), entry: :fair_shares)
  other.click("Slot 5: Giant bear, odds 1/16")
  expect other.texts(css("#preview-crown span"))
    == ["sticker 3/8", "lollipop 1/4 ✓", "duck 1/4 ✓", "crown 1/8"]
}

test "a peg that the till can't pay for still shows its odds" {
  tab = open_morning(booth_with(0), entry: :bear_hunt)
  tab.click("Row 1, peg 1: Plain peg")
  expect tab.is_disabled("Right ramp") and tab.texts(css(".preview"))[4] == "bear 1/8"
}

test "on the largest board, the fullest menus stay in the window, and work by keyboard" {
  set_time_limit(120s)
  var booth = booth_meeting(:one_in_a_million)
  for slot in 0..=10 { booth.offer(slot, Prize.all[slot % 6]) }
  tab = open_morning(booth, entry: :full_house)
  width = each(390, 1280)
  tab.resize(width, 800)
  for (button, last) in [("Row 10, peg 10:", "Right ramp"), ("Slot 1:", "Giant bear")] {
    tab.press_in(css(".fitting[aria-label^='{button}']"), "enter")
    tab.press("end")
    expect tab.is_focused(last) and not tab.overflows_horizontally(css(".fitting-menu"))
    box = tab.bounding_box(last)
    expect box.x >= 0.0 and box.x + box.width <= F64(width) and box.y + box.height <= 800.0
    tab.press("escape")
  }
}
