import test_tabs { css, wait }
import ./booth { Booth }
import ./helpers/crowds { for_bear, for_crown, for_sticker, keen, stingy }
import ./helpers/starts { open_running }

with test_tabs

test "each visitor is drawn as they are: playing, walking on, or holding their own prize" {
  line = [keen(:chaser, for_sticker), keen(:follower, for_bear), keen(:reader, for_crown)]
  tab = open_running(Booth(), line)
  wait(1600ms)
  expect tab.count(css(".declined")) == 1 and tab.count(css(".declined .follower")) == 1
  expect tab.texts(css(".paid")) == ["+$3", "+$3"]

  wait(2500ms)
  expect tab.count(css(".held-marble")) == 0
  expect tab.attribute(css(".chaser ~ .prize"), "data-prize") == "sticker"
  expect tab.attribute(css(".reader ~ .halo + .prize"), "data-prize") == "crown"
}

test "a bear is carried back past the booth, and followers play for as long as it is" {
  line = [keen(:chaser, for_bear)]
    + List.filled(43, stingy)
    + List.filled(3, keen(:follower, for_sticker))
  tab = open_running(Booth(), line)
  tab.set_frame_rate(8)
  wait(10s)
  expect tab.attribute(css(".parade .prize"), "data-prize") == "bear"

  // It lands as visitor 5 steps up, so visitor 44, who is the first follower, is the last to see
  // it.
  wait(20s)
  expect tab.count(css(".parade")) == 0 and tab.is_visible("2 turns")
}

test "from the second morning, the chalkboard says who's coming" {
  tab = open_running(Booth(), [stingy])
  tab.click("Skip")
  tab.click("Next morning")
  expect tab.texts(css(".chalkboard text"))
    == ["Today: a school trip.", "Most of them want the bear.", "Tomorrow: the math club's outing."]
  expect tab.is_focused(css("#today"))
}
