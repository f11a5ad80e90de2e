import test_tabs { BrowserTab, css, open_tab, wait }
import ./helpers/booths { booth_with, hunting_booth }
import ./helpers/starts { open_morning }
import ./helpers/steps { till }

with test_tabs

test "the first board shows its pegs, prizes, odds and shelves" {
  tab = open_tab("/")
  expect tab.count(css(".scene .peg")) == 10
  expect tab.texts(css(".posted text")) == ["1", "16", "1", "4", "3", "8", "1", "4", "1", "16"]
  expect tab.attribute(css(".slot:nth-last-of-type(1) .prize"), "data-prize") == "bear"
  expect tab.texts(css(".shelf[data-prize=bear] > text")) == ["2 giant bears"]
  expect tab.count(css(".shelf .prize[data-prize=bear]")) == 2
  expect tab.texts(css(".till strong")) == ["$30.00"]
}

// The till, the bear's odds, the average profit and the chance of running out.
fn figures(tab: BrowserTab) -> List<Text> {
  [till(tab), tab.texts(css(".odds b"))[0]] + tab.texts(css(".figure"))
}

test "the README's first morning goes as it says" {
  tab = open_tab("/")
  expect tab.is_visible("A sunny afternoon will bring 40 visitors.")
  expect figures(tab) == ["$30.00", "1/16", "$23.97", "51%"]
  for press in ["Row 1, peg 1: Plain peg", "Left deflector"] { tab.click(press) }
  expect figures(tab) == ["$26.00", "1/32", "$21.70", "13%"]
  tab.click("Buy a giant bear")
  expect figures(tab) == ["$6.00", "1/32", "$21.68", "7%"] and tab.is_visible("3 giant bears")

  for press in ["Open the booth", "Skip", "Next morning"] { tab.click(press) }
  expect tab.is_visible("Day 2 · Village Green")
}

test "the help opens and closes" {
  tab = open_tab("/")
  tab.click("How to play")
  expect tab.has_text(css("dialog"), "Make $400 in one afternoon")
  expect tab.has_text(css("dialog"), "Post exactly its odds, sell its turns and empty no shelf")
  expect tab.has_text(css("dialog"), "Pack up now ends the afternoon at once")
  tab.click("Roll up!")
  expect tab.count(css("dialog")) == 0
}

test "starting over asks first, and works in the middle of an afternoon" {
  tab = open_morning(booth_with(77_00))
  tab.click("Start over")
  tab.press("escape")
  expect till(tab) == "$77.00"

  tab.click("Open the booth")
  wait(2s)
  tab.click("Start over")
  tab.click("Start again")
  wait(2s)
  expect till(tab) == "$30.00" and tab.count(css(".marble")) == 0
  expect tab.is_visible("Open the booth") and tab.is_visible("2 giant bears")
}

test "each new season has luck of its own" {
  tab = open_tab("/")
  var tallies = Set<List<Text>>()
  for _ in 0..3 {
    tab.click("Open the booth")
    tab.click("Skip")
    tallies.add(tab.texts(css(".tally")))
    tab.click("Start over")
    tab.click("Start again")
  }

  expect tallies.size == 3
}

test "nothing that a person presses makes the page fail" {
  set_time_limit(120s)
  tab = open_morning(booth_with(each(0, 900_00)))
  tab.set_frame_rate(4)
  tab.run_random_steps(80)
}

test "with an entry, nothing that a person presses makes the page fail" {
  set_time_limit(120s)
  tab = open_morning(hunting_booth(), entry: :bear_hunt)
  tab.click("Challenges")
  tab.set_frame_rate(4)
  tab.run_random_steps(60)
}
