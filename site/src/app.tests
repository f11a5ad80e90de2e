import test_tabs { css, open_tab }

with test_tabs

test "the first board shows its pegs, prizes, odds and shelves" {
  tab = open_tab("/")
  expect tab.count(css(".scene .peg")) == 10
  expect tab.texts(css(".posted text")) == ["1", "16", "1", "4", "3", "8", "1", "4", "1", "16"]
  expect tab.attribute(css(".slot:nth-last-of-type(1) .prize"), "data-prize") == "bear"
  expect tab.texts(css(".shelf[data-prize=bear] > text")) == ["2 giant bears"]
  expect tab.count(css(".shelf .prize[data-prize=bear]")) == 2
  expect tab.texts(css(".till strong")) == ["$30.00"]
}
