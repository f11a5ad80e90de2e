// What a press on "Open the booth" does, and what it mustn't.
import test_tabs { BrowserTab, css, open_tab, wait }
import ./helpers { till }

with test_tabs

const too_dear = "There isn't enough in the till."
const not_a_count = "A shelf holds a whole number from 0 to 999."

fn open_quietly() -> BrowserTab {
  tab = open_tab("/")
  tab.click("Sound")
  tab
}

fn is_open(tab: BrowserTab) -> Bool {
  tab.is_visible("Pack up now") and tab.count(css(".notice")) == 0
}

test "a click that gets a typed count refused leaves the booth shut, and the next opens it" {
  (typed, message) = each(("5", too_dear), ("x", not_a_count))
  tab = open_quietly()
  tab.type("Stock of giant bears", typed)
  tab.click("Open the booth")
  expect not is_open(tab) and tab.has_text(css(".toast"), message)
  expect tab.value("Stock of giant bears") == "2" and till(tab) == "$30.00"

  wait(1s)
  tab.click("Open the booth")
  expect is_open(tab) and tab.is_visible("2 giant bears")
}
