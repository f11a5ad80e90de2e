import test_tabs { css, open_tab }
import ./helpers/booths { booth_of, hunting_booth }
import ./helpers/crowds { hunters }
import ./helpers/starts { open_morning, open_paused, open_text }
import ./helpers/steps { states, till }

with test_tabs

const pier_save: Str = embed "golden/pier.json"

test "a new season lists all nine, and only the first two can be entered" {
  tab = open_tab("/")
  expect states(tab) == [
    "Open", "Open", "Opens at School Fête", "Opens at Market Square", "Opens at Harbor Regatta",
    "Opens at County Fair", "Opens at City Carnival", "Opens at Grand Pier", "Opens at Grand Pier",
  ]

  expect tab.texts(css("td button")) == ["Enter", "Enter"]
  expect tab.texts(css(".terms b"))[5] == "Duck Pond"
  expect tab.texts(css(".terms small"))[5] == "duck 13/16, bear 3/128"
  expect tab.texts(css("td"))[21..23] == ["60", "$130"]
  expect tab.has_text(css(".rules"), "Purses don't count towards Best in Show's $400.")
}

test "entering, switching and withdrawing are free, and work by keyboard" {
  tab = open_tab("/")
  tab.click("Challenges")
  tab.press_in("Enter Bear Hunt", "enter")
  expect tab.is_focused("Withdraw Bear Hunt")
    and tab.texts(css(".state"))[..2] == ["Entered", "Open"]
  tab.press("tab")
  tab.press("space")
  tab.reload()
  expect states(tab)[..2] == ["Open", "Entered"]
  tab.click("Withdraw Fair Shares")
  expect states(tab)[..2] == ["Open", "Open"] and till(tab) == "$30.00"
}

test "a new row keeps the entry, and opens Coronation" {
  var booth = hunting_booth()
  booth.receive(18_00)
  tab = open_morning(booth, entry: :bear_hunt)
  tab.click("Add a row for $40")
  tab.click("Buy the row")
  expect states(tab)[..4] == ["Entered", "Open", "Open", "Opens at Market Square"]
}

test "at the Grand Pier all nine are open" {
  expect states(open_morning(booth_of(10))) == List.filled(9, "Open")
}

test "a season that was won before there were challenges has them all still to win" {
  tab = open_text(pier_save)
  expect states(tab) == List.filled(9, "Open") and till(tab) == "$1,785.65"
  expect tab.count(css(".contest, .hung")) == 0
  expect tab.texts(css(".goal"))
    == ["Best in Show on day 19. Win 9 more challenges to be Grand Champion."]
}

test "a challenge that has been won is listed so, and can't be entered" {
  tab = open_paused(hunting_booth(), hunters(stickers: 6), entry: :bear_hunt)
  tab.click("Skip")
  expect states(tab)[..2] == ["Won", "Open"]
  tab.click("Next morning")
  expect states(tab)[..2] == ["Won", "Open"] and tab.texts(css("td button")) == ["Enter"]
}

test "the list and its tab fit on a phone" {
  tab = open_morning(booth_of(each(4, 10)), entry: :bear_hunt)
  tab.resize(390, 800)
  tab.click("Challenges")
  for part in ["html", "[role=tablist]", ".plain-table"] {
    expect not tab.overflows_horizontally(css(part))
  }
}
