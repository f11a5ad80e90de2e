import test_tabs { css, open_tab }
import ./booth { Booth }
import ./forecast { Forecast }
import ./helpers/booths { bare_booth_with, booth_with }
import ./helpers/starts { open_morning }
import ./helpers/steps { till }

with test_tabs

test "a prize's posted odds add up the slots that it's in" {
  tab = open_tab("/")
  tab.click("Slot 3: Sticker, odds 3/8")
  tab.click("Crown")
  expect tab.texts(css(".odds b")) == ["1/16", "0", "7/16", "1/4", "1/4", "0"]
  expect tab.texts(css(".odds small"))
    == ["1 in 16", "never", "about 44%", "1 in 4", "1 in 4", "never"]
}

test "stock is bought and returned at cost, by button or by typing" {
  tab = open_tab("/")
  tab.click("Buy a giant bear")
  expect till(tab) == "$10.00" and tab.value("Stock of giant bears") == "3"
  expect tab.is_disabled("Buy a giant bear") and tab.is_disabled("Return a tin robot")
  tab.click("Return a crown")
  tab.type("Stock of stickers", "38")
  tab.press("enter")
  expect till(tab) == "$10.00" and tab.is_visible("38 stickers") and tab.is_visible("3 crowns")
}

test "an order that's too dear, or isn't a count, buys nothing" {
  tab = open_tab("/")
  tab.type("Stock of giant bears", "4")
  tab.press("enter")
  expect tab.has_text(css(".toast"), "There isn't enough in the till.")
  expect tab.value("Stock of giant bears") == "2"

  tab.type("Stock of stickers", each("-1", "1000", "2.5", "lots", ""))
  tab.press("enter")
  expect till(tab) == "$30.00" and tab.is_visible("18 stickers")
}

test "a bad count is answered with the range that a shelf holds" {
  tab = open_tab("/")
  tab.type("Stock of stickers", each("1000", "-1", "2.5", "lots"))
  tab.press(each("enter", "tab"))
  expect tab.has_text(css("body"), "A shelf holds a whole number from 0 to 999.")
  expect till(tab) == "$30.00" and tab.is_visible("18 stickers")
}

test "whatever is typed as a count is either stocked or explained" {
  set_time_limit(120s)
  tab = open_morning(booth_with(100_00))
  good = [("0", "0"), ("999", "999"), (" 20 ", "20"), ("+020", "20"), ("２０", "20"), ("٢٠", "20")]
  for (typed, count) in good {
    tab.type("Stock of stickers", typed)
    tab.press("enter")
    expect tab.is_visible("{count} stickers") and tab.count(css(".toast")) == 0
    if count != "0" { tab.click("Return a sticker") }
  }

  tab.type("Stock of crowns", each("", " ", "1,000", "1e2", "2 0", "99999999999999999999"))
  tab.press("enter")
  expect tab.has_text(css("body"), "A shelf holds a whole number from 0 to 999.")
  expect tab.value("Stock of crowns") == "4"
}

test "each shelf shows its own risk, and an empty one says so" {
  tab = open_tab("/")
  expected = Forecast(Booth(), :sunny)
  risks = tab.texts(css(".shelf-risk"))
  expect risks[..3] == ["{expected.risk_of(:bear)}%", "–", "{expected.risk_of(:crown)}%"]
  tab.click("Slot 3: Sticker, odds 3/8")
  tab.click("Tin robot")
  expect tab.texts(css(".shelf-risk"))[1] == "Empty"
}

test "stocking for a lucky day brings the risk down" {
  tab = open_morning(booth_with(500_00))
  tab.click("Stock for a lucky day")
  expect tab.texts(css(".risk"))[0] is "<1%" | "1%"
  stocked = till(tab)
  tab.click("Stock for a lucky day")
  expect till(tab) == stocked and stocked != "$500.00"
}

test "the page says how far the money fell short of a lucky day's stock, if it did" {
  (cash, short) = each((30_00, "$121.75"), (151_74, "$0.01"), (151_75, ""), (200_00, ""))
  tab = open_morning(booth_with(cash))
  tab.click("Stock for a lucky day")
  if short.is_empty() {
    expect tab.count(css(".toast")) == 0 and tab.value("Stock of giant bears") == "9"
  } else {
    expect tab.has_text(css(".toast"), "The money fell {short} short of a lucky day's stock")
  }
}

test "the page says how much more it would take to open, and what to try" {
  tab = open_morning(bare_booth_with(10_00))
  tab.click("Stock for a lucky day")
  expect till(tab) == "$10.00" and tab.value("Stock of stickers") == "0"
  expect tab.has_text(css(".toast"), "Opening would take $13.15 more, so nothing was bought.")
  expect tab.has_text(css(".toast"), "Try offering cheaper prizes.")
}

test "an owner whose money is in the pegs is reminded that they can go back" {
  var booth = bare_booth_with(4_00)
  booth.fit(0, 0, :left_deflector)
  tab = open_morning(booth)
  tab.click("Stock for a lucky day")
  expect tab.has_text(css(".toast"), "cheaper prizes, or sending back a deflector or a ramp.")
}

test "the longest fractions fit on a phone" {
  var booth = booth_with(2000_00)
  for _ in 0..6 { booth.add_row() }
  for row in 0..10 { booth.fit(row, row, :left_deflector) }
  tab = open_morning(booth)
  tab.resize(390, 800)
  expect tab.texts(css(".odds b"))[0] == "1/1048576"
  expect not tab.overflows_horizontally(css("html"))
  expect not tab.overflows_horizontally(css(".plain-table"))
}
