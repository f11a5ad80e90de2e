import test_tabs { css, open_tab }
import ./booth { Booth }
import ./forecast { Forecast }
import ./helpers/crowds { stingy }
import ./helpers/starts { open_morning, open_running }

with test_tabs

test "the price changes the sign, the margin, who will play and the forecast" {
  tab = open_tab("/")
  tab.click("Price and crowd")
  expect tab.texts(css(".share")).map(text => Text(text[..3])) == ["40%", "30%", "30%"]

  // The top prices are $4.84, $4.51 and $5.00. At $3, a reader needs a keenness of 600 / 4.84
  // − 100.
  expect tab.texts(css(".tempted strong")) == ["77%", "67%", "81%"]
  expect tab.is_visible("The average prize costs you $1.68, so each turn makes $1.32.")

  tab.type("Price of a turn", "100")
  expect tab.texts(css(".tempted strong")) == ["100%", "100%", "100%"]
  expect tab.is_visible("The average prize costs you $1.68, so each turn loses $0.68.")
  expect tab.has_text(css(".price-sign"), "$1.00 a turn")
  expect tab.texts(css(".profit"))[0].starts_with("−$")
}

test "bear chasers lose interest when the bear can't be won" {
  tab = open_tab("/")
  tab.click("Price and crowd")
  expect tab.texts(css(".about p"))[1].ends_with("The keenest will pay $4.51.")
  tab.click("Row 1, peg 1: Plain peg")
  tab.click("Left ramp")
  expect tab.is_visible("There's no giant bear to win, so they walk on.")
  expect tab.texts(css(".tempted strong"))[1] == "0%"
}

test "a booth that has only lollipops tempts nobody but odds readers" {
  var booth = Booth()
  for slot in 0..5 { booth.offer(slot, :lollipop) }
  booth.set_price(1_00)
  tab = open_morning(booth)
  tab.click("Price and crowd")
  expect tab.is_visible("The average prize costs you $0.30, so each turn makes $0.70.")
  expect tab.texts(css(".tempted strong")) == ["76%", "0%", "0%"]
  thoughts = tab.texts(css(".about p"))
  expect thoughts[0].ends_with("The keenest will pay $1.60.")
  expect thoughts[2] == "Stickers and lollipops are too small to be seen, so they walk on."
}

test "the crowd and the forecast are those of the day's own occasion" {
  tab = open_running(Booth(), [stingy])
  tab.click("Skip")
  tab.click("Next morning")
  tab.click("Price and crowd")
  expect tab.texts(css(".share")).map(text => Text(text[..3])) == ["20%", "60%", "20%"]

  profit = Forecast(Booth(), :school_trip).average_profit()
  expect profit != Forecast(Booth(), :sunny).average_profit()
  expect tab.texts(css(".profit")) == [dollars(profit)]
}
