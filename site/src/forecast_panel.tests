import test_tabs { BrowserTab, css, open_tab }
import ./afternoon { packing_percent }
import ./booth { Booth, shelf_size }
import ./helpers/booths { booth_with, hunting_booth, pier_booth }
import ./helpers/crowds { hunters, stingy }
import ./helpers/starts { open_morning, open_paused, open_running }
import ./prizes { Prize }

with test_tabs

test "the panel shows the forecast for the booth as it stands" {
  tab = open_tab("/")
  var booth = Booth()
  for _ in 0..2 {
    expected = Forecast(booth, :sunny)
    (low, high) = expected.usual_range()
    expect tab.texts(css(".figure")) == [dollars(expected.average_profit()), "{expected.risk()}%"]
    expect tab.has_text(css(".summary"), "about {expected.average_turns()} turns")
    expect tab.has_text(css(".summary"), "made {dollars(low)} to {dollars(high)}.")
    expect tab.count(css(".stocked")) == expected.bars().size

    booth.fit(0, 0, :left_deflector)
    tab.click(css(".peg-button[aria-label^='Row 1,']"))
    tab.click("Left deflector")
  }
}

test "a booth at which nobody would play is forecast to lose its packing fee" {
  var booth = booth_with(30_00)
  booth.set_price(10_00)
  tab = open_morning(booth)

  // The stock cost $64.50, and 5% of that is $3.22.
  expect tab.texts(css(".figure")) == ["−$3.22", "<1%"]
  heights =
    [".stocked", ".ran-out"].map(part => tab.attribute(css("g:first-child > {part}"), "height"))
  expect heights == ["84", "0"]
  expect tab.texts(css(".forecast text")) == ["−$4", "−$3", "−$2", "−$1", "$0"]
}

test "a shelf that's bare to begin with counts as running out" {
  var booth = booth_with(30_00)
  booth.set_stock(Prize.bear, 0)
  tab = open_morning(booth)
  expect tab.texts(css(".risk")) == [">99%"]
  expect tab.attribute(css("g:first-child > .ran-out"), "height") == "84"
}

test "in the evening, the chart marks the day's own profit" {
  var booth = booth_with(30_00)
  booth.set_price(10_00)
  tab = open_running(booth, [stingy])
  expect tab.count(css(".forecast .today")) == 0
  tab.click("Skip")

  // The chart runs from −$4 to $1 in 320 units, and the day lost $3.22.
  expect tab.attribute(css(".forecast .today"), "transform") == "translate(49.92 0)"
}

test "the forecast's loss keeps its sign on the same line, at any width" {
  set_time_limit(120s)
  tab = open_tab("/")
  for width in 320..=1400 by 20 {
    tab.resize(width, 800)

    // A line is about 20 pixels high.
    expect tab.bounding_box(css(".summary *", text: "−$22.83")).height < 25.0
  }
}

test "the summary keeps room for the largest crowd, and for the worst loss there could be" {
  longest = "Forecast from 500 rehearsals: about 234 turns, and nine in ten made "
    + "−$9,999.99 to −$9,999.99. Red ones ran out and packed up."
  expect open_tab("/").attribute(css(".summary .room"), "data-longest") == longest

  // Every visitor wins a bear for nothing, and full shelves are packed up.
  packing = shelf_size * Prize.all.sum(prize => prize.cost) * packing_percent / 100
  expect -(crowd.most_visitors * Prize.bear.cost + packing) >= widest_amount
}

test "the panel gives the chance of winning, and has the purse only while there's an entry" {
  entered = Forecast(hunting_booth(), :sunny, entry: :bear_hunt)
  plain = Forecast(hunting_booth(), :sunny)
  tab = open_morning(hunting_booth(), entry: :bear_hunt)
  expect tab.texts(css(".chance b")) == ["{entered.chance_of_winning()}%"]
  expect tab.texts(css(".figure")) == [dollars(entered.average_profit()), "{plain.risk()}%"]
  expect tab.count(css(".stocked")) == entered.bars().size
    and entered.bars().size != plain.bars().size

  tab.click("Challenges")
  tab.click("Withdraw Bear Hunt")
  expect tab.texts(css(".figure")) == [dollars(plain.average_profit()), "{plain.risk()}%"]
  expect tab.count(css(".chance")) == 0
}

test "the panel tells odds that can't win from a price that hardly can" {
  plain = open_morning(Booth(), entry: :bear_hunt)
  expect plain.texts(css(".chance")) == ["These odds can't win Bear Hunt."]

  var booth = hunting_booth()
  booth.set_price(10_00)
  tab = open_morning(booth, entry: :bear_hunt)
  expect tab.texts(css(".chance b")) == ["<1%"] and tab.texts(css(".profit")) == ["−$3.22"]
}

test "on the evening of a win, the forecast is still the morning's" {
  tab = open_paused(hunting_booth(), hunters(stickers: 6), entry: :bear_hunt)
  figures = tab.texts(css(".figure, .chance b"))
  tab.click("Skip")
  expect figures.size == 3 and tab.texts(css(".figure, .chance b")) == figures
}

test "at the pier booth, One in a Million is all but won, and adds its purse to the forecast" {
  tab = open_morning(pier_booth())
  expect tab.texts(css(".figure, .chance b")) == ["$106.69", "<1%"]
  for press in ["Challenges", "Enter One in a Million"] { tab.click(press) }
  expect tab.texts(css(".figure, .chance b")) == ["$356.69", "<1%", ">99%"]
}

// The chance of running out, and then the bears' and the crowns' own, each with its color.
fn colored_risks(tab: BrowserTab) -> List<Text> {
  [
    colored(tab, ".risk", red: ".bad", amber: ".uneasy", plain: "green"),
    colored(tab, "tr:has([data-prize=bear]) .shelf-risk"),
    colored(tab, "tr:has([data-prize=crown]) .shelf-risk"),
  ]
}

fn colored(
  tab: BrowserTab,
  risk: Str,
  red: Str = ".danger",
  amber: Str = ".warning",
  plain: Str = "plain",
) -> Text {
  color = match (tab.count(css(risk + red)), tab.count(css(risk + amber))) {
    (0, 0) => plain
    (0, 1) => "amber"
    (1, 0) => "red"
    else => panic("{risk} has two colors")
  }

  "{color} {tab.texts(css(risk)).join("")}"
}

test "as the shelves fill, each risk goes from red to amber, and is no worry at 5% or less" {
  tab = open_morning(booth_with(100_00))
  expect colored_risks(tab) == ["red 51%", "red 45%", "plain 5%"]
  tab.click("Buy a giant bear")
  expect colored_risks(tab) == ["red 28%", "red 21%", "amber 6%"]
  tab.click("Buy a giant bear")
  expect colored_risks(tab) == ["amber 15%", "amber 7%", "amber 7%"]
  tab.click("Buy a giant bear")
  for _ in 0..5 { tab.click("Buy a crown") }
  expect colored_risks(tab)[0] == "green 3%"
}
