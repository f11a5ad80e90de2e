import json
import test_tabs { css, open_tab }
import ./afternoon { Accounts }
import ./helpers { open_saved }
import ./season { Promise }

with test_tabs

test "the ledger starts empty" {
  tab = open_tab("/")
  tab.click("Ledger")
  expect tab.is_visible("Your first afternoon will be written here.")
}

test "the ledger has the latest day first, adds them up, and sorts by profit" {
  good = Day {
    venue: :village_green,
    promise: Promise { profit: 25_00, risk: 0 },
    accounts: Accounts { takings: 60_00, prizes: 20_00, packing: 2_50 },
    turns: 20,
    missed: 0,
    emptied: [],
  }

  bad = Day {
    ..good,
    promise: Promise { profit: 9_99, risk: 45 },
    accounts: Accounts { takings: 12_00, prizes: 41_00, runner: 20_00, packing: 1_00 },
    turns: 4,
    emptied: [:bear],
  }

  tab = open_saved(`{"ledger":` + json.encode([good, bad]) + "}")
  tab.click("Ledger")
  expect tab.texts(css("td")).join(" ")
    == "2 Ran out 45% 4 $9.99 −$50.00 1 Held <1% 20 $25.00 $37.50"
  expect tab.is_visible("In 2 days you've made −$12.50, against forecasts of $34.99.")

  tab.click(css("th button", text: "Profit"))
  tab.click(css("th button", text: "Profit"))
  expect tab.texts(css("td b")) == ["$37.50", "−$50.00"]
}
