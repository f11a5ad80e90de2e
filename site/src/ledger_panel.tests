import test_tabs { css, open_tab }
import ./afternoon { Accounts }
import ./helpers/booths { hunting_booth }
import ./helpers/crowds { hunters }
import ./helpers/starts { Save, open_paused, open_save }
import ./season { Promise }

with test_tabs

test "the ledger starts empty" {
  tab = open_tab("/")
  tab.click("Ledger")
  expect tab.is_visible("Your first afternoon will be written here.")
}

test "the ledger has the latest day first, adds them up, and sorts by profit" {
  good = Day {
    venue: :village_green,
    promise: Promise { profit: 25_00, risk: 0 },
    accounts: Accounts { takings: 60_00, prizes: 20_00, packing: 2_50 },
    turns: 20,
    missed: 0,
    emptied: [],
  }

  bad = Day {
    ..good,
    promise: Promise { profit: 9_99, risk: 45 },
    accounts: Accounts { takings: 12_00, prizes: 41_00, runner: 20_00, packing: 1_00 },
    turns: 4,
    emptied: [:bear],
  }

  tab = open_save(Save { ledger: [good, bad] })
  tab.click("Ledger")
  expect tab.texts(css("td")).join(" ")
    == "2 Ran out 45% 4 $9.99 −$50.00 1 Held <1% 20 $25.00 $37.50"
  expect tab.is_visible("In 2 days you've made −$12.50, against forecasts of $34.99.")

  tab.click(css("th button", text: "Profit"))
  tab.click(css("th button", text: "Profit"))
  expect tab.texts(css("td b")) == ["$37.50", "−$50.00"]
}

test "a day that won a challenge names it, and has the purse in its profit" {
  tab = open_paused(hunting_booth(), hunters(stickers: 6), entry: :bear_hunt)
  tab.click("Skip")
  tab.click("Ledger")
  expect tab.texts(css(".books td b")) == ["$37.79"]
  expect tab.texts(css(".books td small")) == ["Won Bear Hunt"]
  expect tab.has_text(css(".totals"), "you've made $37.79,")
}

test "the profit and the longest win are in sight without scrolling sideways" {
  day = Day {
    venue: :grand_pier,
    promise: Promise { profit: -1000_00, risk: 100 },
    accounts: Accounts { takings: 1800_00, prizes: 3000_00 },
    turns: 180,
    missed: 0,
    emptied: [:bear],
  }

  accounts = Accounts { takings: 1800_00, purse: 250_00 }
  win = Day { ..day, accounts, emptied: [], won: :one_in_a_million }
  tab = open_save(Save { ledger: List.filled(120, day) + [win] })
  tab.resize(each(1280, 390), 1300)
  tab.click("Ledger")
  expect tab.is_visible("Won One in a Million") and not tab.overflows_horizontally(css(".ledger"))
}
