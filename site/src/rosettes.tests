import test_tabs { BrowserTab, css }
import ./helpers/booths { hunting_booth, million_booth }
import ./helpers/crowds { hunters, players }
import ./helpers/receipt
import ./helpers/starts { Save, afternoon_save, day_of, open_paused, open_save }
import ./helpers/steps { states }
import ./season { Day }

with test_tabs

fn hung(tab: BrowserTab) -> Int { tab.count(css(".hung")) }

fn is_champion(tab: BrowserTab) -> Bool {
  on_sign = tab.has_text(css(".price-sign"), "Grand Champion")
  if on_sign != tab.has_text(css(".goal"), "you're Grand Champion") {
    panic("the page is in two minds")
  }

  on_sign
}

fn all_but(challenge: Challenge?) -> List<Day> {
  Challenge.all.filter(it => challenge != it).map(it => day_of(it))
}

// Plays an afternoon that wins One in a Million, and makes $400.00 before the purse, less `short`
// cents.
fn win_the_million(ledger: List<Day>, short: Int) -> BrowserTab {
  booth = million_booth(short)
  save = afternoon_save(booth, players(booth, :crown, 120), entry: :one_in_a_million)
  tab = open_save(Save { ..save, ledger })
  tab.click("Skip")
  tab
}

test "a win hangs a rosette, which stays until the owner starts over" {
  tab = open_paused(hunting_booth(), hunters(stickers: 6), entry: :bear_hunt)
  expect hung(tab) == 0
  tab.click("Skip")
  tab.click("Next morning")
  tab.reload()
  expect hung(tab) == 1 and tab.count(css("[aria-label='The marble booth, with 1 rosette']")) == 1

  expect states(tab)[0] == "Won"
  tab.click("Enter Fair Shares")
  tab.click("Start over")
  tab.click("Start again")
  expect hung(tab) == 0 and states(tab)[..2] == ["Open", "Open"]
}

test "a purse doesn't make up the last cent for Best in Show, and the page says so" {
  tab = win_the_million(all_but(:one_in_a_million), short: 1)
  expect receipt.amounts(tab)[3..] == ["$250.00", "$649.99"]
  expect receipt.heading(tab) == "The shelves held"
  expect tab.is_visible("The purse doesn't count towards Best in Show's $400.")
  expect tab.has_text(css(".goal"), "The judge's purses don't count.")
  expect hung(tab) == 9 and not is_champion(tab) and tab.count(css(".champion")) == 0
}

test "one afternoon can bring Best in Show and the ninth rosette, and so Grand Champion" {
  tab = win_the_million(all_but(:one_in_a_million), short: 0)
  expect receipt.amounts(tab)[3..] == ["$250.00", "$650.00"]
  expect receipt.heading(tab) == "Best in Show!" and tab.count(css(".champion")) == 1
  tab.click("Next morning")
  expect hung(tab) == 9 and is_champion(tab)
}

test "Best in Show may come before the last rosette, or after it" {
  best = day_of(none, takings: 400_00)
  early = win_the_million([best] + all_but(:one_in_a_million), short: 1)
  expect early.count(css(".champion")) == 1 and is_champion(early)
  expect is_champion(open_save(Save { ledger: all_but(none) + [best] }))
}

test "with a rosette missing, Best in Show is only a step on the way" {
  missing = Challenge.all[each(0, 8)]
  ledger = all_but(missing) + [day_of(none, takings: 400_00)]
  tab = open_save(Save { ledger })
  expect hung(tab) == 8 and not is_champion(tab)
  expect tab.has_text(css(".goal"), "Win 1 more challenge to be Grand Champion.")
}
