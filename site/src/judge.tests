import ./afternoon { Accounts, played_out }
import ./booth { Booth }
import ./helpers/booths { booth_meeting, hunting_booth, set_till }
import ./helpers/crowds { hunters, players }

test "fifteen turns at the hunting booth win the purse, and fourteen don't" {
  var afternoon = played_out(hunting_booth(), hunters(stickers: 6))
  expect settle(edit afternoon, :bear_hunt) == :bear_hunt
  expect afternoon.accounts
    == Accounts { takings: 45_00, prizes: 25_25, packing: 1_96, purse: 20_00 }
  expect afternoon.accounts.profit() == 37_79 and afternoon.booth.cash == 85_04

  afternoon = played_out(hunting_booth(), hunters(stickers: 5))
  expect settle(edit afternoon, :bear_hunt) is none
  expect faults(afternoon, :bear_hunt) == [:too_few_turns]
  expect afternoon.accounts.profit() == 14_89 and afternoon.booth.cash == 62_04
}

test "a shelf that the last marble empties loses the purse" {
  var afternoon =
    played_out(hunting_booth(), hunters(stickers: 10) + players(hunting_booth(), :bear, 1))
  expect afternoon.is_over() and afternoon.turns_sold() == 20
  expect settle(edit afternoon, :bear_hunt) is none and afternoon.accounts.purse == 0
  expect faults(afternoon, :bear_hunt) == [:emptied_shelf]
}

test "so does one that a runner refilled" {
  booth = hunting_booth()
  var afternoon =
    played_out(booth, hunters(stickers: 6) + players(booth, :bear, 1) + players(booth, :sticker, 4))
  afternoon.send_runner(:bear)
  afternoon.play_out()
  expect afternoon.turns_sold() == 20 and afternoon.booth.stock(:bear) == 1
  expect settle(edit afternoon, :bear_hunt) is none and afternoon.accounts.purse == 0
  expect faults(afternoon, :bear_hunt) == [:emptied_shelf]
}

test "only the entry is judged" {
  booth = booth_meeting(:fair_shares)
  (entry, purse) = each<(Challenge?, Int)>((:fair_shares, 25_00), (:bear_hunt, 0), (none, 0))
  var afternoon = played_out(booth, players(booth, :duck, 20))
  expect (settle(edit afternoon, entry) is none) == (purse == 0)
  expect afternoon.accounts.purse == purse
}

test "a till that packing up has drained still gets the whole purse" {
  var booth = booth_meeting(:fair_shares)
  booth.set_price(25)
  set_till(edit booth, 0)
  var afternoon = played_out(booth, players(booth, :duck, 20))
  _ = settle(edit afternoon, :fair_shares)
  expect afternoon.accounts.packing == 5_00 and afternoon.booth.cash == 25_00
}

test "every fault is found, and not just the first" {
  afternoon = played_out(Booth(), players(Booth(), :bear, 2))
  expect faults(afternoon, :bear_hunt) == [:wrong_odds, :too_few_turns, :emptied_shelf]
}
