// What a browser may hold. Two golden files are one season's second day, as the first release saved
// it: after a runner has been, and then after packing up early. The other two are mornings from
// the last release that had no challenges.
import json
import ./challenges { Challenge }
import ./prizes { Prize }
import ./season { Season }

const afternoon_save: Str = embed "golden/afternoon.json"
const evening_save: Str = embed "golden/evening.json"
const morning_save: Str = embed "golden/morning.json"
const pier_save: Str = embed "golden/pier.json"

fn is_refused(save: Str, was: Str, now: Str) -> Bool {
  if not save.contains(was) { panic("the save doesn't have {was}") }
  json.try_decode<Season>(save.replace(was, now)) is none
}

test "an afternoon that the first release saved plays on to the evening that it saved" {
  var season = json.decode<Season>(afternoon_save)
  season.play_out()
  season.close()
  expect season == json.decode<Season>(evening_save)
}

test "a save can't give a visitor two marbles, two prizes, or one of each" {
  marble = `"ticket":45,"player":8`
  expect is_refused(afternoon_save, marble, `"ticket":85,"player":6`)
  expect is_refused(afternoon_save, marble, `"ticket":166,"player":0`)
  expect is_refused(afternoon_save, `{"player":4,"slot":3`, `{"player":2,"slot":3`)
}

test "a save's accounts have to match its marbles and prizes" {
  expect is_refused(afternoon_save, `"takings":2100`, `"takings":2400`)
  expect is_refused(afternoon_save, `"prizes":2160`, `"prizes":160`)
}

test "a save can't hold a marble in the air for ever, or forget a bare shelf" {
  expect is_refused(afternoon_save, `"sold_at":15`, `"sold_at":9000000000000`)
  expect is_refused(evening_save, `"emptied":["duck","bear"]`, `"emptied":["duck"]`)
}

// Each of these changes the morning's booth, and leaves the afternoon's as it was.
test "a saved afternoon has to have begun with the morning's booth" {
  save = each(afternoon_save, evening_save)
  start = save.find_bytes(`"phase"`) else panic("the save has no phase")
  (was, now) = each(
    (`"bear"]`, `"robot"]`),
    (`"right_deflector"`, `"left_deflector"`),
    (`"price":300`, `"price":325`),
    (`"cash":2584`, `"cash":2585`),
    (`[23,16,`, `[22,16,`),
    // These are worth the same, but three stickers can't turn into a lollipop.
    (`[23,16,`, `[26,15,`),
  )

  morning = save[..start]
  expect is_refused(save, morning, morning.replace(was, now))
}

test "a saved evening has to end the ledger with its own line" {
  ledger = evening_save.cut_text(`"ledger":`).1 else panic("the save has no ledger")
  first_day = afternoon_save.cut_text(`"ledger":`).1 else panic("the save has no ledger")
  expect is_refused(evening_save, ledger, "[]}")
  expect is_refused(evening_save, ledger, first_day)
  (was, now) = each(
    ("village_green", "grand_pier"),
    (`"risk":25`, `"risk":26`),
    (`"takings":5400`, `"takings":54000`),
    (`"turns":18`, `"turns":19`),
    (`"missed":15`, `"missed":0`),
    (`["duck","bear"]`, "[]"),
  )

  expect is_refused(evening_save, ledger, ledger.replace(was, now))
}

test "the next morning has the evening's till, stock and pegs" {
  var season = json.decode<Season>(evening_save)
  season.next_morning()
  expect season.day() == 3 and season.booth.cash == 68_40
  expect Prize.all.map(prize => season.booth.stock(prize)) == [17, 15, 1, 6, 0, 0]
  expect season.booth.board.pegs[1] == [:right_deflector, :pin]
}

test "a save from before the challenges has the same till, stock and ledger" {
  (save, cash, stock, days, earned, winning_day) = each<(Str, Int, List<Int>, Int, Int, Int?)>(
    (morning_save, 81_49, [0, 0, 9, 11, 0, 0], 2, 55_74, none),
    (afternoon_save, 36_34, [22, 16, 6, 6, 0, 3], 1, 35_19, none),
    (evening_save, 68_40, [17, 15, 1, 6, 0, 0], 2, -3_15, none),
    (pier_save, 1785_65, [0, 0, 32, 40, 0, 12], 19, 3395_15, 19),
  )

  season = json.decode<Season>(save)
  booth = if season.phase is :open(today) | :evening(today) { today.booth } else { season.booth }
  expect booth.cash == cash and Prize.all.map(prize => booth.stock(prize)) == stock
  expect season.ledger.size == days and season.ledger.sum(day => day.accounts.profit()) == earned
  expect season.winning_day() == winning_day
  expect season.entry is none and not Challenge.all.any(it => season.has_won(it))
}

test "an old save at the Grand Pier has all nine challenges open" {
  season = json.decode<Season>(pier_save)
  expect Challenge.all.all(it => season.is_open(it))
}

test "a save can't have an entry that isn't open, a purse without a win, or a win twice" {
  expect not is_refused(morning_save, `"phase"`, `"entry":"coronation","phase"`)
  expect is_refused(morning_save, `"phase"`, `"entry":"staircase","phase"`)
  expect is_refused(morning_save, `"packing":183}`, `"packing":183,"purse":2000}`)
  expect is_refused(morning_save, `"packing":183}`, `"packing":183},"won":"bear_hunt"`)

  won = morning_save.replace(`"packing":183}`, `"packing":183,"purse":2000},"won":"bear_hunt"`)
  expect json.decode<Season>(won).has_won(:bear_hunt)
  expect is_refused(won, `"phase"`, `"entry":"bear_hunt","phase"`)
  expect is_refused(won, `"packing":143}`, `"packing":143,"purse":2000},"won":"bear_hunt"`)
}
