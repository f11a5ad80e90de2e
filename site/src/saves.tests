// What a browser may hold, and what the page makes of it.
import json
import test_tabs { css, open_tab, role, wait }
import ./afternoon { Afternoon }
import ./booth { Booth }
import ./challenges { Challenge }
import ./helpers/booths { booth_with }
import ./helpers/crowds { for_sticker, keen, players, stingy }
import ./helpers/starts { Save, open_paused, open_save, open_text }
import ./helpers/steps { till }
import ./prizes { Prize }
import ./season { Season }

// Two golden files are one season's second day, as the first release saved it: after a runner has
// been, and then after packing up early. The other two are mornings from the last release that had
// no challenges.
const old_afternoon: Str = embed "golden/afternoon.json"
const old_evening: Str = embed "golden/evening.json"
const old_morning: Str = embed "golden/morning.json"
const old_pier: Str = embed "golden/pier.json"

fn is_refused(save: Str, was: Str, now: Str) -> Bool {
  if not save.contains(was) { panic("the save doesn't have {was}") }
  json.try_decode<Season>(save.replace(was, now)) is none
}

test "an afternoon that the first release saved plays on to the evening that it saved" {
  var season = json.decode<Season>(old_afternoon)
  season.play_out()
  season.close()
  expect season == json.decode<Season>(old_evening)
}

test "a save can't give a visitor two marbles, two prizes, or one of each" {
  marble = `"ticket":45,"player":8`
  expect is_refused(old_afternoon, marble, `"ticket":85,"player":6`)
  expect is_refused(old_afternoon, marble, `"ticket":166,"player":0`)
  expect is_refused(old_afternoon, `{"player":4,"slot":3`, `{"player":2,"slot":3`)
}

test "a save's accounts have to match its marbles and prizes" {
  expect is_refused(old_afternoon, `"takings":2100`, `"takings":2400`)
  expect is_refused(old_afternoon, `"prizes":2160`, `"prizes":160`)
}

test "a save can't hold a marble in the air for ever, or forget a bare shelf" {
  expect is_refused(old_afternoon, `"sold_at":15`, `"sold_at":9000000000000`)
  expect is_refused(old_evening, `"emptied":["duck","bear"]`, `"emptied":["duck"]`)
}

// Each of these changes the morning's booth, and leaves the afternoon's as it was.
test "a saved afternoon has to have begun with the morning's booth" {
  save = each(old_afternoon, old_evening)
  start = save.find_bytes(`"phase"`) else panic("the save has no phase")
  (was, now) = each(
    (`"bear"]`, `"robot"]`),
    (`"right_deflector"`, `"left_deflector"`),
    (`"price":300`, `"price":325`),
    (`"cash":2584`, `"cash":2585`),
    (`[23,16,`, `[22,16,`),
    // These are worth the same, but three stickers can't turn into a lollipop.
    (`[23,16,`, `[26,15,`),
  )

  morning = save[..start]
  expect is_refused(save, morning, morning.replace(was, now))
}

test "a saved evening has to end the ledger with its own line" {
  ledger = old_evening.cut_text(`"ledger":`).1 else panic("the save has no ledger")
  first_day = old_afternoon.cut_text(`"ledger":`).1 else panic("the save has no ledger")
  expect is_refused(old_evening, ledger, "[]}")
  expect is_refused(old_evening, ledger, first_day)
  (was, now) = each(
    ("village_green", "grand_pier"),
    (`"risk":25`, `"risk":26`),
    (`"takings":5400`, `"takings":54000`),
    (`"turns":18`, `"turns":19`),
    (`"missed":15`, `"missed":0`),
    (`["duck","bear"]`, "[]"),
  )

  expect is_refused(old_evening, ledger, ledger.replace(was, now))
}

test "the next morning has the evening's till, stock and pegs" {
  var season = json.decode<Season>(old_evening)
  season.next_morning()
  expect season.day() == 3 and season.booth.cash == 68_40
  expect Prize.all.map(prize => season.booth.stock(prize)) == [17, 15, 1, 6, 0, 0]
  expect season.booth.board.pegs[1] == [:right_deflector, :pin]
}

test "a save from before the challenges has the same till, stock and ledger" {
  (save, cash, stock, days, earned, winning_day) = each<(Str, Int, List<Int>, Int, Int, Int?)>(
    (old_morning, 81_49, [0, 0, 9, 11, 0, 0], 2, 55_74, none),
    (old_afternoon, 36_34, [22, 16, 6, 6, 0, 3], 1, 35_19, none),
    (old_evening, 68_40, [17, 15, 1, 6, 0, 0], 2, -3_15, none),
    (old_pier, 1785_65, [0, 0, 32, 40, 0, 12], 19, 3395_15, 19),
  )

  season = json.decode<Season>(save)
  booth = if season.phase is :open(today) | :evening(today) { today.booth } else { season.booth }
  expect booth.cash == cash and Prize.all.map(prize => booth.stock(prize)) == stock
  expect season.ledger.size == days and season.ledger.sum(day => day.accounts.profit()) == earned
  expect season.winning_day() == winning_day
  expect season.entry is none and not Challenge.all.any(it => season.has_won(it))
}

test "an old save at the Grand Pier has all nine challenges open" {
  season = json.decode<Season>(old_pier)
  expect Challenge.all.all(it => season.is_open(it))
}

test "a save can't have an entry that isn't open, a purse without a win, or a win twice" {
  expect not is_refused(old_morning, `"phase"`, `"entry":"coronation","phase"`)
  expect is_refused(old_morning, `"phase"`, `"entry":"staircase","phase"`)
  expect is_refused(old_morning, `"packing":183}`, `"packing":183,"purse":2000}`)
  expect is_refused(old_morning, `"packing":183}`, `"packing":183},"won":"bear_hunt"`)

  won = old_morning.replace(`"packing":183}`, `"packing":183,"purse":2000},"won":"bear_hunt"`)
  expect json.decode<Season>(won).has_won(:bear_hunt)
  expect is_refused(won, `"phase"`, `"entry":"bear_hunt","phase"`)
  expect is_refused(won, `"packing":143}`, `"packing":143,"purse":2000},"won":"bear_hunt"`)
}

test "a damaged save gives a new season and a warning, and its text is kept" with test_tabs {
  set_time_limit(120s)
  warning = "Your saved season couldn't be read, so this is a new one."
  expect not open_tab("/").is_visible(warning)
  saved = Save { booth: booth_with(77_00) }.text()
  expect not open_text(saved).is_visible(warning)
  expect saved.contains(`"cash":7700`) and saved.contains(`"crown",`)

  // The last is what a later version of the page might leave behind.
  damaged = each(
    saved[..40],
    saved.replace("7700", "-1"),
    saved.replace(`"crown",`, ""),
    saved.replace("crown", "goldfish"),
  )
  tab = open_text(damaged)
  expect tab.is_visible(warning) and till(tab) == "$30.00" and tab.is_visible("Open the booth")
  tab.click("Buy a crown")
  expect not tab.is_visible(warning) and tab.stored(:local, "season.unread") == damaged
}

test "a save that leaves parts out has a new season's in their place" with test_tabs {
  expect json.decode<Season>("\{}") == Season()
  tab = open_text(`{"entry":"bear_hunt"}`)
  expect till(tab) == "$30.00" and tab.is_visible("Bear Hunt, for $20")
}

test "a saved afternoon that lists a marble twice doesn't give three visitors four prizes"
    with test_tabs {
  booth = Booth()
  var afternoon = Afternoon(booth, List.filled(3, keen(:reader, for_sticker)))
  afternoon.step()
  marble = json.encode(afternoon.booth.falling[0])
  saved = Save { booth, phase: :open(afternoon) }.text()
  expect open_text(saved).is_visible("Go on")

  tab = open_text(saved.replace(marble, "{marble},{marble}"))
  expect not tab.is_visible("Go on") and tab.is_visible("Open the booth")
}

test "a saved evening with no line in the ledger doesn't leave the owner with no way on"
    with test_tabs {
  var afternoon = Afternoon(Booth(), [])
  afternoon.pay_packing_fee()
  tab = open_save(Save { phase: :evening(afternoon) })
  expect tab.is_visible("Day 1 · Village Green") and not tab.is_disabled("Open the booth")
}

test "the season loads without its copy from the last press, or with a damaged one" with test_tabs {
  set_time_limit(120s)
  tab = open_tab("/")
  tab.click("Buy a crown")
  expect tab.stored(:local, "season.pressed") is not none
  tab.store(:local, "season.pressed", each<Str?>(none, "damaged"), is_heard: each(false, true))
  tab.reload()
  expect tab.is_visible("5 crowns") and till(tab) == "$28.00"
  expect tab.count(css(".lost-save, .toast")) == 0 and tab.texts(role(:alert)).all(it => it == "")
  tab.click("Buy a crown")
  tab.reload()
  expect tab.is_visible("6 crowns") and till(tab) == "$26.00"
}

test "with the storage full, a day can be packed up, and the page says it isn't saved"
    with test_tabs {
  var booth = Booth()
  booth.set_stock(:crown, 1)
  tab = open_paused(booth, [stingy] + players(booth, :crown, 1) + players(booth, :duck, 1))
  tab.set_storage_full(true)
  for press in ["Pack up now", "Next morning"] { tab.click(press) }
  wait(1s)
  expect tab.is_visible("Day 2 · Village Green") and tab.has_text(role(:alert), "save")
}
