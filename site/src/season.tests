import ./board { max_rows, min_rows }
import ./crowd { Visitor }
import ./helpers/booths { bare_booth_with, booth_meeting, booth_of, hunting_booth }
import ./helpers/crowds { hunters, is_about, players, served_up_to, stingy }
import ./helpers/moves { Move, make, promise }

fn assets(booth: Booth) -> Int { booth.cash + booth.stock_value() }

test "a day goes from morning to morning, and leaves a line in the ledger" (seed: u64) {
  var season = Season()
  season.close()
  expect season == Season()

  season.open(seed, promise)
  expect season.phase is :open(_)

  season.play_out()
  season.close()
  season.close()
  expect season.day() == 1 and season.ledger.size == 1 and season.ledger[0].promise == promise

  season.next_morning()
  expect season.day() == 2 and season.occasion() == :school_trip
  expect assets(season.booth) == assets(Booth()) + season.ledger[0].accounts.profit()
}

test "the crowd that comes is that of the day's own occasion" {
  var season = Season { booth: booth_of(min_rows) }, sizes = List<Int>()
  for _ in 0..6 {
    season.prepare(:stock_for_a_lucky_day)
    season.open(1, promise)
    if season.phase is :open(afternoon) { sizes.push(afternoon.line.size) }
    season.play_out()
    season.close()
    season.next_morning()
  }

  expect sizes == [40, 40, 40, 52, 28, 40]
}

test "the booth won't open with a bare shelf" {
  var season = Season()
  season.prepare(:stock(:bear, 0))
  season.open(1, promise)
  expect season.phase == :morning
}

test "an owner who sells everything to pay for a row can still open the booth" {
  var season = Season { booth: bare_booth_with(each(40_00, 40_09, 40_10)) }
  _ = season.prepare(:add_row) catch _ {}
  for slot in 0..season.booth.slots.size { season.prepare(:offer(slot, :sticker)) }
  season.prepare(:stock_for_a_lucky_day)
  season.open(1, promise)
  expect season.phase is :open(_)
}

test "ten cents is enough to start again from" (seed: u64) {
  var season = Season { booth: bare_booth_with(40_10) }, rng = random.new(seed)
  season.prepare(:add_row)
  season.prepare(:price(25))
  for slot in 0..season.booth.slots.size { season.prepare(:offer(slot, :sticker)) }
  for _ in 0..5 {
    season.prepare(:stock_for_a_lucky_day)
    season.open(rng.next(), promise)
    season.play_out()
    season.close()
    season.next_morning()
  }

  expect assets(season.booth) >= 2_00
}

test "opening again doesn't bring another crowd, and the board is fixed once it's open" {
  var season = Season()
  season.open(1, promise)
  opened = copy season
  season.open(2, promise)
  season.prepare(:fit(0, 0, :left_ramp))
  season.prepare(:price(25))
  expect season == opened
}

test "a season reads back as it was saved, at any beat" (seed: u64, beats: u8) {
  var season = Season()
  season.open(seed, promise)
  for _ in 0..beats { season.step() }
  expect json.try_decode<Season>(json.encode(season)) == season
  season.close()
  expect json.try_decode<Season>(json.encode(season)) == season
}

test "Skip ends where the clock would" (seed: u64) {
  var skipped = Season { booth: each(Booth(), booth_meeting(:bear_hunt)) }
  skipped.open(seed, promise)
  var watched = copy skipped
  skipped.skip_ahead()
  while watched.phase is :open(today) and not today.is_stalled() { watched.step() }
  expect skipped == watched
}

// Starting over would throw away the ledger that these tests add up.
type MoveInSeason = Move where it != :start_over

// A save that breaks a claim is thrown away, so no real game may ever come to one.
test "whatever the owner does, the season can be saved, and no cent is lost" (
  moves: List<MoveInSeason>,
) {
  var season = Season { booth: booth_of(min_rows) }
  started_with = assets(season.booth)
  for move in moves {
    make(edit season, move)
    expect json.try_decode<Season>(json.encode(season)) == season
    booth = season.booth
    earned = season.ledger[..season.day() - 1].sum(day => day.accounts.profit())
    rows = Venue.all[..booth.board.rows() - min_rows + 1].sum(venue => venue.cost)
    pegs = booth.board.pegs.sum(row => row.sum(peg => peg.cost))
    expect assets(booth) == started_with + earned - rows - pegs
  }
}

test "on every board, the marbles that are really sold land as posted" {
  rows = each(min_rows..=max_rows)
  var morning = Season { booth: booth_of(rows) }
  morning.prepare(:fit(0, 0, :left_deflector))
  morning.prepare(:fit(rows - 1, rows - 1, :left_ramp))
  morning.prepare(:offer(1, :robot))
  morning.prepare(:price(25))
  morning.prepare(:stock_for_a_lucky_day)
  var slots = List<Int>()
  for seed in u64(0)..300 {
    var season = copy morning
    season.open(seed, promise)
    season.play_out()
    :open(afternoon) = season.phase else panic("the booth didn't open")
    slots.append(afternoon.wins.map(win => win.slot))
  }

  expect slots.size > 5000
  board = morning.booth.board
  for slot, ways in board.ways {
    expect is_about(slots.count(it => it == slot), slots.size, F64(ways) / F64(board.tickets()))
  }
}

test "Best in Show takes the Grand Pier, the profit, and shelves that held" {
  accounts = Accounts { takings: winning_profit }
  day = Day { venue: :grand_pier, promise, accounts, turns: 1, missed: 0, emptied: [] }
  also_rans = [
    Day { ..day, venue: :city_carnival },
    Day { ..day, emptied: [:sticker] },
    Day { ..day, accounts: Accounts { ..accounts, packing: 1 } },
    Day { ..day, accounts: Accounts { ..accounts, prizes: 1 } },
    Day { ..day, accounts: Accounts { ..accounts, runner: 1 } },
    Day { ..day, accounts: Accounts { ..accounts, packing: 1, purse: 20_00 }, won: :bear_hunt },
  ]

  expect Season { ledger: also_rans }.winning_day() is none
  expect Season { ledger: also_rans + [day, day] }.winning_day() == 7
}

// A sensible owner's morning: move up when there's money to spare, offer the bear only when a few
// can be stocked, and ask about half of the crowd's pocket money.
fn set_up(edit season: Season) {
  for prize in Prize.all { season.prepare(:stock(prize, 0)) }
  if season.booth.next_venue() is some(next)
      and season.booth.cash >= next.cost + next.visitors * 150 {
    season.prepare(:add_row)
  }

  rows = season.booth.board.rows()
  for slot in 0..=rows {
    season.prepare(:offer(slot, if slot % 2 == 1 { :crown } else { :duck }))
  }

  if season.booth.cash >= 150_00 { season.prepare(:offer(max(rows / 2 - 3, 0), :bear)) }
  season.prepare(:price(season.booth.venue().pocket_money / 50 * 25 + 75))
  season.prepare(:stock_for_a_lucky_day)
}

test "a sensible owner wins Best in Show within a month, and the ledger accounts for every cent" {
  var season = Season(), rng = random.new(each(1..=5))
  while season.winning_day() is none and season.day() <= 31 {
    set_up(edit season)
    season.open(rng.next(), promise)
    season.play_out()
    season.close()
    season.next_morning()
  }

  expect season.winning_day() is not none
  earned = season.ledger.sum(day => day.accounts.profit())
  expect assets(season.booth) == assets(Booth()) + earned - Venue.all.sum(venue => venue.cost)
}

test "only an open challenge can be entered, and entering is free" {
  var season = Season()
  expect Challenge.all.filter(it => season.is_open(it)) == [:bear_hunt, :fair_shares]
  season.enter(:bear_hunt)
  season.enter(:coronation)
  expect season.entry == :bear_hunt
  season.enter(:fair_shares)
  expect season.entry == :fair_shares
  season.enter(none)
  expect season == Season()
}

test "the entry is fixed once the booth opens, and carries over to other days and boards" {
  var season = Season { booth: booth_of(min_rows) }
  season.enter(:bear_hunt)
  season.open(1, promise)
  season.enter(each<Challenge?>(:fair_shares, none))
  season.play_out()
  season.close()
  season.enter(none)
  season.next_morning()
  season.prepare(:add_row)
  expect season.entry == :bear_hunt and season.is_open(:bear_hunt) and season.is_open(:coronation)
}

// Plays a morning's season through to the next one, with these visitors.
fn after_a_day(season: Season, line: List<Visitor>) -> Season {
  var later = Season { ..season, phase: :open(Afternoon(season.booth, line)) }
  later.play_out()
  later.close()
  later.next_morning()
  later
}

test "a challenge that has been won can't be entered again, and pays no second purse" {
  var season = Season { booth: hunting_booth(), entry: :bear_hunt }
  season = after_a_day(season, hunters(stickers: 6))
  expect season.booth.cash == 85_04 and season.ledger[0].won == :bear_hunt and season.entry is none

  season.enter(:bear_hunt)
  season.prepare(:stock(:bear, 2))
  season = after_a_day(season, hunters(stickers: 6))
  expect season.ledger.map(day => (day.turns, day.accounts.purse)) == [(15, 20_00), (15, 0)]
  expect season.entry is none and season.ledger[1].emptied.is_empty()
}

test "an entry changes nothing about the stock that's bought, or the afternoon" (seed: u64) {
  var plain = Season { booth: hunting_booth() }
  var entered = Season { ..plain, entry: :bear_hunt }
  for move in [Move.change(:stock_for_a_lucky_day), :open(seed), :play_out] {
    make(edit plain, move)
    make(edit entered, move)
    expect entered == Season { ..plain, entry: :bear_hunt }
  }
}

test "however the owner goes on from a winning booth, the purse comes once" (
  moves: List<MoveInSeason>,
) {
  var season = Season { booth: booth_meeting(:bear_hunt), entry: :bear_hunt }
  season.prepare(:price(25))
  started_with = assets(season.booth) + season.booth.board.value()
  for move in [Move.open(1), :play_out, :close] + moves {
    make(edit season, move)
    expect json.try_decode<Season>(json.encode(season)) == season
    expect season.ledger.sum(day => day.accounts.purse)
      == if season.ledger.is_empty() { 0 } else { 20_00 }
    earned = season.ledger[..season.day() - 1].sum(day => day.accounts.profit())
    rows = Venue.all[..season.booth.board.rows() - min_rows + 1].sum(venue => venue.cost)
    expect assets(season.booth) + season.booth.board.value() == started_with + earned - rows
  }
}

test "each challenge can be won at the fair where it opens" {
  challenge = Challenge.all[each(0..Challenge.all.size)]
  var season = Season { booth: booth_meeting(challenge), entry: challenge }, rng = random.new(1)
  season.prepare(:price(1_00))
  while season.entry is not none and season.day() <= 5 {
    season.prepare(:stock_for_a_lucky_day)
    season.open(rng.next(), promise)
    season.play_out()
    season.close()
    season.next_morning()
  }

  expect season.has_won(challenge)
  expect season.ledger.sum(day => day.accounts.purse) == challenge.purse
}

test "a day that's cut short goes as if nobody else had been coming" (seed: u64, beats: u8) {
  booth = each(hunting_booth(), booth_meeting(:bear_hunt), booth_of(max_rows))
  var cut_short = Season { booth, entry: :bear_hunt }
  cut_short.open(seed, promise)
  for _ in 0..beats / 3 { cut_short.step() }
  :open(running) | :evening(running) = copy cut_short.phase else panic("the booth didn't open")
  cut_short.close()
  cut_short.close()
  cut_short.next_morning()

  // This one lands its marbles beat by beat.
  whole = after_a_day(Season { booth, entry: :bear_hunt, promise }, running.line[..running.served])
  expect cut_short
    == Season { ..whole, ledger: [Day { ..whole.ledger[0], missed: running.to_come() }] }
}

test "the last marble to be sold can still make up the turns, or empty a shelf and lose the purse" {
  (prize, emptied, purse) = each<(Prize, List<Prize>, Int)>((:duck, [], 20_00), (:bear, [:bear], 0))
  booth = hunting_booth()
  line = hunters(stickers: 5) + players(booth, prize, 1) + List.filled(25, stingy)
  running = served_up_to(15, booth, line)
  expect running.wins.size == 13 and running.booth.falling.size == 2 and running.emptied.is_empty()

  var season = Season { booth, entry: :bear_hunt, phase: :open(running) }
  season.close()
  day = season.ledger[0]
  expect (day.turns, day.missed, day.emptied, day.accounts.purse) == (15, 25, emptied, purse)
}

test "a visitor who is waiting at the counter finds the booth shut, and pays nothing" {
  var running = served_up_to(2, Booth(), players(Booth(), :sticker, 3))
  running.step()
  expect running.is_holding() and running.booth.falling.size == 2

  var season = Season { phase: :open(running) }
  season.close()
  expect season.ledger[0].missed == 1 and season.ledger[0].turns == 2
  expect season.ledger[0].accounts == Accounts { takings: 6_00, prizes: 20, packing: 3_21 }
}
