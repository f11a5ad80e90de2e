// The season is the whole game, and is what gets saved. Each day has a morning in which to set up
// the booth, an afternoon in which it's open, and an evening in which to count the takings.
import json { Json }
import random
import ./afternoon { Accounts, Afternoon }
import ./board { Peg }
import ./booth { Booth, Count, Price }
import ./challenges { Challenge }
import ./crowd { Occasion }
import ./judge { purse_for, verdict }
import ./prizes { Prize }
import ./stocking { Shortfall }
import ./venues { Venue }

// An afternoon at the Grand Pier that makes this much before any purse, and empties no shelf, is
// Best in Show.
pub const winning_profit = 400_00

// What the forecast said when the booth opened. `risk` is the percent chance of running out.
pub data Promise is Json { profit: Int, risk: Int }

// A line of the ledger. `missed` counts the visitors who came after the booth had packed up.
pub data Day is Json {
  venue: Venue,
  promise: Promise,
  accounts: Accounts,
  turns: Int,
  missed: Int,
  emptied: List<Prize>,
  won: Challenge? = none,
}

pub fn Day.is_best_in_show(self) -> Bool {
  // A purse has no say in it.
  spec earned = @accounts.takings - @accounts.prizes - @accounts.runner - @accounts.packing
  claim result == (@venue == :grand_pier and @emptied.is_empty() and earned >= 400_00)

  @venue == :grand_pier
    and @emptied.is_empty()
    and @accounts.profit() - @accounts.purse >= winning_profit
}

// Whether this is the line for that afternoon.
fn Day.records(self, afternoon: Afternoon, promise: Promise) -> Bool {
  @venue == afternoon.booth.venue()
    and @promise == promise
    and @accounts == afternoon.accounts
    and @turns == afternoon.wins.size
    and @missed == afternoon.line.size - afternoon.served
    and @emptied == afternoon.emptied
}

pub type Phase = morning | open(Afternoon) | evening(Afternoon)

pub Phase is Json

pub type Change =
  | fit(row: Int, column: Int, peg: Peg)
  | offer(slot: Int, prize: Prize)
  | stock(prize: Prize, count: Count)
  | price(Price)
  | add_row
  | stock_for_a_lucky_day

// Whether `to` is `from` with just this change. It leaves a lucky day's counts open.
spec fn Change.leads(self, from: Booth, to: Booth) -> Bool {
  pegs = from.board.pegs
  has_pegs = match self {
    :fit(row, column, peg) => from.board.has_peg(row, column)
      and to.board.pegs == pegs.with_item_at(row, pegs[row].with_item_at(column, peg))
    :add_row => to.board.rows() == pegs.size + 1 and to.board.pegs[..pegs.size] == pegs
    else => to.board == from.board
  }

  middle = from.slots.size / 2
  has_slots = match self {
    :offer(slot, prize) =>
      0 <= slot < from.slots.size and to.slots == from.slots.with_item_at(slot, prize)
    :add_row => to.slots == from.slots[..middle + 1] + from.slots[middle..]
    else => to.slots == from.slots
  }

  has_stock = every shelf: Prize {
    match self {
      :stock(prize, count) if prize == shelf => to.stock(shelf) == count
      :stock_for_a_lucky_day => true
      else => to.stock(shelf) == from.stock(shelf)
    }
  }

  has_price = to.price == if self is :price(price) { price } else { from.price }
  has_pegs and has_slots and has_stock and has_price
}

// Whether the till can pay for it. A row also has to leave enough for a prize.
spec fn Change.is_affordable(self, booth: Booth) -> Bool {
  match self {
    :fit(row, column, peg) => booth.board.has_peg(row, column)
      and peg.cost - booth.board.pegs[row][column].cost <= booth.cash
    :stock(prize, count) => (count - booth.stock(prize)) * prize.cost <= booth.cash
    :add_row => booth.next_venue() is some(next)
      and next.cost <= booth.cash
      and any prize: Prize { prize.cost <= booth.worth() - next.cost }
    else => true
  }
}

// `booth` is as it was in the morning. Later in the day, the afternoon has the one that's in use.
// Likewise `entry` is the morning's all day, even once it has been won.
pub type Season {
  pub readonly booth: Booth = Booth(),
  pub readonly phase: Phase = :morning,
  pub readonly promise: Promise = Promise { profit: 0, risk: 0 },
  pub readonly ledger: List<Day> = [],
  pub readonly entry: Challenge? = none,
}
  // Nobody is left waiting overnight for a prize.
  claim @booth.falling.is_empty()
  claim if @phase is :evening(afternoon) { afternoon.booth.falling.is_empty() }
  // The afternoon is played at the booth that was set up, and forecast, in the morning.
  claim if @phase is :open(afternoon) | :evening(afternoon) { afternoon.began_with(@booth) }
  // In the evening, the ledger's last line is that afternoon's.
  claim if @phase is :evening(afternoon) {
    @ledger.last() is some(day) and day.records(afternoon, @promise)
  }
  // That line has a win exactly when the afternoon won its entry.
  claim if @phase is :evening(afternoon) {
    @ledger.last() is some(day) and day.won == verdict(afternoon, @entry)
  }
  // A purse is paid exactly when its challenge is won, and not before closing.
  claim every day in @ledger { day.accounts.purse == purse_for(day.won) }
  claim if @phase is :open(afternoon) { afternoon.accounts.purse == 0 }
  // No challenge is won twice, so no purse is paid twice.
  claim every challenge in Challenge.all { @ledger.count(day => day.won == challenge) <= 1 }
  // The entry is a challenge that has opened, and that no earlier day has won.
  claim if @entry is some(challenge) {
    spec earlier_days = if @phase is :evening(_) { @ledger.size - 1 } else { @ledger.size }
    challenge.has_opened_at(@booth.venue())
      and @ledger[..earlier_days].count(day => day.won == challenge) == 0
  }
  // What's written in the ledger stays there, and it gains a line only when an afternoon closes.
  claim every method {
    if old @phase is :open(_) and @phase is :evening(_) {
      @ledger.size == old @ledger.size + 1 and @ledger[..@ledger.size - 1] == old @ledger
    } else {
      @ledger == old @ledger
    }
  }
  // Nothing that the owner or the crowd does leaves a booth that can never open again.
  claim every method { @can_carry_on() or not (old self).can_carry_on() }
  // An afternoon can't be abandoned or wound back, or have its crowd, forecast or entry changed.
  claim every method {
    if old @phase is :open(earlier) {
      @phase is :open(later) | :evening(later)
        and later.line == earlier.line
        and later.continues(earlier)
        and identical(self, Season { ..old self, phase: @phase, ledger: @ledger })
    }
  }

pub Season is Json

pub fn Season.new() -> Season {
  claim result.can_carry_on()

  Season {}
}

spec fn Season.can_carry_on(self) -> Bool {
  match @phase {
    :morning => @booth.can_carry_on()
    :open(afternoon) | :evening(afternoon) => afternoon.booth.can_carry_on()
  }
}

pub fn Season.day(self) -> Int {
  if @phase is :evening(_) { @ledger.size } else { @ledger.size + 1 }
}

pub fn Season.afternoon(self) -> read Afternoon? {
  match @phase {
    :morning => none
    :open(afternoon) | :evening(afternoon) => afternoon
  }
}

pub fn Season.occasion(self) -> Occasion { crowd.occasion_on(@day()) }

// The first day that was Best in Show.
pub fn Season.winning_day(self) -> Int? {
  @ledger.find_where(day => day.is_best_in_show()).map(index => index + 1)
}

pub fn Season.has_won(self, challenge: Challenge) -> Bool {
  @ledger.any(day => day.won == challenge)
}

// The challenges that have been won, in the order that they were.
pub fn Season.rosettes(self) -> List<Challenge> { @ledger.filter_map(day => day.won) }

pub fn Season.is_grand_champion(self) -> Bool {
  spec has_all_nine = every challenge: Challenge {
    any day in @ledger { day.won == challenge }
  }

  claim result == (has_all_nine and any day in @ledger { day.is_best_in_show() })

  Challenge.all.all(challenge => @has_won(challenge)) and @winning_day() is not none
}

pub fn Season.is_open(self, challenge: Challenge) -> Bool {
  challenge.has_opened_at(@booth.venue()) and not @has_won(challenge)
}

// Enters a challenge in place of any other, or withdraws if it's none. It's ignored once the booth
// has opened, and for a challenge that isn't open.
pub fn Season.enter(edit self, entry: Challenge?) {
  // It's free, and changes nothing else.
  claim identical(self, Season { ..old self, entry: @entry })

  spec is_open = if entry is some(challenge) {
    Int(challenge.venue) <= Int((old @booth).venue())
      and every day in old @ledger { day.won != challenge }
  } else {
    true
  }

  claim @entry == if @phase == :morning and is_open { entry } else { old @entry }

  if @phase != :morning { return }
  if entry is some(challenge) and not @is_open(challenge) { return }
  @entry = entry
}

// Once the odds are posted for the afternoon, changes are ignored. Stocking for a lucky day makes
// do with the money that there is, and returns how far that fell short.
pub fn Season.prepare(edit self, change: Change) -> ignorable Shortfall? {
  claim if old @phase != :morning { identical(self, old self) }
  claim identical(self, Season { ..old self, booth: @booth })

  // A change that's accepted is made, and no other is.
  claim if old @phase == :morning and succeeds { change.leads(from: old @booth, to: @booth) }

  // It's refused only for the booth's own reasons.
  claim if old @phase == :morning { succeeds == change.is_affordable(old @booth) }

  // Stocking for a lucky day leaves a booth that can open, or else one that it hasn't touched.
  claim if old @phase == :morning and change == :stock_for_a_lucky_day {
    if (old @booth).can_afford_to_open() { @booth.can_sell() } else { @booth == old @booth }
  }

  // Only a row costs money that can't be had back.
  spec has_new_row = old @phase == :morning and change == :add_row and succeeds
  claim @booth.worth() == (old @booth).worth() - (if has_new_row { @booth.venue().cost } else { 0 })

  if @phase != :morning { return none }
  match change {
    :fit(row, column, peg) => @booth.fit(row, column, peg)
    :offer(slot, prize) => @booth.offer(slot, prize)
    :stock(prize, count) => @booth.set_stock(prize, count)
    :price(price) => @booth.set_price(price)
    :add_row => @booth.add_row()
    :stock_for_a_lucky_day => {
      advice = stocking.for_a_lucky_day(@booth, @occasion())
      stocking.restock(edit @booth, advice.counts)
      return advice.shortfall
    }
  }

  none
}

pub fn Season.open(edit self, seed: u64, promise: Promise) {
  claim identical(self, Season { ..old self, phase: @phase, promise: @promise })
  claim if old @phase == :morning and (old @booth).can_sell() {
    @phase is :open(afternoon)
      and afternoon.served == 0
      and afternoon.booth == @booth
      and @promise == promise
  } else {
    identical(self, old self)
  }

  // The crowd is the first that's gathered, with nobody's ticket changed.
  claim crowd.gather.calls.size <= 1
  claim if old @phase == :morning and @phase is :open(afternoon) {
    last crowd.gather(@booth, _, _) returned line and afternoon.line == line
  }

  if @phase != :morning or not @booth.can_sell() { return }
  var rng = random.new(seed)
  @phase = :open(Afternoon(@booth, crowd.gather(@booth, @occasion(), edit rng)))
  @promise = promise
}

// Plays one beat of the afternoon, or closes if it's over.
pub fn Season.step(edit self) {
  // The clock never stops an afternoon that could go on, and never spends the owner's money on one.
  claim match old @phase {
    :open(earlier) if earlier.is_over() => @phase is :evening(later)
      and later.is_packed_from(earlier, purse_for(verdict(earlier, @entry)))
    :open(earlier) if not earlier.is_stalled() => @phase is :open(later)
      and later.beat == earlier.beat + 1
      and later.has_only_traded_since(earlier)
    else => identical(self, old self)
  }

  if @phase is :open(afternoon) and afternoon.is_over() { return @close() }
  if edit @phase is :open(afternoon) and not afternoon.is_stalled() { afternoon.step() }
}

pub fn Season.play_out(edit self) {
  claim if old @phase is :open(earlier) {
    @phase is :open(later)
      and (later.is_over() or later.is_stalled())
      and later.has_only_traded_since(earlier)
  } else {
    identical(self, old self)
  }

  if edit @phase is :open(afternoon) { afternoon.play_out() }
}

// Jumps to the receipt, or to the moment when a shelf is emptied.
pub fn Season.skip_ahead(edit self) {
  // The owner never has to press Skip twice to get there.
  claim if @phase is :open(afternoon) { afternoon.is_stalled() }

  // It never spends the owner's money on the runner.
  claim if old @phase is :open(earlier) {
    @phase is :open(later) | :evening(later) and later.accounts.runner == earlier.accounts.runner
  }

  @play_out()

  // Playing out leaves the booth open, even once everyone has gone home.
  if @phase is :open(afternoon) and afternoon.is_over() { @close() }
}

pub fn Season.send_runner(edit self, prize: Prize) {
  claim succeeds

  // The runner fills no other shelf, and does fill this one if it's bare and the till can pay.
  claim if old @phase is :open(earlier) {
    spec is_needed = earlier.is_stalled() and earlier.booth.sold_out().has(prize)
    @phase is :open(later)
      and (every other: Prize {
        other == prize or later.booth.stock(other) == earlier.booth.stock(other)
      })
      and (later.booth.stock(prize) > 0 or not is_needed or earlier.booth.cash < 2 * prize.cost)
  } else {
    identical(self, old self)
  }

  if edit @phase is :open(afternoon) { afternoon.send_runner(prize) }
}

// Closes for the day, whoever is still to come, as Pack up now does. Marbles that are falling have
// been paid for, so they land first.
pub fn Season.close(edit self) {
  // The evening has the afternoon as it ended, with the purse if it won the entry.
  claim if old @phase is :open(running) {
    spec ended = running.with_marbles_landed()
    @phase is :evening(packed) and packed.is_packed_from(ended, purse_for(verdict(ended, @entry)))
  } else {
    identical(self, old self)
  }

  claim identical(self, Season { ..old self, phase: @phase, ledger: @ledger })

  // Whenever it's done, nobody else is served or charged, and nobody who paid goes without a prize.
  claim if old @phase is :open(running) and @phase is :evening(packed) {
    packed.served == running.served
      and packed.accounts.takings == running.accounts.takings
      and every marble in running.booth.falling {
        any win in packed.wins { win.player == marble.player }
      }
  }

  // It's no way to dodge a falling marble: if that takes the last of a prize, there's no purse.
  claim if old @phase is :open(running) and @phase is :evening(packed) {
    every marble in running.booth.falling {
      spec prize = running.booth.slots[running.booth.board.slot_of(marble.ticket)]
      packed.booth.stock(prize) > 0 or packed.accounts.purse == 0
    }
  }

  :open(running) = @phase else return
  var afternoon = running.with_marbles_landed()
  won = judge.settle(edit afternoon, @entry)
  @ledger.push(Day {
    venue: @booth.venue(),
    promise: @promise,
    accounts: afternoon.accounts,
    turns: afternoon.turns_sold(),
    missed: afternoon.to_come(),
    emptied: afternoon.emptied,
    won,
  })

  @phase = :evening(afternoon)
}

pub fn Season.next_morning(edit self) {
  // The booth is just as it was packed up, with its till, its stock and its pegs. The entry carries
  // over unless it was won.
  claim if old @phase is :evening(afternoon) {
    spec entry = if verdict(afternoon, old @entry) is none { old @entry } else { none }
    identical(self, Season { ..old self, booth: afternoon.booth, phase: :morning, entry })
  } else {
    identical(self, old self)
  }

  // So from one morning to the next, the owner gains just the profit on the ledger's new line.
  claim if old @phase is :evening(_) and @ledger.last() is some(day) {
    @booth.worth() == (old @booth).worth() + day.accounts.balance()
  }

  :evening(afternoon) = @phase else return
  if @ledger.last()?.won is not none { @entry = none }
  @booth = afternoon.booth
  @phase = :morning
}
