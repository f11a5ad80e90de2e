// An afternoon at the booth. It goes in beats, and in each one a marble may land and a visitor may
// step up. Nothing here is left to chance, since all the luck came with the visitors.
import fnv
import json { Json }
import ./booth { Booth, Count, Marble, Refusal, shelf_size }
import ./crowd { Appeal, Visitor }
import ./odds
import ./prizes { Prize }

pub const beats_to_fall = 5

// Packing up costs this percentage of the stock that's left, so full shelves aren't free.
pub const packing_percent = 5

pub data Win is Json { player: Int, slot: Int, prize: Prize }

// A winner who is showing off a prize, and how many more visitors will see it.
pub data Parade is Json { player: Int, prize: Prize, audience: Int }

// All in cents. `runner` is what rushed prizes cost beyond their usual price, and `purse` is what
// the judge paid.
pub data Accounts is Json {
  takings: Int = 0,
  prizes: Int = 0,
  runner: Int = 0,
  packing: Int = 0,
  purse: Int = 0,
}

pub fn Accounts.profit(self) -> Int {
  claim result == @balance()

  @takings - @prizes - @runner - @packing + @purse
}

pub spec fn Accounts.balance(self) -> Int { @takings + @purse - (@prizes + @runner + @packing) }

// `line` has all of the day's visitors, of whom the first `served` have played or walked on.
pub type Afternoon {
  pub readonly booth: Booth,
  pub readonly line: List<Visitor>,
  pub readonly served: Int = 0,
  pub readonly beat: Int = 0,
  pub readonly wins: List<Win> = [],
  pub readonly parade: Parade? = none,
  pub readonly accounts: Accounts = Accounts {},
  pub readonly emptied: List<Prize> = [],
  appeal: Appeal,
}
  claim 0 <= @served <= @line.size and @beat >= 0
  claim every visitor in @line { 0 <= visitor.ticket < @booth.board.tickets() }
  // Each marble is the one that its player drew, and each win is what that marble's slot holds.
  claim every marble in @booth.falling {
    0 <= marble.player < @served and marble.ticket == @line[marble.player].ticket
  }
  claim every win in @wins {
    0 <= win.player < @served
      and win.slot == @booth.board.slot_of(@line[win.player].ticket)
      and win.prize == @booth.slots[win.slot]
  }
  // Nobody gets a second marble, or a second prize.
  // allow(slow-guard): The largest crowd is 234 visitors.
  claim every player in 0..@served {
    @booth.falling.count(marble => marble.player == player)
        + @wins.count(win => win.player == player)
      <= 1
  }
  // A marble that was sold in the future would keep its player waiting.
  claim every marble in @booth.falling { 0 <= marble.sold_at <= @beat }
  // A shelf that a win has left bare is on record.
  // allow(slow-guard): There are only six prizes to list.
  claim every win in @wins { @booth.stock(win.prize) > 0 or @emptied.has(win.prize) }
  // Each marble was paid for once, and each prize is charged for once.
  claim @accounts.takings == (@wins.size + @booth.falling.size) * @booth.price
  claim @accounts.prizes == @wins.sum(win => win.prize.cost)
  // The odds, the prizes, the price and the crowd are fixed once the booth opens.
  claim every method {
    @has_terms_of(old @booth) and @line == old @line and @appeal == old @appeal
  }
  // Nobody gets to step up again, and no win is taken back.
  claim every method { @continues(old self) }
  // Every cent that comes or goes is in the accounts.
  claim every method { @opening_assets() == (old self).opening_assets() }
  // However lucky the crowd is, it can't put the booth out of business.
  claim every method { @booth.can_carry_on() or not (old @booth).can_carry_on() }
  // A prize leaves its shelf only by being won.
  claim every method {
    every prize: Prize { @supply(prize) >= (old self).supply(prize) }
  }
  // A shelf goes on record only by being bare, and then stays there.
  claim every method {
    every prize: Prize {
      if (old @emptied).has(prize) {
        @emptied.has(prize)
      } else {
        not @emptied.has(prize) or @booth.stock(prize) == 0
      }
    }
  }

pub Afternoon is Json

pub fn Afternoon.new(booth: Booth, take line: List<Visitor>) -> Afternoon {
  require every visitor in line { 0 <= visitor.ticket < booth.board.tickets() }
  require booth.falling.is_empty()
  claim identical(result, Afternoon { booth, line, appeal: crowd.appeal_of(booth) })

  Afternoon { booth, line, appeal: crowd.appeal_of(booth) }
}

// Whether they're one afternoon, though maybe at different beats. An afternoon is known by its
// crowd, which is drawn afresh for each and never changes.
pub fn Afternoon.is_same_as(self, other: Afternoon) -> Bool { @line == other.line }

// A hash of what `is_same_as` compares, to know an afternoon by once it's no longer kept. These are
// saved, so the hash can't change.
pub fn Afternoon.mark(self) -> u64 { fnv.hash_64(json.encode(@line).bytes) }

// Whether it has this booth's pegs, prizes and price.
pub fn Afternoon.has_terms_of(self, booth: Booth) -> Bool {
  @booth.board == booth.board and @booth.slots == booth.slots and @booth.price == booth.price
}

// Whether it could have begun with this booth: it has the same terms, and the accounts explain all
// that has happened to the till and the stock since.
pub spec fn Afternoon.began_with(self, booth: Booth) -> Bool {
  @has_terms_of(booth)
    and @opening_assets() == booth.assets()
    and Prize.all.all(prize => @supply(prize) >= booth.stock(prize))
    and @booth.cash
      == booth.cash + @accounts.takings - 2 * @accounts.runner - @accounts.packing + @accounts.purse
}

// Whether all who had been served in `earlier` still have been, and its wins still stand.
pub spec fn Afternoon.continues(self, earlier: Afternoon) -> Bool {
  @served >= earlier.served
    and @wins.size >= earlier.wins.size
    and @wins[..earlier.wins.size] == earlier.wins
}

// Whether turns and wins are all that has touched the till and the shelves since `earlier`.
pub spec fn Afternoon.has_only_traded_since(self, earlier: Afternoon) -> Bool {
  (every prize: Prize { @supply(prize) == earlier.supply(prize) })
    and @accounts.runner == earlier.accounts.runner
    and @accounts.packing == earlier.accounts.packing
    and @accounts.purse == earlier.accounts.purse
}

pub fn Afternoon.to_come(self) -> Int { @line.size - @served }

pub fn Afternoon.turns_sold(self) -> Int { @wins.size + @booth.falling.size }

pub fn Afternoon.times_won(self, prize: Prize) -> Int { @wins.count(win => win.prize == prize) }

pub fn Afternoon.is_over(self) -> Bool { @to_come() == 0 and @booth.falling.is_empty() }

// Whether a shelf is bare, with visitors still to come. Nothing happens until it's filled.
pub fn Afternoon.is_stalled(self) -> Bool {
  spec is_bare = any prize: Prize { @booth.can_award(prize) and @booth.stock(prize) == 0 }
  claim result == (@served < @line.size and @booth.falling.is_empty() and is_bare)

  @to_come() > 0 and @booth.falling.is_empty() and not @booth.can_sell()
}

// Whether the next visitor wants a turn, but has to wait until a marble has landed.
pub fn Afternoon.is_holding(self) -> Bool {
  @next_is_tempted() and not @booth.can_sell() and not @booth.falling.is_empty()
}

fn Afternoon.next_is_tempted(self) -> Bool {
  claim result == @next_would_play(sees_winner: @parade is not none)

  visitor = @line.get(@served) else return false
  @appeal.tempts(visitor, @booth.price, @parade is not none)
}

// Whether the next visitor wants a turn, asked of someone just like them who has no ticket yet.
spec fn Afternoon.next_would_play(self, sees_winner: Bool) -> Bool {
  visitor = @line.get(@served) else return false
  @appeal.tempts(Visitor { ..visitor, ticket: 0 }, @booth.price, sees_winner)
}

// What the booth had when it opened, going by the accounts.
pub spec fn Afternoon.opening_assets(self) -> Int { @booth.assets() - @accounts.balance() }

// How many of this prize the booth has had today, on the shelf or handed over.
pub spec fn Afternoon.supply(self, prize: Prize) -> Int {
  @booth.stock(prize) + @wins.count(win => win.prize == prize)
}

pub fn Afternoon.step(edit self) {
  // Prizes leave the shelves only by being won, one for each win.
  claim every prize: Prize { @supply(prize) == (old self).supply(prize) }

  // Only the next visitor can be sold a marble, and only if they want one.
  claim 0 <= @turns_sold() - (old self).turns_sold() <= @served - old @served <= 1
  claim @turns_sold() == (old self).turns_sold() or (old self).next_would_play(sees_winner: true)

  // Someone who wants a turn waits until it can be sold, and is never sent away without it.
  claim if (old self).next_is_tempted() {
    @turns_sold() - (old self).turns_sold() == @served - old @served
  }

  // They don't have to wait if the shelves cover every result.
  claim if (old self).next_is_tempted() and (old @booth).can_sell() { @served > old @served }

  // No win is taken back, and a new one goes to the player whose marble landed.
  claim @wins == old @wins
    or (old @booth.falling.first() is some(marble)
      and @wins.last() is some(win)
      and win.player == marble.player
      and @wins == old @wins + [win])

  // Each beat moves a visitor or a marble along, or else brings a landing nearer.
  claim @moves_left() <= (old self).moves_left()
  claim if @moves_left() == (old self).moves_left() {
    (old self).is_over()
      or (old self).is_stalled()
      or @beats_to_next_landing() < (old self).beats_to_next_landing()
  }

  @beat += 1
  if @booth.falling.first() is some(marble) and @beat - marble.sold_at >= beats_to_fall { @land() }
  if @to_come() > 0 and not @is_stalled() { @serve() }
}

fn Afternoon.land(edit self) {
  require not @booth.falling.is_empty()

  player = @booth.falling[0].player
  slot = @booth.land()
  prize = @booth.slots[slot]
  @wins.push(Win { player, slot, prize })
  @accounts.prizes += prize.cost
  if @booth.stock(prize) == 0 and not @emptied.has(prize) { @emptied.push(prize) }
  if prize.fame > (@parade?.audience else 0) {
    @parade = Parade { player, prize, audience: prize.fame }
  }
}

fn Afternoon.serve(edit self) {
  require @to_come() > 0

  if @next_is_tempted() {
    marble = Marble { ticket: @line[@served].ticket, player: @served, sold_at: @beat }
    if not @booth.sell(marble) { return }
    @accounts.takings += @booth.price
  }

  @served += 1
  if @parade is some(parade) {
    audience = parade.audience - 1
    @parade = if audience > 0 { Parade { ..parade, audience } } else { none }
  }
}

// Plays on until everyone has gone home, or a shelf is bare.
pub fn Afternoon.play_out(edit self) {
  claim @is_over() or @is_stalled()
  claim @has_only_traded_since(old self)

  // No marble falls for ever, and nobody waits for ever at the counter.
  claim terminates

  while not @is_over() and not @is_stalled() {
    decreases (@moves_left(), @beats_to_next_landing())

    @step()
  }
}

// A whole afternoon at this booth, up to its last visitor or its first bare shelf.
pub fn played_out(booth: Booth, take line: List<Visitor>) -> Afternoon {
  var afternoon = Afternoon(booth, line)
  afternoon.play_out()
  afternoon
}

// At most, each visitor has still to step up, and each marble to land.
spec fn Afternoon.moves_left(self) -> Int { 2 * @to_come() + @booth.falling.size }

spec fn Afternoon.beats_to_next_landing(self) -> Int {
  marble = @booth.falling.first() else return 0
  max(marble.sold_at + beats_to_fall - @beat, 0)
}

// The afternoon once the marbles that are falling have landed, if nobody else steps up.
pub fn Afternoon.with_marbles_landed(self) -> Afternoon {
  claim result.booth.falling.is_empty() and result.served == @served and result.line == @line
  claim if @booth.falling.is_empty() { identical(result, self) }
  claim result.has_only_traded_since(self)

  // The earlier wins stand, and each marble adds one for its own player.
  claim result.continues(self) and result.wins.size == @wins.size + @booth.falling.size
  claim every index, marble in @booth.falling {
    result.wins[@wins.size + index].player == marble.player
  }

  // A shelf is on record only if it already was, or is now bare.
  claim every prize: Prize {
    if @emptied.has(prize) {
      result.emptied.has(prize)
    } else {
      not result.emptied.has(prize) or result.booth.stock(prize) == 0
    }
  }

  claim terminates

  var later = copy self
  while not later.booth.falling.is_empty() { later.land() }
  later
}

// A runner fetches prizes at once, for twice their cost.
pub fn runner_cost(prize: Prize, count: Int) -> Int { 2 * prize.cost * count }

// How many to send the runner for: what would be won on average if two in three of those who are
// left played, or as many as the till can pay for.
pub fn Afternoon.runner_load(self, prize: Prize) -> Int {
  claim (result > 0)
    == (@to_come() > 0 and @booth.can_award(prize) and @booth.cash >= 2 * prize.cost)

  wanted = (2 * @to_come() * odds.ways_to_win(@booth, prize)).ceil_div(3 * @booth.board.tickets())
  min(min(wanted, shelf_size), @booth.cash / runner_cost(prize, 1))
}

pub fn Afternoon.send_runner(edit self, prize: Prize) {
  claim succeeds
  claim identical(self, Afternoon { ..old self, booth: @booth, accounts: @accounts })

  // If the till can pay for one of a prize that has sold out, the runner brings at least one.
  claim if (old self).is_stalled() and (old @booth).sold_out().has(prize) {
    @booth.stock(prize) > 0 or old @booth.cash < 2 * prize.cost
  }

  // The runner only adds to this one shelf, and is paid twice the cost of what's added.
  spec had = (old @booth).stock(prize)
  claim @booth.stock(prize) >= had
  claim @booth.cash == old @booth.cash - 2 * prize.cost * (@booth.stock(prize) - had)
  claim every other: Prize {
    other == prize or @booth.stock(other) == (old @booth).stock(other)
  }

  if not @is_stalled() or @booth.stock(prize) > 0 { return }
  count = @runner_load(prize)
  surcharge = runner_cost(prize, count) - prize.cost * count
  @booth.set_stock(prize, count)
  @booth.pay(surcharge)
  @accounts.runner += surcharge
}

// Whether this is `earlier`, with nothing changed but that packing up has been paid for, from the
// till as it was, and then this purse put in.
pub spec fn Afternoon.is_packed_from(self, earlier: Afternoon, purse: Int) -> Bool {
  fee = @accounts.packing - earlier.accounts.packing
  stock = earlier.booth.assets() - earlier.booth.cash
  fee == min(stock * packing_percent / 100, earlier.booth.cash)
    and @booth.cash == earlier.booth.cash - fee + purse
    and (every prize: Prize { @booth.stock(prize) == earlier.booth.stock(prize) })
    and identical(self, Afternoon { ..earlier, booth: @booth, accounts: @accounts })
    and @accounts.purse == earlier.accounts.purse + purse
    and @accounts
      == Accounts { ..earlier.accounts, packing: @accounts.packing, purse: @accounts.purse }
}

// Pays for packing up, as far as the till can. It's refused while anyone is owed a prize.
pub fn Afternoon.pay_packing_fee(edit self) {
  claim succeeds == (old @booth).falling.is_empty()
  claim if succeeds { @is_packed_from(old self, 0) } else { identical(self, old self) }

  fee = min(@booth.stock_value() * packing_percent / 100, @booth.cash)
  @booth.pay(fee)
  @accounts.packing += fee
}

pub fn Afternoon.take_purse(edit self, cents: Int) {
  require cents >= 0 and @booth.falling.is_empty()

  @booth.receive(cents)
  @accounts.purse += cents
}

// The posted odds govern the marbles that are sold only if a ticket has no say in whether its
// visitor plays. So this gives a visitor who is still to come another ticket, and plays a beat both
// ways. The same people play, and until that visitor has been served the afternoons still differ in
// just the ticket, so it holds at the next beat too.
pub fn ticket_has_no_say(afternoon: Afternoon, player: Int, ticket: Int) -> Bool {
  require afternoon.served <= player < afternoon.line.size
  require 0 <= ticket < afternoon.booth.board.tickets()
  claim result

  var drawn = copy afternoon, swapped = afternoon.with_ticket(player, ticket)
  drawn.step()
  swapped.step()
  swapped.served == drawn.served
    and swapped.turns_sold() == drawn.turns_sold()
    and (drawn.served > player or swapped == drawn.with_ticket(player, ticket))
}

fn Afternoon.with_ticket(self, player: Int, ticket: Int) -> Afternoon {
  require @served <= player < @line.size and 0 <= ticket < @booth.board.tickets()

  var line = copy @line
  line[player].ticket = ticket
  Afternoon { ..self, line }
}
