// The visitors, and what each of them will pay for a turn.
import json { Json }
import random { Rng }
import ./booth { Booth, Price, max_price }
import ./odds
import ./prizes { Prize }
import ./venues { Venue }

pub table Kind | label: Str {
  reader       | "Odds readers"
  chaser       | "Bear chasers"
  follower     | "Followers"
}

pub Kind is Json

// `turnout` is a percentage of the venue's usual crowd. `readers` and `chasers` are percentages of
// those who come, and the rest are followers. `tip` goes on the chalkboard.
pub table Occasion | turnout: Int | readers: Int | chasers: Int | label: Str               | tip: Str {
  sunny            | 100          | 40           | 30           | "A sunny afternoon"      | "A bit of everybody."
  school_trip      | 100          | 20           | 60           | "A school trip"          | "Most of them want the bear."
  math_club        | 100          | 70           | 10           | "The math club's outing" | "They'll check your sums."
  holiday          | 130          | 20           | 20           | "A public holiday"       | "Crowds, who follow winners."
  drizzle          | 70           | 50           | 30           | "Drizzle"                | "Thin crowds, so stock light."
}

// The occasions come round in order, from day 1.
pub fn occasion_on(day: Int) -> Occasion { Occasion.all[(day - 1).floor_mod(Occasion.all.size)] }

// The percentage of the crowd who are of this kind.
pub fn Occasion.share(self, kind: Kind) -> Int {
  match kind {
    :reader => @readers
    :chaser => @chasers
    :follower => 100 - @readers - @chasers
  }
}

pub fn Occasion.visitors(self, booth: Booth) -> Int { @visitors_at(booth.venue()) }

fn Occasion.visitors_at(self, venue: Venue) -> Int { venue.visitors * @turnout / 100 }

// The size of the largest crowd, at any fair and on any occasion.
pub const most_visitors = Venue.all
    .flat_map(venue => Occasion.all.map(occasion => occasion.visitors_at(venue)))
    .max()
  else panic("there are no fairs")

// The keenest visitor pays the whole of their kind's top price, and the least keen about half.
pub type Keenness = Int where 1 <= it <= 100

// `ticket` is the marble that they'll get if they play. It has no say in whether they do.
pub data Visitor is Json { kind: Kind, keenness: Keenness, ticket: Int }

// Draws an afternoon's visitors. Every ticket is as likely as every other, whoever holds it.
pub fn gather(booth: Booth, occasion: Occasion, edit rng: Rng) -> List<Visitor> {
  claim every visitor in result { 0 <= visitor.ticket < booth.board.tickets() }
  claim result.size == occasion.visitors(booth)

  // The line is everyone who was drawn, just as they were drawn.
  claim before draw_visitor(_, among, _) { among == booth.board.tickets() }
  claim result.map(visitor => some(visitor)) == draw_visitor.calls.map(call => call.result)

  tickets = booth.board.tickets()
  var line = List<Visitor>()
  for _ in 0..occasion.visitors(booth) { line.push(draw_visitor(occasion, tickets, edit rng)) }
  line
}

fn draw_visitor(occasion: Occasion, tickets: Int, edit rng: Rng) -> Visitor {
  require tickets > 0

  // The ticket is a draw of its own from all that there are, just as the generator gave it.
  claim Rng.below.calls.size == 3
  claim last Rng.below(_, among) returned drawn and among == tickets and result.ticket == drawn

  kind = kind_for(occasion, rng.below(100))
  Visitor { kind, keenness: 1 + rng.below(100), ticket: rng.below(tickets) }
}

fn kind_for(occasion: Occasion, percentile: Int) -> Kind {
  if percentile < occasion.readers { return :reader }
  if percentile < occasion.readers + occasion.chasers { :chaser } else { :follower }
}

// At odds of one in this many, a bear chaser would spend half of their pocket money.
const long_shot = 150

// The most that the keenest visitor of a kind would pay at a booth, in cents.
pub type TopPrice = Int where 0 <= it <= max_price

pub data Appeal is Json { reader: TopPrice, chaser: TopPrice, follower: TopPrice }

pub fn appeal_of(booth: Booth) -> Appeal {
  pocket_money = booth.venue().pocket_money
  hope = odds.ways_to_win(booth, :bear) * long_shot
  has_showy_prize = Prize.all.any(prize => prize.fame > 0 and booth.can_award(prize))
  Appeal {
    reader: min(odds.average_worth(booth), pocket_money),
    chaser: pocket_money * hope / (hope + booth.board.tickets()),
    follower: if has_showy_prize { pocket_money } else { 0 },
  }
}

pub fn Appeal.top_price(self, kind: Kind) -> TopPrice {
  match kind {
    :reader => @reader
    :chaser => @chaser
    :follower => @follower
  }
}

pub fn Appeal.tempts(self, visitor: Visitor, price: Price, sees_winner: Bool) -> Bool {
  if visitor.kind == :follower and not sees_winner { return false }
  would_pay(@top_price(visitor.kind), visitor.keenness, price)
}

// The percentage of this kind who would play, given a winner for the followers to see.
pub fn Appeal.percent_tempted(self, kind: Kind, price: Price) -> Int {
  var tempted = 0
  for keenness in 1..=100 {
    if would_pay(@top_price(kind), keenness, price) { tempted += 1 }
  }

  tempted
}

fn would_pay(top_price: TopPrice, keenness: Keenness, price: Price) -> Bool {
  200 * price <= top_price * (100 + keenness)
}
