// Visitors whose luck a test chooses, and a check on those whose luck is drawn.
import ../afternoon { Afternoon }
import ../booth { Booth }
import ../crowd { Kind, Visitor }
import ../prizes { Prize }
import ./booths { hunting_booth }

// Tickets that land on each prize of the first board.
pub const for_bear = 0
pub const for_sticker = 15
pub const for_crown = 255

pub fn keen(kind: Kind, ticket: Int) -> Visitor { Visitor { kind, keenness: 100, ticket } }

// An odds reader who won't pay the first booth's price.
pub const stingy = Visitor { kind: :reader, keenness: 1, ticket: for_bear }

// This many keen odds readers, whose marbles all win this prize.
pub fn players(booth: Booth, prize: Prize, count: Int) -> List<Visitor> {
  for ticket in reverse 0..booth.board.tickets() {
    if booth.slots[booth.board.slot_of(ticket)] == prize {
      return List.filled(count, keen(:reader, ticket))
    }
  }

  panic("no marble wins a {prize.name}")
}

// At the hunting booth, these win their stickers, then 3 lollipops, 5 ducks and a bear.
pub fn hunters(stickers: Int) -> List<Visitor> {
  wins = [(Prize.sticker, stickers), (:lollipop, 3), (:duck, 5), (:bear, 1)]
  wins.flat_map(((prize, count)) => players(hunting_booth(), prize, count))
}

// These come first, and nobody else in the crowd of 40 wants a turn.
pub fn crowd_led_by(first: List<Visitor>) -> List<Visitor> {
  first + List.filled(40 - first.size, stingy)
}

// The afternoon at the beat when this many of its visitors have come by.
pub fn served_up_to(count: Int, booth: Booth, line: List<Visitor>) -> Afternoon {
  var afternoon = Afternoon(booth, line)
  while afternoon.served < count {
    if afternoon.is_stalled() { panic("a shelf was emptied first") }
    afternoon.step()
  }

  afternoon
}

// Whether a count is within five standard deviations of this share of the tries. That's wide enough
// for thousands of fair counts to pass together, and a share of none or all has to be exact.
pub fn is_about(count: Int, tries: Int, share: F64) -> Bool {
  (F64(count) - F64(tries) * share).abs() <= 5.0 * (F64(tries) * share * (1.0 - share)).sqrt()
}
