import random
import ./board { Peg }
import ./crowd { Occasion }
import ./helpers/booths { booth_of }
import ./helpers/crowds { for_bear, for_crown, for_sticker, keen, stingy }

test "a marble lands five beats after it's sold" {
  var afternoon = Afternoon(Booth(), [keen(:reader, for_crown)])
  for _ in 0..5 { afternoon.step() }
  expect afternoon.wins.is_empty() and afternoon.accounts.takings == 3_00
  afternoon.step()
  expect afternoon.wins == [Win { player: 0, slot: 0, prize: :crown }] and afternoon.is_over()
}

test "the profit is the takings, less the prizes and packing up" {
  var afternoon =
    played_out(Booth(), [keen(:reader, for_crown), stingy, keen(:chaser, for_sticker)])
  afternoon.pay_packing_fee()

  // What's left cost 1.70 + 4.20 + 10.50 + 6.00 + 40.00, and 5% of that is 3.12.
  expect afternoon.accounts == Accounts { takings: 6_00, prizes: 2_10, packing: 3_12 }
  expect afternoon.accounts.profit() == 78 and afternoon.booth.cash == 32_88
}

test "a crown tempts the four visitors who come next after it lands" {
  afternoon =
    played_out(Booth(), [keen(:reader, for_crown)] + List.filled(12, keen(:follower, for_sticker)))
  expect afternoon.wins.map(win => win.player) == [0, 5, 6, 7, 8]
}

test "a crown doesn't cut short a bear's parade" {
  line = [keen(:reader, for_bear), keen(:reader, for_crown)]
  afternoon = played_out(Booth(), line + List.filled(10, keen(:follower, for_sticker)))
  expect afternoon.parade == Parade { player: 0, prize: :bear, audience: 33 }
}

test "a visitor who is held at the counter isn't lost" {
  var afternoon = Afternoon(Booth(), List.filled(3, keen(:reader, for_sticker)))
  for _ in 0..4 { afternoon.step() }
  expect afternoon.served == 2 and afternoon.is_holding() and not afternoon.is_stalled()
  afternoon.play_out()
  expect afternoon.wins.size == 3
}

test "a bare shelf stalls the afternoon until the runner fills it" {
  var afternoon =
    played_out(Booth(), List.filled(2, keen(:chaser, for_bear)) + [keen(:reader, for_crown)])
  expect afternoon.is_stalled() and afternoon.emptied == [:bear] and afternoon.served == 2

  // The till has $36, and a rushed bear is $40.
  expect afternoon.runner_load(:bear) == 0
  afternoon.send_runner(:bear)
  expect afternoon.is_stalled() and afternoon.booth.cash == 36_00

  afternoon = played_out(Booth(), List.filled(30, keen(:reader, for_crown)))
  expect afternoon.is_stalled() and afternoon.served == 4

  // Two thirds of 26 visitors, at 1 in 16, is just over one crown.
  afternoon.send_runner(:crown)
  afternoon.send_runner(:crown)
  expect afternoon.booth.stock(:crown) == 2 and afternoon.accounts.runner == 4_00
  expect afternoon.booth.cash == 34_00 and not afternoon.is_stalled()
}

test "the last marble can empty a shelf without stalling anything" {
  afternoon = played_out(Booth(), List.filled(2, keen(:chaser, for_bear)))
  expect afternoon.is_over() and not afternoon.is_stalled() and afternoon.emptied == [:bear]
}

test "nobody packs up under a falling marble, or pays more for it than the till has" {
  var afternoon = Afternoon(Booth(), [keen(:reader, for_crown)])
  afternoon.step()
  expect afternoon.pay_packing_fee() fails Refusal.marbles_falling

  var booth = Booth()
  booth.pay(29_00)
  afternoon = Afternoon(booth, [])
  afternoon.pay_packing_fee()
  expect afternoon.accounts.packing == 1_00 and afternoon.booth.cash == 0
}

test "each player wins the prize in their own marble's slot" (seed: u32, top: Peg, day: Occasion) {
  var booth = Booth(), rng = random.new(seed)
  booth.fit(0, 0, top)
  var afternoon = Afternoon(booth, crowd.gather(booth, day, edit rng))
  afternoon.play_out()
  for win in afternoon.wins {
    expect win.slot == booth.board.slot_of(afternoon.line[win.player].ticket)
    expect win.prize == booth.slots[win.slot]
  }

  expect afternoon.accounts.takings == afternoon.wins.size * booth.price
  expect afternoon.accounts.prizes == afternoon.wins.sum(win => win.prize.cost)
  expect afternoon.emptied == afternoon.booth.sold_out()
}

test "whoever plays would have played with any other ticket" (seed: u32, day: Occasion) {
  var booth = Booth(), rng = random.new(seed)
  booth.receive(30_00)
  booth.offer(1, :robot)
  booth.set_stock(:robot, 8)
  line = crowd.gather(booth, day, edit rng)
  player = rng.below(line.size)
  var plays = Set<Bool>()

  // These land in each of the five slots.
  for ticket in [for_crown, 63, for_sticker, 3, for_bear] {
    var afternoon = Afternoon(booth, line).with_ticket(player, ticket)
    afternoon.play_out()
    plays.add(afternoon.wins.any(win => win.player == player))
  }

  expect plays.size == 1
}

test "skipping ahead gives the same afternoon as watching every beat" (seed: u32, day: Occasion) {
  var booth = booth_of(each(4, 10))
  booth.set_price(1_00)
  var rng = random.new(seed)
  var watched = Afternoon(booth, crowd.gather(booth, day, edit rng))
  var skipped = copy watched
  while not watched.is_over() and not watched.is_stalled() { watched.step() }
  skipped.play_out()
  expect skipped == watched
}

test "an afternoon is the same one at every beat, and another crowd's isn't" {
  line = [keen(:reader, for_crown), stingy]
  (opened, over) = (Afternoon(Booth(), line), played_out(Booth(), line))
  other = Afternoon(Booth(), line.reversed())
  expect over.is_same_as(opened) and over.mark() == opened.mark()
  expect not other.is_same_as(opened) and other.mark() != opened.mark()
}
