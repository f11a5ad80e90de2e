// The judge's challenges, and how a booth's posted odds stand against the ones that are wanted.
import json { Json }
import ./booth { Booth }
import ./odds { Fraction }
import ./prizes { Prize }
import ./venues { Venue }

// `venue` is the first fair at which it's open, `turns` is how many have to be sold, and `purse` is
// in cents.
pub table Challenge | venue: Venue    | turns: Int | purse: Int | label: Str {
  bear_hunt         | :village_green  | 15         | 20_00      | "Bear Hunt"
  fair_shares       | :village_green  | 20         | 25_00      | "Fair Shares"
  coronation        | :school_fete    | 25         | 40_00      | "Coronation"
  staircase         | :market_square  | 35         | 60_00      | "Staircase"
  twins             | :harbor_regatta | 45         | 90_00      | "Twins"
  duck_pond         | :county_fair    | 60         | 130_00     | "Duck Pond"
  three_way_tie     | :city_carnival  | 75         | 180_00     | "Three-Way Tie"
  one_in_a_million  | :grand_pier     | 90         | 250_00     | "One in a Million"
  full_house        | :grand_pier     | 100        | 300_00     | "Full House"
}

pub Challenge is Json

// The top and bottom of the fraction that's wanted, or none if the prize may have any odds.
table odds_wanted(challenge: Challenge, prize: Prize) -> (Int, Int)? {
  :bear_hunt        | :bear                                    => (3, 64)
  :fair_shares      | :sticker or :lollipop or :duck or :crown => (1, 4)
  :coronation       | :crown                                   => (45, 64)
  :staircase        | :duck                                    => (1, 2)
  :staircase        | :crown                                   => (1, 4)
  :staircase        | :robot                                   => (1, 8)
  :twins            | :robot or :bear                          => (3, 128)
  :duck_pond        | :duck                                    => (13, 16)
  :duck_pond        | :bear                                    => (3, 128)
  :three_way_tie    | :lollipop or :duck or :crown             => (21, 64)
  :one_in_a_million | :bear                                    => (1, 1048576)
  :full_house       | :sticker                                 => (1, 16)
  :full_house       | :lollipop                                => (1, 8)
  :full_house       | :duck                                    => (1, 4)
  :full_house       | :crown                                   => (1, 2)
  :full_house       | :robot or :bear                          => (1, 32)
  _                 | _                                        => none
}

pub fn Challenge.has_opened_at(self, venue: Venue) -> Bool { Int(@venue) <= Int(venue) }

pub data Want { key prize: Prize, chance: Fraction }

// The prizes that it names, from the cheapest.
pub fn Challenge.wants(self) -> List<Want> {
  Prize.all.filter_map(prize => {
    (top, bottom) = try odds_wanted(self, prize)
    Want { prize, chance: Fraction(top, bottom) }
  })
}

pub table Standing | label: Str {
  too_low          | "too low"
  met              | "met"
  too_high         | "too high"
}

// How this prize's posted odds compare with those wanted. Any will do for one that isn't named.
pub fn Challenge.standing(self, booth: Booth, prize: Prize) -> Standing {
  (top, bottom) = odds_wanted(self, prize) else return :met
  excess = odds.ways_to_win(booth, prize) * bottom - top * booth.board.tickets()
  if excess == 0 { :met } else if excess > 0 { :too_high } else { :too_low }
}

pub fn Challenge.is_met_by(self, booth: Booth) -> Bool {
  claim result == @is_posted_at(booth)

  Prize.all.all(prize => @standing(booth, prize) == :met)
}

// Whether each prize that it names is won by exactly the wanted share of the tickets.
pub spec fn Challenge.is_posted_at(self, booth: Booth) -> Bool {
  Prize.all.all(prize => {
    if odds_wanted(self, prize) is some((top, bottom)) {
      odds.ways_to_win(booth, prize) * bottom == top * booth.board.tickets()
    } else {
      true
    }
  })
}
