// Each size of board earns a pitch at a larger fair.
import json { Json }
import ./board { max_rows, min_rows }

// `cost` is the price of the row that gets the booth there, and `pocket_money` is the most that
// anyone there would pay for a turn, both in cents.
pub table Venue  | cost: Int | visitors: Int | pocket_money: Int | label: Str {
  village_green  | 0         | 40            | 5_00              | "Village Green"
  school_fete    | 40_00     | 55            | 5_50              | "School Fête"
  market_square  | 80_00     | 75            | 6_00              | "Market Square"
  harbor_regatta | 140_00    | 100           | 7_00              | "Harbor Regatta"
  county_fair    | 240_00    | 125           | 8_00              | "County Fair"
  city_carnival  | 360_00    | 150           | 9_00              | "City Carnival"
  grand_pier     | 500_00    | 180           | 10_00             | "Grand Pier"
}

pub Venue is Json

pub fn venue_for(rows: Int) -> Venue {
  require min_rows <= rows <= max_rows

  Venue.all[rows - min_rows]
}

expect venue_for(min_rows) == :village_green and venue_for(max_rows) == :grand_pier
