// The prizes that the wholesaler sells.
import json { Json }

// `cost` is what the booth pays, and `worth` is what a visitor thinks it would cost in a shop, both
// in cents. `fame` is how many visitors see a winner carry it past.
pub table Prize | cost: Int | worth: Int | fame: Int | label: Str    | plural: Str {
  sticker       | 10        | 60         | 0         | "Sticker"     | "stickers"
  lollipop      | 30        | 1_60       | 0         | "Lollipop"    | "lollipops"
  duck          | 75        | 3_00       | 1         | "Rubber duck" | "rubber ducks"
  crown         | 2_00      | 7_50       | 4         | "Crown"       | "crowns"
  robot         | 6_00      | 19_00      | 12        | "Tin robot"   | "tin robots"
  bear          | 20_00     | 48_00      | 40        | "Giant bear"  | "giant bears"
}

pub Prize is Json

// Such as "1 crown" or "3 giant bears".
pub fn Prize.counted(self, count: Int) -> Text { count.with_noun(@label.lower_ascii(), @plural) }

// Such as "crowns, tin robots and giant bears".
pub fn names_of(prizes: [Prize]) -> Text {
  last = prizes.last() else return ""
  others = prizes[..prizes.size - 1].map(prize => Text(prize.plural))
  if others.is_empty() { Text(last.plural) } else { "{others.join(", ")} and {last.plural}" }
}

expect names_of([:crown, :robot, :bear]) == "crowns, tin robots and giant bears"
expect Prize.bear.counted(1) == "1 giant bear" and Prize.duck.counted(0) == "0 rubber ducks"
