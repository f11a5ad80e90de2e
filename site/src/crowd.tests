import ./board { max_rows, min_rows }
import ./helpers/booths { booth_of }
import ./helpers/crowds { is_about }

fn visitor(kind: Kind, keenness: Keenness) -> Visitor { Visitor { kind, keenness, ticket: 0 } }

test "odds readers pay up to what the average prize is worth, as far as their pocket money goes" {
  var booth = Booth()
  expect appeal_of(booth).reader == 4_84
  booth.offer(0, :robot)
  expect appeal_of(booth).reader == 5_00
  booth.offer(0, :crown)
  booth.offer(4, :crown)

  // (2 × 750 + 4 × 160 + 6 × 60 + 4 × 300) / 16 is 231.25.
  expect appeal_of(booth).reader == 2_31
}

test "bear chasers pay more for better odds of a bear, and nothing for one they can't win" {
  var booth = Booth()

  // 500 × 150 / (150 + 16), and then 500 × 150 / (150 + 32).
  expect appeal_of(booth).chaser == 4_51
  booth.fit(0, 0, :left_deflector)
  expect appeal_of(booth).chaser == 4_12
  booth.fit(0, 0, :left_ramp)
  expect appeal_of(booth).chaser == 0
}

test "followers play only while they can see a winner" {
  appeal = appeal_of(Booth())
  expect appeal.tempts(visitor(:follower, 100), 4_00, true)
  expect not appeal.tempts(visitor(:follower, 100), 25, false)
  expect appeal.tempts(visitor(:reader, 100), 4_00, false)
}

test "followers never come to a booth whose prizes all fit in a pocket" {
  var booth = Booth()
  for slot in 0..5 { booth.offer(slot, :lollipop) }
  expect appeal_of(booth).follower == 0
}

test "everyone plays at half the top price, and nobody above it" {
  appeal = Appeal { reader: 4_00, chaser: 0, follower: 0 }
  tempted = [2_00, 3_00, 4_00, 4_01].map(price => appeal.percent_tempted(:reader, price))
  expect tempted == [100, 51, 1, 0]
  expect appeal.tempts(visitor(:reader, 50), 3_00, false)
  expect not appeal.tempts(visitor(:reader, 49), 3_00, false)
}

test "the crowd has the occasion's size and mix, and its marbles land as posted" {
  booth = Booth()
  var rng = random.new(1), line = List<Visitor>()
  for _ in 0..500 { line.append(gather(booth, :holiday, edit rng)) }
  expect line.size == 500 * 52

  // Each count is allowed about four standard deviations.
  for (kind, expected) in [(Kind.reader, 5200), (Kind.chaser, 5200), (Kind.follower, 15_600)] {
    expect (line.count(one => one.kind == kind) - expected).abs() < 300
  }

  for slot, expected in [1625, 6500, 9750, 6500, 1625] {
    landed = line.count(one => booth.board.slot_of(one.ticket) == slot)
    expect (landed - expected).pow(2) < 16 * expected
  }
}

test "each occasion brings its own crowd, and every degree of keenness is as common" {
  (occasion, size, readers, chasers) = each(
    (Occasion.sunny, 40, 0.4, 0.3),
    (Occasion.school_trip, 40, 0.2, 0.6),
    (Occasion.math_club, 40, 0.7, 0.1),
    (Occasion.holiday, 52, 0.2, 0.2),
    (Occasion.drizzle, 28, 0.5, 0.3),
  )

  var rng = random.new(1), line = List<Visitor>()
  for _ in 0..500 { line.append(gather(Booth(), occasion, edit rng)) }
  expect line.size == 500 * size
  expect is_about(line.count(one => one.kind == :reader), line.size, readers)
  expect is_about(line.count(one => one.kind == :chaser), line.size, chasers)
  for keenness in 1..=100 {
    expect is_about(line.count(one => one.keenness == keenness), line.size, 0.01)
  }
}

fn digit(ticket: Int, place: Int) -> Int { (ticket >> (2 * place)) % 4 }

test "on every board, each row's luck is even, whoever plays and whatever another row did" {
  rows = each(min_rows..=max_rows)
  booth = booth_of(rows)
  var rng = random.new(rows), line = List<Visitor>()
  while line.size < 20_000 { line.append(gather(booth, :sunny, edit rng)) }
  groups = Kind.all.map(kind => line.filter(one => one.kind == kind))
    + [line.filter(one => one.keenness > 50)]
  for place in 0..rows {
    for group in groups {
      var counts = [0; 4]
      for one in group { counts[digit(one.ticket, place)] += 1 }
      expect counts.all(count => is_about(count, group.size, 1.0 / 4.0))
    }

    for other in 0..place {
      var pairs = [0; 16]
      for one in line {
        pairs[4 * digit(one.ticket, place) + digit(one.ticket, other)] += 1
      }

      expect pairs.all(count => is_about(count, line.size, 1.0 / 16.0))
    }
  }
}

expect [1, 2, 5, 6].map(occasion_on) == [:sunny, :school_trip, :drizzle, :sunny]
