type Few = Int where 0 <= it <= 3

// Hands over each afternoon's prizes one by one, until a shelf is emptied.
fn merit_by_hand(spares: Spares, afternoons: [List<Prize>]) -> Merit {
  var emptied = 0, turns = 0
  for wins in afternoons {
    var stock = spares.map(count => count + 1)
    for prize in wins {
      turns += 1
      stock[Int(prize)] -= 1
      if stock.has(0) { break }
    }

    if stock.has(0) { emptied += 1 }
  }

  Merit { outlasted: max(afternoons.size - emptied, afternoons.size / 50), turns }
}

test "the search does as well as trying every stock" (
  afternoons: List<List<Prize>>,
  limits: [Few; 6],
  cents: u16,
) {
  var wanted: Spares = [0; 6]
  for shelf, limit in limits { wanted[shelf] = limit }
  money = Int(cents) % (cost_of(wanted) + 1)
  found = safest(money, [0; 6], wanted, afternoons.map(wins => Trial(wins)))
  expect cost_of(found) <= money and Prize.all.all(it => found[Int(it)] <= wanted[Int(it)])

  // No money is left that could buy a spare that's wanted.
  expect Prize.all.all(it => found[Int(it)] == wanted[Int(it)] or cost_of(found) + it.cost > money)

  merit = merit_by_hand(found, afternoons)
  for number in 0..4.pow(6) {
    var other: Spares = [0; 6]
    for shelf in 0..6 { other[shelf] = min(number / 4.pow(shelf) % 4, wanted[shelf]) }
    expect cost_of(other) > money or merit_by_hand(other, afternoons) <= merit
  }
}

test "turns come first only if no stock outlasts more than 2% of the trials" {
  // Two dollars buy the duck that outlasts a quiet day, or the crown that prolongs a busy one.
  (quiet_days, crowns) = each((0, 1), (2, 1), (3, 0))
  quiet = List.filled(quiet_days, Trial([:duck]))
  busy = List.filled(100 - quiet_days, Trial([:crown, :crown, :crown]))
  expect safest(2_00, [0; 6], [0, 0, 1, 3, 0, 0], quiet + busy) == [0, 0, 1 - crowns, crowns, 0, 0]
}
