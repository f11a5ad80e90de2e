test "each slot's odds are in lowest terms" {
  var booth = Booth()
  booth.fit(0, 0, :right_deflector)
  posted = List.filled_by(5, slot => of_slot(booth, slot).text())
  expect posted == ["1/32", "3/16", "3/8", "5/16", "3/32"]
}

test "a prize's odds add up its slots" {
  var booth = Booth()
  booth.offer(1, :duck)
  posted = Prize.all.map(prize => of_prize(booth, prize).text())
  expect posted == ["3/8", "0", "1/2", "1/16", "0", "1/16"]
}

test "the average prize is weighted by the odds" {
  // (200 + 4 × 30 + 6 × 10 + 4 × 75 + 2000) / 16 is 167.5.
  expect average_cost(Booth()) == 1_68

  // (750 + 4 × 160 + 6 × 60 + 4 × 300 + 4800) / 16 is 484.375.
  expect average_worth(Booth()) == 4_84
}

test "only a certainty is called always or never" {
  expect Fraction(0, 256).in_words() == "never" and Fraction(256, 256).in_words() == "always"
  expect Fraction(1_048_575, 1_048_576).in_words() == "about 99%"
  expect Fraction(1, 1_048_576).in_words() == "1 in 1,048,576"
  expect Fraction(3, 32).in_words() == "about 1 in 11" and Fraction(3, 8).in_words() == "about 38%"
}

expect rounded(5, 2) == 3 and rounded(7, 3) == 2 and rounded(-7, 3) == -2 and rounded(-8, 3) == -3
