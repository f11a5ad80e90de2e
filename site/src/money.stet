// Writes cents as "$1,250.50", or "−$3.00". A view draws a sum that may be a loss with `Amount`.
pub fn dollars(cents: Int) -> Text {
  sign = if cents < 0 { "−" } else { "" }
  "{sign}${(cents.abs() / 100).with_commas()}.{(cents.abs() % 100).zero_pad(2)}"
}

// The same, but a whole number of dollars has no cents.
pub fn short_dollars(cents: Int) -> Text { dollars(cents).replace(".00", "") }

expect dollars(1250_50) == "$1,250.50" and dollars(-5) == "−$0.05" and dollars(0) == "$0.00"
expect short_dollars(1000_00) == "$1,000" and short_dollars(4_05) == "$4.05"
