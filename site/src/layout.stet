// Where things are in the picture of the booth, which is a square.
pub const size = 720.0
pub const middle = 360.0

pub const board_left = 44.0
pub const board_width = 632.0
pub const chute_y = 78.0
pub const slots_top = 424.0
pub const slots_bottom = 496.0

const top_row_y = 136.0

pub data Point { x: F64, y: F64 }

// The width of a slot, which is also the gap between two pegs in a row.
pub fn spacing(rows: Int) -> F64 { board_width / F64(rows + 1) }

pub fn peg_radius(rows: Int) -> F64 { 14.0 - 0.85 * F64(rows) }

// Row number `rows`, which is one past the last, has the mouths of the slots.
pub fn peg_at(rows: Int, row: Int, column: Int) -> Point {
  Point {
    x: middle + (F64(column) - F64(row) / 2.0) * spacing(rows),
    y: top_row_y + (slots_top - top_row_y) * F64(row) / F64(rows),
  }
}

pub fn slot_x(rows: Int, slot: Int) -> F64 { peg_at(rows, rows, slot).x }

pub fn marble_radius(rows: Int) -> F64 { 15.0 - 0.7 * F64(rows) }

// Where a marble is when it has `fallen` from 0, in the chute, to 1, in its slot. It drops onto the
// first peg of its route, and then hops from each to the next.
pub fn along(route: [Int], fallen: F64) -> Point {
  hops = fallen.clamp(0.0, 1.0) * F64(route.size)
  row = hops.to_int_clamped(0, route.size - 1)
  part = hops - F64(row)
  from = if row == 0 { Point { x: middle, y: chute_y } } else { touchdown(route, row - 1) }
  to = touchdown(route, row)

  // This is a parabola from 0 to 1, which first rises if there's a bounce.
  bounce = if row == 0 { 0.0 } else { 1.1 }
  drop = (1.0 + bounce) * part * part - bounce * part
  Point { x: from.x + (to.x - from.x) * part, y: from.y + (to.y - from.y) * drop }
}

fn touchdown(route: [Int], row: Int) -> Point {
  rows = route.size - 1
  peg = peg_at(rows, row, route[row])
  Point {
    ..peg,
    y: if row == rows { peg.y + 30.0 } else { peg.y - peg_radius(rows) - marble_radius(rows) },
  }
}

pub fn Point.transform(self) -> Text { "translate({@x.to_fixed(1)} {@y.to_fixed(1)})" }

test "a marble leaves the chute, touches each peg of its route, and ends in its slot" {
  places = [0.0, 0.2, 0.4, 0.6, 0.8, 1.0].map(fallen => along([0, 0, 1, 2, 3], fallen).transform())
  expect places == [
    "translate(360.0 78.0)",
    "translate(360.0 113.2)",
    "translate(296.8 185.2)",
    "translate(360.0 257.2)",
    "translate(423.2 329.2)",
    "translate(486.4 454.0)",
  ]
}
