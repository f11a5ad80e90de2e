// Where things are in the picture of the booth, which is a square.
pub const size = 720.0
pub const middle = 360.0

pub const board_left = 44.0
pub const board_width = 632.0
pub const chute_y = 78.0
pub const slots_top = 424.0
pub const slots_bottom = 496.0

const top_row_y = 136.0

pub data Point { x: F64, y: F64 }

// The width of a slot, which is also the gap between two pegs in a row.
pub fn spacing(rows: Int) -> F64 { board_width / F64(rows + 1) }

pub fn peg_radius(rows: Int) -> F64 { 14.0 - 0.85 * F64(rows) }

// Row number `rows`, which is one past the last, has the mouths of the slots.
pub fn peg_at(rows: Int, row: Int, column: Int) -> Point {
  Point {
    x: middle + (F64(column) - F64(row) / 2.0) * spacing(rows),
    y: top_row_y + (slots_top - top_row_y) * F64(row) / F64(rows),
  }
}

pub fn slot_x(rows: Int, slot: Int) -> F64 { peg_at(rows, rows, slot).x }

pub fn Point.transform(self) -> Text { "translate({@x.to_fixed(1)} {@y.to_fixed(1)})" }
