import extra/data_table

// A column of a table whose rows stay in the order that they're given. Pass `has_data: false` if
// the rows have no field of this name.
pub fn unsorted_column(
  field: Str,
  label: Str,
  numeric: Bool = false,
  has_data: Bool = true,
) -> data_table.Column {
  data_table.column(field, label, sortable: false, numeric: numeric, has_data: has_data)
}
