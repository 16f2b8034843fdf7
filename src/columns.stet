// Arithmetic on columns that carries nothing, and is the same for every kind of place.

// Adds the row times the factor, with the row's lowest digit at the given place.
pub fn add_row(edit columns: List<i128>, row: [i128], factor: i128, from: Size = 0) {
  columns.grow_to(from + row.size, 0)
  for at, digit in row { columns[from + at] += factor * digit }
}

pub fn scaled(columns: [i128], factor: i128) -> List<i128> {
  columns.map(column => factor * column)
}

pub fn drop_leading_zeros(edit columns: List<i128>) {
  while columns.last() == 0 { _ = columns.pop() }
}

// How far from zero the fullest column is.
pub fn largest(columns: [i128]) -> i128 {
  var most: i128 = 0
  for column in columns { most = max(most, column.abs()) }
  most
}
