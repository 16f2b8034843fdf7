// Arithmetic on columns that carries nothing, and is the same for every kind of place.

import ./places { Places, held, is_within, max_column }

// Adds the row times the factor, with the row's lowest digit at the given place.
pub fn add_row(edit columns: List<i128>, row: [i128], factor: i128, from: Size = 0) {
  proved require is_within(columns, max_column)
  proved require every digit in row { -max_column <= factor * digit <= max_column }
  claim every places: Places {
    places.value(columns) == places.value(old columns) + factor * places.shifted_value(row, from)
  }

  claim columns.size == max((old columns).size, from + row.size)
  claim every place, column in columns {
    column == held(old columns, place) + factor * held(row, place - from)
  }

  columns.grow_to(from + row.size, 0)
  prove every places: Places { places.value(columns) == places.value(old columns) }

  for at, digit in row {
    spec before = columns
    columns[from + at] += factor * digit
    prove every places: Places {
      places.value(columns) == places.value(before) + factor * digit * places.weight(from + at)
    } by {
      places.change_digit(before, from + at, columns[from + at])
    }
  }
}

pub fn scaled(columns: [i128], factor: i128) -> List<i128> {
  proved require every column in columns { -max_column <= factor * column <= max_column }
  claim result.size == columns.size, every i, column in columns { result[i] == factor * column }
  claim every places: Places { places.value(result) == factor * places.value(columns) } by {
    places.scale(columns, result, factor)
  }

  columns.map(column => factor * column)
}

pub fn drop_leading_zeros(edit columns: List<i128>) {
  claim columns.is_prefix_of(old columns), columns.last() != 0
  claim every i in columns.size..(old columns).size { (old columns)[i] == 0 }
  claim every places: Places { places.value(columns) == places.value(old columns) }

  while columns.last() == 0 { _ = columns.pop() }
}

// How far from zero the fullest column is.
pub fn largest(columns: [i128]) -> i128 {
  proved require is_within(columns, max_column)
  claim 0 <= result <= max_column, every column in columns { -result <= column <= result }

  var most: i128 = 0
  for column in columns { most = max(most, column.abs()) }
  most
}
