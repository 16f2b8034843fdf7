// Lays out a Working as text.

import unicode

// Each place has a column of the table, with the highest on the left. A cell is blank where nothing
// was carried, or above the digits.
pub fn write(columns: [i128], carries: [i128], digits: [Int]) -> Text {
  proved require carries.size == columns.size

  var rows: List<List<Text>> = [["place"], ["column"], ["carry in"], ["digit"]]
  for place, column in reverse columns {
    carry = carries[place]
    rows[0].push("{place}")
    rows[1].push("{column}")
    rows[2].push(if carry == 0 { "" } else { "{carry}" })
    rows[3].push(if digits.get(place) is some(digit) { "{digit}" } else { "" })
  }

  unicode.format_table(rows, [:left] + List.filled(columns.size, unicode.Align.right))
}
