type Entry = Int where -3 <= it <= 3

// Expands along the first row, in exact integers.
fn determinant(rows: [List<Int>]) -> Int {
  top = rows.first() else return 1
  var total = 0
  for j, entry in top {
    minor = rows[1..].map(row => row[..j] + row[j + 1..])
    total += (-1).pow(j) * entry * determinant(minor)
  }

  total
}

test "an inverse that needs its rows swapped" {
  expect invert([[0, 2], [4, 1]]) == [[-0.125, 0.25], [0.5, 0]]
}

// Tenths aren't exact in binary, so a singular table seldom gives a pivot of exactly zero.
test "a table in tenths is refused exactly when its determinant is zero" (
  entries: [[Entry; 4]; 4],
) {
  rows = entries.map(row => row.map(entry => Int(entry)))
  inverse = invert(rows.map(row => row.map(entry => F64(entry) / 10)))
  expect (inverse is none) == (determinant(rows) == 0)
}

test "a dye that is a blend of the others is refused" (dyes: [[u8; 5]; 4], blend: [u8; 4], at: u8) {
  var rows = dyes.map(row => row.map(share => F64(share) / 255))
  last = List.filled_by(5, j => List.filled_by(4, i => F64(blend[i]) / 255 * rows[i][j]).sum())

  // Tables are often stored as 32-bit numbers, which leaves them further from singular.
  is_rounded = each(false, true)
  rows.insert(at % 5, last.map(share => if is_rounded { F64(F32(share)) } else { share }))
  expect invert(rows) is none
}

test "dyes that are very alike are accepted while the readings can tell them apart" {
  expect invert([[1, 0.9999], [0.9999, 1]]) is not none
  expect invert([[1, 0.9999999], [0.9999999, 1]]) is none
}

test "a detector's gain doesn't matter" {
  gain = each(1e-12, 1e12)
  expect invert([[1, 0.2 * gain], [0.3, gain]]) is not none
}

test "an inverse that would overflow is refused" {
  expect invert([[1e-310]]) is none
  expect invert([[1e308, 1e308], [-1e308, 1e308]]) is none
}
