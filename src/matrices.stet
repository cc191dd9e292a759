// Inverts a square matrix, if that can be done well enough to correct 32-bit readings.

part proofs/matrices

// Rounding a reading changes it by up to half of this, as a share of its size.
const reading_precision = F64(F32.epsilon())

// A matrix is a list of rows.
fn is_square(matrix: [List<F64>]) -> Bool { matrix.all(row => row.size == matrix.size) }

// Each entry of matrix * inverse is within 2^-23 of the identity's, and no term in it reaches 2^23.
pub spec fn is_inverse(matrix: [List<F64>], inverse: [List<F64>]) -> Bool {
  opaque

  every row in 0..matrix.size {
    every column in 0..matrix.size { is_entry_right(matrix, inverse, row, column) }
  }
}

spec fn is_entry_right(matrix: [List<F64>], inverse: [List<F64>], row: Int, column: Int) -> Bool {
  wanted = if row == column { 1.0 } else { 0.0 }
  (product_at(matrix, inverse, row, column, matrix.size) - wanted).abs() < 1.0 / 8_388_608
    and every k in 0..matrix.size {
      (entry(matrix, row, k) * entry(inverse, k, column)).abs() < 8_388_608
    }
}

// The sum of the first `count` terms of an entry of a * b.
spec fn product_at(a: [List<F64>], b: [List<F64>], row: Int, column: Int, count: Int) -> F64 {
  if count <= 0 { return 0 }
  product_at(a, b, row, column, count - 1) + entry(a, row, count - 1) * entry(b, count - 1, column)
}

pub spec fn entry(matrix: [List<F64>], row: Int, column: Int) -> F64 {
  numbers = matrix.get(row) else return F64.nan()
  numbers.get(column) else F64.nan()
}

// A dye that shows in no channel can't be measured, and two that look the same can't be told apart.
pub spec fn is_plainly_singular(matrix: [List<F64>]) -> Bool {
  any i, row in matrix {
    row.all(share => share == 0) or any j in 0..i { identical(matrix[j], row) }
  }
}

// Returns none if the matrix has no inverse, or is too near to having none.
pub fn invert(matrix: [List<F64>]) -> List<List<F64>>? {
  require is_square(matrix)

  claim if result is some(inverse) { is_inverse(matrix, inverse) }

  // Rounding often hides a zero pivot, so it's the check that decides and not the elimination.
  inverse = try eliminate(matrix)
  if is_usable_inverse(matrix, inverse) { inverse } else { none }
}

// Tests that matrix * inverse is the identity, to a reading's precision, and that it doesn't get
// there by cancelling terms so large that a reading's rounding would swamp the answer.
//
// No singular matrix can pass. Its product with anything is singular too, so some column of that is
// at least 1 from the identity's, and the limit on the terms keeps this function's own rounding far
// below 1. A NaN fails both comparisons.
fn is_usable_inverse(matrix: [List<F64>], inverse: [List<F64>]) -> Bool {
  claim if result { is_inverse(matrix, inverse) }

  for column in 0..matrix.size {
    invariant every done in 0..column {
      every row in 0..matrix.size { is_entry_right(matrix, inverse, row, done) }
    }

    var error = 0.0, terms = 0.0
    for row in 0..matrix.size {
      invariant not (error < 0) and not (terms < 0)
      invariant if error < reading_precision and terms < 8_388_608 {
        every done in 0..row { is_entry_right(matrix, inverse, done, column) }
      }

      spec terms_before = terms
      var product = 0.0
      for k in 0..matrix.size {
        invariant identical(product, product_at(matrix, inverse, row, column, k))
          and not (terms < 0)
        invariant if terms < 8_388_608 {
          terms_before < 8_388_608 and every j in 0..k {
            (entry(matrix, row, j) * entry(inverse, j, column)).abs() < 8_388_608
          }
        }

        term = matrix[row][k] * inverse[k][column]
        product += term
        terms += term.abs()
      }

      error += (product - identity(row, column)).abs()
    }

    if not (error < reading_precision and terms * reading_precision < 1) { return false }
  }

  true
}

fn identity(row: Int, column: Int) -> F64 {
  if row == column { 1 } else { 0 }
}

// Gaussian elimination with partial pivoting, on the matrix with the identity to its right.
fn eliminate(matrix: [List<F64>]) -> List<List<F64>>? {
  n = matrix.size
  var rows = List.filled_by(n, i => matrix[i] + List.filled_by(n, j => identity(i, j)))
  for i in 0..n {
    largest = try rows[i..].find_max_by(row => row[i].abs())
    rows.swap(i, i + largest)
    if rows[i][i] == 0 { return none }
    for below in i + 1..n {
      rows.edit_two(below, i, (row, pivot) => cancel(edit row, pivot, i))
    }
  }

  for i in reverse 0..n {
    for above in 0..i {
      rows.edit_two(above, i, (row, pivot) => cancel(edit row, pivot, i))
    }
  }

  List.filled_by(n, i => rows[i][n..].map(x => x / rows[i][i]))
}

// Subtracts the multiple of `pivot` that leaves the row with a zero in `column`.
fn cancel(edit row: [F64], pivot: [F64], column: Size) {
  factor = row[column] / pivot[column]
  for j in column + 1..row.size { row[j] -= factor * pivot[j] }
  row[column] = 0
}
