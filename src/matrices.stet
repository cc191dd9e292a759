// Inverts a square matrix, if that can be done well enough to correct 32-bit readings.

// Rounding a reading changes it by up to half of this, as a share of its size.
const reading_precision = F64(F32.epsilon())

// A matrix is a list of rows.
fn is_square(matrix: [List<F64>]) -> Bool { matrix.all(row => row.size == matrix.size) }

// Returns none if the matrix has no inverse, or is too near to having none.
pub fn invert(matrix: [List<F64>]) -> List<List<F64>>? {
  require is_square(matrix)

  // Rounding often hides a zero pivot, so it's the check that decides and not the elimination.
  inverse = try eliminate(matrix)
  if is_usable_inverse(matrix, inverse) { inverse } else { none }
}

// Tests that matrix * inverse is the identity, to a reading's precision, and that it doesn't get
// there by cancelling terms so large that a reading's rounding would swamp the answer.
//
// No singular matrix can pass. Its product with anything is singular too, so some column of that is
// at least 1 from the identity's, and the limit on the terms keeps this function's own rounding far
// below 1. A NaN fails both comparisons.
fn is_usable_inverse(matrix: [List<F64>], inverse: [List<F64>]) -> Bool {
  for column in 0..matrix.size {
    var error = 0.0, terms = 0.0
    for row in 0..matrix.size {
      var product = 0.0
      for k in 0..matrix.size {
        term = matrix[row][k] * inverse[k][column]
        product += term
        terms += term.abs()
      }

      error += (product - identity(row, column)).abs()
    }

    if not (error < reading_precision and terms * reading_precision < 1) { return false }
  }

  true
}

fn identity(row: Int, column: Int) -> F64 {
  if row == column { 1 } else { 0 }
}

// Gaussian elimination with partial pivoting, on the matrix with the identity to its right.
fn eliminate(matrix: [List<F64>]) -> List<List<F64>>? {
  n = matrix.size
  var rows = List.filled_by(n, i => matrix[i] + List.filled_by(n, j => identity(i, j)))
  for i in 0..n {
    largest = try rows[i..].find_max_by(row => row[i].abs())
    rows.swap(i, i + largest)
    if rows[i][i] == 0 { return none }
    for below in i + 1..n {
      rows.edit_two(below, i, (row, pivot) => cancel(edit row, pivot, i))
    }
  }

  for i in reverse 0..n {
    for above in 0..i {
      rows.edit_two(above, i, (row, pivot) => cancel(edit row, pivot, i))
    }
  }

  List.filled_by(n, i => rows[i][n..].map(x => x / rows[i][i]))
}

// Subtracts the multiple of `pivot` that leaves the row with a zero in `column`.
fn cancel(edit row: [F64], pivot: [F64], column: Size) {
  factor = row[column] / pivot[column]
  for j in column + 1..row.size { row[j] -= factor * pivot[j] }
  row[column] = 0
}
