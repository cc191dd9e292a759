// Why no plainly singular matrix can pass the check on its inverse.

part of matrices

pub proof fn plainly_singular_has_no_inverse(matrix: [List<F64>], inverse: [List<F64>]) {
  claim not (is_plainly_singular(matrix) and is_inverse(matrix, inverse))

  if is_inverse(matrix, inverse) {
    prove every i, row in matrix { not row.all(share => share == 0) } by {
      zero_row_fails(matrix, inverse, i)
    }

    prove every i, row in matrix {
      every j in 0..i { not identical(matrix[j], row) }
    } by {
      twin_rows_fail(matrix, inverse, i, j)
    }
  }
}

proof fn zero_row_fails(matrix: [List<F64>], inverse: [List<F64>], row: Int) {
  require 0 <= row < matrix.size

  claim if matrix[row].all(share => share == 0) { not is_entry_right(matrix, inverse, row, row) }

  if matrix[row].all(share => share == 0) {
    prove every count in 0..matrix.size + 1 {
      not (product_at(matrix, inverse, row, row, count).abs() > 0)
    }
  }
}

// The two rows give one product, which can't be near both 0 and 1.
proof fn twin_rows_fail(matrix: [List<F64>], inverse: [List<F64>], a: Int, b: Int) {
  require 0 <= b < a < matrix.size

  claim if identical(matrix[a], matrix[b]) {
    not (is_entry_right(matrix, inverse, a, a) and is_entry_right(matrix, inverse, b, a))
  }

  if identical(matrix[a], matrix[b]) {
    prove every count in 0..matrix.size + 1 {
      identical(product_at(matrix, inverse, a, a, count), product_at(matrix, inverse, b, a, count))
    }
  }
}
