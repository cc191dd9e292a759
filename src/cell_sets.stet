// Sets of a batch's cells, as one bit for each. Cell i is bit i % 64 of word i / 64.

pub const word_size = 64

// Returns the set of all of a batch's cells. The last word's spare bits are zero.
pub fn full(cell_count: Size) -> List<u64> {
  var words = List.filled(cell_count / word_size, u64.max_value())
  rest = cell_count % word_size
  if rest > 0 { words.push((u64(1) << rest) - 1) }
  words
}

pub fn has(cells: [u64], cell: Size) -> Bool {
  require cell / word_size < cells.size

  ((cells[cell / word_size] >> (cell % word_size)) & 1) == 1
}

pub simd fn count(cells: [u64]) -> Int { cells.sum(word => word.count_ones()) }

pub fn intersection(a: [u64], b: [u64]) -> List<u64> {
  require a.size == b.size

  List.filled_by(a.size, i => a[i] & b[i])
}

pub fn union(a: [u64], b: [u64]) -> List<u64> {
  require a.size == b.size

  List.filled_by(a.size, i => a[i] | b[i])
}

// Returns the cells of `a` that aren't in `b`.
pub fn difference(a: [u64], b: [u64]) -> List<u64> {
  require a.size == b.size

  List.filled_by(a.size, i => a[i] & ~b[i])
}

// Deals each of `cells` to one of four sets: lower left, lower right, upper left and upper right.
// A line's low side is whatever its high side leaves, so no cell can be on both or on neither.
pub fn quarter(cells: [u64], right: [u64], upper: [u64]) -> [List<u64>; 4] {
  require right.size == cells.size, upper.size == cells.size

  below = difference(cells, upper)
  above = intersection(cells, upper)
  [
    difference(below, right),
    intersection(below, right),
    difference(above, right),
    intersection(above, right),
  ]
}
