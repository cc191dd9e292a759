// Sets of a batch's cells, as one bit for each. Cell i is bit i % 64 of word i / 64.

pub const word_size = 64

// Returns the set of all of a batch's cells. The last word's spare bits are zero.
pub fn full(cell_count: Size) -> List<u64> {
  var words = List.filled(cell_count / word_size, u64.max_value())
  rest = cell_count % word_size
  if rest > 0 { words.push((u64(1) << rest) - 1) }
  words
}

pub fn has(cells: [u64], cell: Size) -> Bool {
  require cell / word_size < cells.size

  ((cells[cell / word_size] >> (cell % word_size)) & 1) == 1
}

pub simd fn count(cells: [u64]) -> Int { cells.sum(word => word.count_ones()) }

pub fn intersection(a: [u64], b: [u64]) -> List<u64> {
  require a.size == b.size

  List.filled_by(a.size, i => a[i] & b[i])
}
