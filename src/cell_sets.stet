// Sets of a batch's cells, as one bit for each. Cell i is bit i % 64 of word i / 64.

part proofs/cell_sets

pub const word_size = 64

// Returns the set of all of a batch's cells. The last word's spare bits are zero.
pub fn full(cell_count: Size) -> List<u64> {
  claim size_of(result) == cell_count
  claim is_full(result, cell_count)

  var words = List.filled(cell_count / word_size, u64.max_value())
  rest = cell_count % word_size
  if rest > 0 { words.push((u64(1) << rest) - 1) }
  words
}

pub fn has(cells: [u64], cell: Size) -> Bool {
  require cell / word_size < cells.size

  claim result == holds(cells, cell)

  ((cells[cell / word_size] >> (cell % word_size)) & 1) == 1
}

// Like `has`, but it takes any number.
pub spec fn holds(cells: [u64], cell: Int) -> Bool {
  0 <= cell < cells.size * word_size and has_bit(cells[cell / word_size], cell % word_size)
}

// The set's cells that are below `end`, in order.
pub spec fn listed_below(cells: [u64], end: Int) -> [Int] {
  claim every cell in result { holds(cells, cell) }

  if end <= 0 { return [] }
  listed_below(cells, end - 1) + if holds(cells, end - 1) { [end - 1] } else { [] }
}

// All of the set's cells, in order.
pub spec fn listed(cells: [u64]) -> [Int] { listed_below(cells, cells.size * word_size) }

// The set has each of a batch's cells, and no spare bit.
pub spec fn is_full(cells: [u64], cell_count: Int) -> Bool {
  cell_count <= cells.size * word_size < cell_count + word_size
    and every cell in 0..cells.size * word_size { holds(cells, cell) == (cell < cell_count) }
}

// The number of bits that are set.
pub spec fn size_of(cells: [u64]) -> Int { cells.sum(word => word.count_ones()) }

// Every bit that is set in `part` is set in `whole`.
pub spec fn is_subset(part: [u64], whole: [u64]) -> Bool {
  part.size == whole.size and every i in 0..part.size { (part[i] & ~whole[i]) == 0 }
}

// Every bit of `whole` is set in exactly one of the parts, and they have no others.
pub spec fn is_partition(whole: [u64], a: [u64], b: [u64], c: [u64], d: [u64]) -> Bool {
  a.size == whole.size
    and b.size == whole.size
    and c.size == whole.size
    and d.size == whole.size
    and every i in 0..whole.size { is_word_partition(whole[i], a[i], b[i], c[i], d[i]) }
}

spec fn is_word_partition(whole: u64, a: u64, b: u64, c: u64, d: u64) -> Bool {
  (a | b | c | d) == whole and (a & b) == 0 and (c & d) == 0 and ((a | b) & (c | d)) == 0
}

pub simd fn count(cells: [u64]) -> Int {
  claim result == size_of(cells)
  claim result == listed(cells).size by { each_bit_is_listed(cells, cells.size) }

  cells.sum(word => word.count_ones())
}

pub fn intersection(a: [u64], b: [u64]) -> List<u64> {
  require a.size == b.size

  claim is_subset(result, a)
  claim every cell in 0..a.size * word_size {
    holds(result, cell) == (holds(a, cell) and holds(b, cell))
  }

  List.filled_by(a.size, i => a[i] & b[i])
}

pub fn union(a: [u64], b: [u64]) -> List<u64> {
  require a.size == b.size

  claim result.size == a.size
  claim every cell in 0..a.size * word_size {
    holds(result, cell) == (holds(a, cell) or holds(b, cell))
  }

  List.filled_by(a.size, i => a[i] | b[i])
}

// Returns the cells of `a` that aren't in `b`.
pub fn difference(a: [u64], b: [u64]) -> List<u64> {
  require a.size == b.size

  claim result.size == a.size
  claim every cell in 0..a.size * word_size {
    holds(result, cell) == (holds(a, cell) and not holds(b, cell))
  }

  List.filled_by(a.size, i => a[i] & ~b[i])
}

// Deals each of `cells` to one of four sets: X- Y-, X+ Y-, X- Y+ and X+ Y+. The halves below and
// above the Y line each have their own X+ side. A line's - side is whatever its + side leaves, so
// no cell can be on both or on neither.
pub fn quarter(
  cells: [u64],
  y_plus: [u64],
  x_plus_below: [u64],
  x_plus_above: [u64],
) -> [List<u64>; 4] {
  require y_plus.size == cells.size,
    x_plus_below.size == cells.size,
    x_plus_above.size == cells.size

  claim every part in result { is_subset(part, cells) }
  claim is_partition(cells, result[0], result[1], result[2], result[3])
  claim size_of(result[0]) + size_of(result[1]) + size_of(result[2]) + size_of(result[3])
    == size_of(cells)
  claim every i, part in result {
    every cell in 0..cells.size * word_size {
      holds(part, cell)
        == (holds(cells, cell)
          and holds(if i >= 2 { x_plus_above } else { x_plus_below }, cell) == (i % 2 == 1)
          and holds(y_plus, cell) == (i >= 2))
    }
  }

  (below, above) = halve(cells, y_plus)
  (neither, only_x) = halve(below, x_plus_below)
  (only_y, both) = halve(above, x_plus_above)

  [neither, only_x, only_y, both]
}

// Returns the cells that aren't in `high_side`, and then those that are.
fn halve(cells: [u64], high_side: [u64]) -> (List<u64>, List<u64>) {
  require high_side.size == cells.size

  claim result.0.size == cells.size and result.1.size == cells.size
  claim every i in 0..cells.size {
    result.0[i] == (cells[i] & ~high_side[i]) and result.1[i] == (cells[i] & high_side[i])
  }

  claim size_of(result.0) + size_of(result.1) == size_of(cells)

  low = difference(cells, high_side)
  high = intersection(cells, high_side)
  prove every i in 0..cells.size {
    low[i].count_ones() + high[i].count_ones() == cells[i].count_ones()
  } by {
    word_halves_add_up(cells[i], high_side[i])
  }

  proof sizes_add_up(cells, low, high)
  (low, high)
}
