// Why a search of the values inside a bracket finds the median of all the values.

part of medians

// A value that is inside the bracket comes after all of those that are below it.
proof fn rank_in_bracket(
  bracket: Bracket,
  all: [F32],
  below: Int,
  inside: [F32],
  value: F32,
  rank: Int,
) {
  require bracket.splits(all, below, inside)

  claim if has_rank(inside, value, rank) { has_rank(all, value, below + rank) }
}

proof fn splits_join(
  bracket: Bracket,
  a: [F32],
  a_below: Int,
  a_inside: [F32],
  b: [F32],
  b_below: Int,
  b_inside: [F32],
) {
  require bracket.splits(a, a_below, a_inside), bracket.splits(b, b_below, b_inside)

  claim bracket.splits(a + b, a_below + b_below, a_inside + b_inside)
}

proof fn block_is_split(
  bracket: Bracket,
  block: [F32],
  word: u64,
  low_side: u64,
  between: u64,
  end: Int,
) {
  require block.size == word_size, 0 <= end <= word_size
  require every lane, value in block {
    has_bit(low_side, lane) == (has_bit(word, lane) and value < bracket.low)
      and has_bit(between, lane)
        == (has_bit(word, lane) and not (value < bracket.low) and value <= bracket.high)
  }

  claim bracket.splits(
    batches.picked(block, word, end),
    batches.picked(block, low_side, end).size,
    batches.picked(block, between, end),
  )

  if end > 0 {
    block_is_split(bracket, block, word, low_side, between, end - 1)
  }
}

proof fn picked_size(block: [F32], word: u64, lane: Int) {
  require block.size == word_size, 0 <= lane < word_size
  decreases word_size - lane

  claim batches.picked(block, word, word_size).size
    == batches.picked(block, word, lane).size + (word >> lane).count_ones()

  if lane + 1 < word_size { picked_size(block, word, lane + 1) }
}

proof fn empty_word_lists_nothing(cells: [u64], at: Int, end: Int) {
  require 0 <= at < cells.size, 0 <= end <= word_size

  claim if cells[at] == 0 {
    cell_sets.listed_below(cells, at * word_size + end)
      == cell_sets.listed_below(cells, at * word_size)
  }

  if end > 0 { empty_word_lists_nothing(cells, at, end - 1) }
}
