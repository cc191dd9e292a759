// Lemmas about how many cells a set has.

part of cell_sets

proof fn word_halves_add_up(word: u64, mask: u64) {
  claim (word & ~mask).count_ones() + (word & mask).count_ones() == word.count_ones()
}

proof fn sizes_add_up(whole: [u64], a: [u64], b: [u64]) {
  require a.size == whole.size, b.size == whole.size
  require every i in 0..whole.size {
    a[i].count_ones() + b[i].count_ones() == whole[i].count_ones()
  }

  claim size_of(a) + size_of(b) == size_of(whole)
}

pub proof fn each_bit_is_listed(cells: [u64], words: Int) {
  require 0 <= words <= cells.size

  claim listed_below(cells, words * word_size).size == size_of(cells[..words])

  if words > 0 {
    each_bit_is_listed(cells, words - 1)
    word_is_listed(cells, words - 1, 0)
  }
}

// The bits of a word from `lane` up are as many as the cells that are listed for them.
proof fn word_is_listed(cells: [u64], at: Int, lane: Int) {
  require 0 <= at < cells.size, 0 <= lane < word_size
  decreases word_size - lane

  claim listed_below(cells, (at + 1) * word_size).size
    == listed_below(cells, at * word_size + lane).size + (cells[at] >> lane).count_ones()

  if lane + 1 < word_size { word_is_listed(cells, at, lane + 1) }
}

// A member's place in the list is the number of members below it.
pub proof fn member_is_listed(cells: [u64], cell: Int, end: Int) {
  require 0 <= cell < end
  decreases end

  claim if holds(cells, cell) {
    listed_below(cells, end).get(listed_below(cells, cell).size) == cell
  }

  if cell + 1 < end { member_is_listed(cells, cell, end - 1) }
}

pub proof fn gap_lists_nothing(cells: [u64], at: Int, from: Int, to: Int) {
  require 0 <= at < cells.size, 0 <= from <= to <= word_size
  require every lane in from..to { not has_bit(cells[at], lane) }

  claim listed_below(cells, at * word_size + to) == listed_below(cells, at * word_size + from)

  if from < to { gap_lists_nothing(cells, at, from, to - 1) }
}
