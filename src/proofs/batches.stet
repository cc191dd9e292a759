// Lemmas about the values that are gathered from a batch.

part of batches

pub proof fn word_is_gathered(
  batch: Batch,
  channel: Int,
  first: Int,
  words: [u64],
  at: Int,
  block: [F32],
  end: Int,
) {
  require 0 <= at < words.size, 0 <= end <= word_size, block.size == word_size
  require every lane, value in block {
    identical(value, batch.at(channel, (first + at) * word_size + lane))
  }

  claim identical(
    batch.values_of(channel, first, cell_sets.listed_below(words, at * word_size + end)),
    batch.values_of(channel, first, cell_sets.listed_below(words, at * word_size))
      + picked(block, words[at], end),
  )

  if end > 0 {
    word_is_gathered(batch, channel, first, words, at, block, end - 1)
  }
}

proof fn none_are_picked(block: [F32], word: u64, from: Int, to: Int) {
  require 0 <= from <= to <= block.size, every lane in from..to { not has_bit(word, lane) }

  claim identical(picked(block, word, to), picked(block, word, from))

  if from < to { none_are_picked(block, word, from, to - 1) }
}
