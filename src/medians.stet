// Finds a set of cells' median in each channel.
//
// For a large set, a sample gives two values that very likely have the median between them. One
// vector pass then counts the cells below those and collects the few between, and only the few are
// searched. The count shows whether the guess was right, so the answer is always exact.

part proofs/medians

import masks
import parallel
import sorted
import ./batches { Batch }
import ./cell_sets { word_size }

// A smaller set than this is quicker to search whole.
const least_to_sample = 2000

// The values from `low` to `high`, both included.
data Bracket { low: F32, high: F32 }

// A sort would put `value` at this position, counting from 0.
pub spec fn has_rank(values: [F32], value: F32, rank: Int) -> Bool {
  values.count(other => other < value) <= rank < values.count(other => other <= value)
}

// `mean` is halfway between the values that a sort would put at two positions.
pub spec fn is_mean_at(values: [F32], mean: F64, low: Int, high: Int) -> Bool {
  any lower: F32 {
    any upper: F32 {
      has_rank(values, lower, low)
        and has_rank(values, upper, high)
        and identical(mean, (F64(lower) + F64(upper)) / 2)
    }
  }
}

pub spec fn is_median(values: [F32], median: F64?) -> Bool {
  mean = median else return values.size == 0
  values.size > 0 and is_mean_at(values, mean, (values.size - 1) / 2, values.size / 2)
}

// There's a median for each channel, and it's of just these cells' values.
pub spec fn describe(medians: [F64?], batch: Batch, cells: [u64]) -> Bool {
  opaque

  medians.size == batch.channel_count and every channel, median in medians {
    is_median(batch.values_of(channel, 0, cell_sets.listed(cells)), median)
  }
}

// Each is none if there are no cells. An even number of cells gives the mean of the middle two.
pub fn of_each_channel(batch: Batch, cells: [u64]) -> List<F64?> {
  claim describe(result, batch, cells)

  count = cell_sets.count(cells)
  if count == 0 { return List.filled(batch.channel_count, none) }
  if count < least_to_sample {
    return List.filled_by(batch.channel_count, channel => search_all(batch, channel, cells))
  }

  sample = spread_evenly(cells, count / (2 * count.isqrt()))
  parallel.filled_by(batch.channel_count, channel => {
    bracket = guess_bracket(sample.map(cell => batch.value(channel, cell)))
    search_bracket(batch, channel, cells, count, bracket) else search_all(batch, channel, cells)
  })
}

fn search_all(batch: Batch, channel: Size, cells: [u64]) -> F64 {
  claim terminates
  claim is_median(batch.values_of(channel, 0, cell_sets.listed(cells)), result)

  values = batch.gather(cells, 0, channel)
  mean_at_ranks(values, (values.size - 1) / 2, values.size / 2)
}

// Returns every `stride`th one of the cells.
fn spread_evenly(cells: [u64], stride: Size) -> List<Size> {
  require stride > 0

  claim terminates

  var sample = List<Size>(), to_skip = stride / 2
  for i, word in cells {
    while to_skip < word.count_ones() {
      var left = word
      for _ in 0..to_skip { left = masks.clear_first_set_bit(left) }
      sample.push(i * word_size + masks.first_set_bit(left))
      to_skip += stride
    }

    to_skip -= word.count_ones()
  }

  sample
}

// The median's rank in a sample of n has a standard deviation of sqrt(n) / 2. This allows three.
fn guess_bracket(take sample: List<F32>) -> Bracket {
  claim terminates

  margin = 3 * sample.size.isqrt() / 2
  low = sample.size / 2 - margin
  high = sample.size / 2 + margin
  sorted.select_nth(edit sample, high, (a, b) => a < b)
  sorted.select_nth(edit sample[..high], low, (a, b) => a < b)
  Bracket { low: sample[low], high: sample[high] }
}

// Returns the median of the cells, of which there are `count`, or none if it's outside the bracket.
simd fn search_bracket(
  batch: Batch,
  channel: Size,
  cells: [u64],
  count: Int,
  bracket: Bracket,
) -> F64? {
  proved require count == cell_sets.listed(cells).size and count > 0
  spec all = batch.values_of(channel, 0, cell_sets.listed(cells))

  claim terminates
  claim if result is not none { is_median(all, result) }

  var below = 0, values = List<F32>()
  for i, word in cells {
    proof empty_word_lists_nothing(cells, i, word_size)
    if word == 0 { continue }
    block = batch.block(channel, i)
    low_side = word & masks.bitmask_x64(lane => block[lane] < bracket.low)
    below += low_side.count_ones()
    between = word & ~low_side & masks.bitmask_x64(lane => block[lane] <= bracket.high)
    spec before = values
    batches.gather_block(edit values, block, between)
    proof batches.word_is_gathered(batch, channel, 0, cells, i, block, word_size)
    proof block_is_split(bracket, block, word, low_side, between, word_size)
    proof picked_size(block, low_side, 0)
    proof splits_join(
      bracket,
      batch.values_of(channel, 0, cell_sets.listed_below(cells, i * word_size)),
      below - low_side.count_ones(),
      before,
      batches.picked(block, word, word_size),
      low_side.count_ones(),
      batches.picked(block, between, word_size),
    )
  }

  low = (count - 1) / 2 - below
  high = count / 2 - below
  if low < 0 or high >= values.size { return none }
  prove every value: F32 {
    every rank in low..high + 1 {
      if has_rank(values, value, rank) { has_rank(all, value, below + rank) }
    }
  } by {
    rank_in_bracket(bracket, all, below, values, value, rank)
  }

  mean_at_ranks(values, low, high)
}

// Of all the values, this many are below the bracket, and these are inside it.
spec fn Bracket.splits(self, all: [F32], below: Int, inside: [F32]) -> Bool {
  below == all.count(value => value < @low)
    and identical(inside, all.filter(value => not (value < @low) and value <= @high))
}

// Returns the mean of the values that a sort would put at two positions.
fn mean_at_ranks(values: [F32], low: Size, high: Size) -> F64 {
  require low <= high <= low + 1, high < values.size

  claim is_mean_at(values, result, low, high)

  var arranged = copy values
  sorted.select_nth(edit arranged, high, (a, b) => a < b)
  lower = arranged[..=low].max() else panic("the slice has a value")
  upper = arranged[high]

  // select_nth has no claim about order, so its answer is checked.
  if not (is_at_rank(values, lower, low) and is_at_rank(values, upper, high)) {
    panic("select_nth puts a value where a sort would")
  }

  (F64(lower) + F64(upper)) / 2
}

simd fn is_at_rank(values: [F32], value: F32, rank: Size) -> Bool {
  claim result == has_rank(values, value, rank)

  values.count(other => other < value) <= rank and rank < values.count(other => other <= value)
}
