// Finds a set of cells' median in each channel.
//
// For a large set, a sample gives two values that very likely have the median between them. One
// vector pass then counts the cells below those and collects the few between, and only the few are
// searched. The count shows whether the guess was right, so the answer is always exact.

import masks
import parallel
import sorted
import ./batches { Batch }
import ./cell_sets { word_size }

// A smaller set than this is quicker to search whole.
const least_to_sample = 2000

// The values from `low` to `high`, both included.
data Bracket { low: F32, high: F32 }

// Each is none if there are no cells. An even number of cells gives the mean of the middle two.
pub fn of_each_channel(batch: Batch, cells: [u64]) -> List<F64?> {
  count = cell_sets.count(cells)
  if count == 0 { return List.filled(batch.channel_count, none) }
  if count < least_to_sample {
    return List.filled_by(batch.channel_count, channel => search_all(batch, channel, cells))
  }

  sample = spread_evenly(cells, count / (2 * count.isqrt()))
  parallel.filled_by(batch.channel_count, channel => {
    bracket = guess_bracket(sample.map(cell => batch.value(channel, cell)))
    search_bracket(batch, channel, cells, count, bracket) else search_all(batch, channel, cells)
  })
}

fn search_all(batch: Batch, channel: Size, cells: [u64]) -> F64 {
  var values = batch.gather(cells, 0, channel)
  mean_at_ranks(edit values, (values.size - 1) / 2, values.size / 2)
}

// Returns every `stride`th one of the cells.
fn spread_evenly(cells: [u64], stride: Size) -> List<Size> {
  require stride > 0

  var sample = List<Size>(), to_skip = stride / 2
  for i, word in cells {
    while to_skip < word.count_ones() {
      var left = word
      for _ in 0..to_skip { left = masks.clear_first_set_bit(left) }
      sample.push(i * word_size + masks.first_set_bit(left))
      to_skip += stride
    }

    to_skip -= word.count_ones()
  }

  sample
}

// The median's rank in a sample of n has a standard deviation of sqrt(n) / 2. This allows three.
fn guess_bracket(take sample: List<F32>) -> Bracket {
  margin = 3 * sample.size.isqrt() / 2
  low = sample.size / 2 - margin
  high = sample.size / 2 + margin
  sorted.select_nth(edit sample, high, (a, b) => a < b)
  sorted.select_nth(edit sample[..high], low, (a, b) => a < b)
  Bracket { low: sample[low], high: sample[high] }
}

// Returns the median of the cells, of which there are `count`, or none if it's outside the bracket.
simd fn search_bracket(
  batch: Batch,
  channel: Size,
  cells: [u64],
  count: Int,
  bracket: Bracket,
) -> F64? {
  var below = 0, values = List<F32>()
  for i, word in cells {
    if word == 0 { continue }
    block = batch.block(channel, i)
    low_side = word & masks.bitmask_x64(lane => block[lane] < bracket.low)
    below += low_side.count_ones()
    between = word & ~low_side & masks.bitmask_x64(lane => block[lane] <= bracket.high)
    batches.gather_block(edit values, block, between)
  }

  low = (count - 1) / 2 - below
  high = count / 2 - below
  if low < 0 or high >= values.size { return none }
  mean_at_ranks(edit values, low, high)
}

// Returns the mean of the values that a sort would put at two positions.
fn mean_at_ranks(edit values: [F32], low: Size, high: Size) -> F64 {
  require low <= high <= low + 1, high < values.size

  sorted.select_nth(edit values, high, (a, b) => a < b)
  lower = values[..=low].max() else panic("the slice has a value")
  (F64(lower) + F64(values[high])) / 2
}
