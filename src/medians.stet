// Finds the median of a channel among a set of cells.

import sorted
import ./batches { Batch }

// Returns none if there are no cells. An even number of them gives the mean of the middle two.
pub fn median(batch: Batch, channel: Size, cells: [u64]) -> F64? {
  var values = List<F32>()
  batch.gather(edit values, cells, 0, channel)
  if values.is_empty() { return none }
  mean_at_ranks(edit values, (values.size - 1) / 2, values.size / 2)
}

// Returns the mean of the values that a sort would put at two positions.
fn mean_at_ranks(edit values: [F32], low: Size, high: Size) -> F64 {
  require low <= high <= low + 1, high < values.size

  sorted.select_nth(edit values, high, (a, b) => a < b)
  lower = values[..=low].max() else panic("the slice has a value")
  (F64(lower) + F64(values[high])) / 2
}
