import ./bleed { Correction }
import ./plans { BleedTable }

fn one_channel(values: [F32]) -> Batch {
  Batch.new(values, 1, Correction.new(BleedTable {}, Map()))
}

fn middle_two(values: [F32]) -> (F32, F32) {
  in_order = values.sorted()
  (in_order[(values.size - 1) / 2], in_order[values.size / 2])
}

fn plain_median(values: [F32]) -> F64 {
  (low, high) = middle_two(values)
  (F64(low) + F64(high)) / 2
}

test "a bracket gives the median if it has it, and otherwise nothing" (
  ticks: List<u8>,
  a: u8,
  b: u8,
) {
  values = [F32(3)] + ticks.map(tick => F32(tick % 7))
  bracket = Bracket { low: F32(a % 7), high: F32(b % 7) }
  found = search_bracket(one_channel(values), 0, cell_sets.full(values.size), values.size, bracket)

  (low, high) = middle_two(values)
  expect found
    == if bracket.low <= low and high <= bracket.high { plain_median(values) } else { none }
}

test "a sample is evenly spaced among the members" {
  expect spread_evenly([0b1111_0101, 0, 0b111], 3) == [2, 6, 129]
}

test "large sets in awkward orders have exact medians" {
  size = each(least_to_sample - 1, least_to_sample, 10_000, 10_001)
  pattern = each(0..5)
  values = List.filled_by(size, i => F32(match pattern {
    0 => i
    1 => 7
    2 => i % 2
    3 => i * 7919 % 1009 - 500
    // At 10,000 cells, the sample sees only these outliers.
    else => if i % 50 == 25 { 1_000_000 } else { i }
  }))

  expect of_each_channel(one_channel(values), cell_sets.full(size)) == [plain_median(values)]
}
