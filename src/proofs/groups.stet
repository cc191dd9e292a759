// Lemmas about the cells that a group uses.

part of groups

proof fn on_scale_are_listed(
  kept: [u64],
  members: [u64],
  raw: Batch,
  places: [Size],
  top: F32?,
  end: Int,
) {
  require every cell in 0..end {
    holds(kept, cell) == (holds(members, cell) and is_on_scale(raw, cell, places, top))
  }

  claim cell_sets.listed_below(kept, end)
    == cell_sets.listed_below(members, end).filter(cell => is_on_scale(raw, cell, places, top))

  if end > 0 {
    on_scale_are_listed(kept, members, raw, places, top, end - 1)
  }
}

proof fn one_value_has_a_rank(values: [F32], reordered: [F32], a: F32, b: F32, rank: Int) {
  require is_permutation(values, reordered)

  claim if medians.has_rank(values, a, rank) and medians.has_rank(reordered, b, rank) { a == b }

  prove medians.has_rank(reordered, b, rank) == medians.has_rank(values, b, rank)
}

spec fn are_middle(values: [F32], lower: F32, upper: F32) -> Bool {
  medians.has_rank(values, lower, (values.size - 1) / 2)
    and medians.has_rank(values, upper, values.size / 2)
}

proof fn middles_agree(values: [F32], reordered: [F32], a: F32, b: F32, c: F32, d: F32) {
  require is_permutation(values, reordered), are_middle(values, a, b), are_middle(reordered, c, d)

  claim identical((F64(a) + F64(b)) / 2 + 0, (F64(c) + F64(d)) / 2 + 0)

  one_value_has_a_rank(values, reordered, a, c, (values.size - 1) / 2)
  one_value_has_a_rank(values, reordered, b, d, values.size / 2)
}
