// A lemma about the cells that a group uses.

part of groups

proof fn on_scale_are_listed(
  kept: [u64],
  members: [u64],
  raw: Batch,
  places: [Size],
  top: F32?,
  end: Int,
) {
  require every cell in 0..end {
    holds(kept, cell) == (holds(members, cell) and is_on_scale(raw, cell, places, top))
  }

  claim cell_sets.listed_below(kept, end)
    == cell_sets.listed_below(members, end).filter(cell => is_on_scale(raw, cell, places, top))

  if end > 0 {
    on_scale_are_listed(kept, members, raw, places, top, end - 1)
  }
}
