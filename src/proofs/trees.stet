// A lemma about a tree that grows a step at a time.

part of trees

// Later populations don't change what an earlier step took.
proof fn growth_keeps_cells(
  before: [Population],
  after: [Population],
  step: Step,
  at: Int,
  batch: Batch,
  curves: [Curve],
) {
  require before.size <= after.size, every i, each in before { identical(after[i], each) }
  require takes_its_cells(before, step, at, batch, curves)

  claim takes_its_cells(after, step, at, batch, curves)
}
