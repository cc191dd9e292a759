// The spec's rules, from a caller's plan to the populations that come back.

part of gating

// Where a gate's first population is among the results, given the gates before it.
spec fn position_after(earlier: [plans.Gate]) -> Int {
  1 + earlier.sum(gate => if gate.region is :quadrants(_) { 4 } else { 1 })
}

// A gate's population has the parent that the gate names. A quadrant gate has four, which share out
// that parent's cells.
spec fn follows_gate(tree: [Population], gate: plans.Gate, at: Int) -> Bool {
  0 <= at < tree.size
    and tree[at].parent < tree.size
    and tree[tree[at].parent].name == gate.parent
    and if gate.region is :quadrants(_) {
      trees.are_quadrants(tree, at)
    } else {
      tree[at].name == gate.name
    }
}

// Nothing calls this. It makes the two calls that a host does, so that claims can span both.
pub fn compile_and_sort(plan: Plan, readings: [F32]) -> List<Population> {
  claim if succeeds { result[0].count * plan.channels.size == readings.size }
  claim if succeeds { cell_sets.is_full(result[0].members, result[0].count) }
  claim if succeeds { trees.is_nested(result) }
  claim if succeeds {
    every i, gate in plan.gates { follows_gate(result, gate, position_after(plan.gates[..i])) }
  }

  sorter = Sorter.new(plan)
  prove every i in 0..plan.gates.size {
    position_after(plan.gates[..i]) == steps.population_count(sorter.steps[..i])
  }

  sorter.sort(readings)
}
