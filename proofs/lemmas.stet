// The steps from what each module claims, in numbers, to the laws, which use a plan's names.

part of gating

// What `new`, `correct` and `sort` claim, together.
spec fn is_analysis(analysis: Analysis, plan: Plan, sorter: Sorter, batch: Batch) -> Bool {
  tree = analysis.tree
  sorter.curves.size == plan.channels.size
    and batch.channel_count == plan.channels.size
    and (every i, curve in sorter.curves {
      identical(Curve.of(plan.channels[i].scale), some(curve))
    })
    and steps.follow_gates(sorter.steps, plan.gates)
    and steps.match_regions(sorter.steps, plan, sorter.curves)
    and plans.are_distinct(steps.population_names(sorter.steps))
    and batch.has_columns(analysis.columns)
    and trees.follows_steps(tree, sorter.steps)
    and trees.has_true_members(tree, sorter.steps, batch, sorter.curves)
    and every each in tree { batch.cell_count <= each.members.size * cell_sets.word_size }
}

proof fn gate_is_obeyed(
  analysis: Analysis,
  plan: Plan,
  sorter: Sorter,
  batch: Batch,
  i: Int,
  cell: Int,
) {
  require is_analysis(analysis, plan, sorter, batch)
  require 0 <= i < plan.gates.size, 0 <= cell < batch.cell_count

  claim analysis.obeys(plan, plan.gates[i], cell)

  (tree, step, gate) = (analysis.tree, sorter.steps[i], plan.gates[i])
  names = steps.population_names(sorter.steps)
  earlier = steps.population_names(sorter.steps[..i])
  at = steps.population_count(sorter.steps[..i])
  names_in_order(sorter.steps, i)
  prove every n, name in names { analysis.is_in(name, cell) == trees.has_cell(tree, n, cell) }
  prove trees.takes_its_cells(tree, step, at, batch, sorter.curves)
  prove analysis.is_in(gate.parent, cell) == trees.has_cell(tree, step.parent, cell)
  match step.action {
    :keep(name, test) => {
      prove analysis.is_in(gate.name, cell) == trees.has_cell(tree, at, cell)

      test_is_obeyed(
        analysis,
        plan,
        sorter.curves,
        batch,
        gate,
        name,
        test,
        earlier,
        tree[..at],
        cell,
      )
    }
    :split(split) => {
      prove every k in 0..4 {
        trees.has_cell(tree, at + k, cell)
          == (trees.has_cell(tree, step.parent, cell) and k == trees.quadrant(split, cell, batch))
      }

      split_is_obeyed(analysis, plan, sorter.curves, batch, gate, split, earlier, cell)
    }
  }
}

proof fn test_is_obeyed(
  analysis: Analysis,
  plan: Plan,
  curves: [Curve],
  batch: Batch,
  gate: plans.Gate,
  name: Text,
  test: steps.Test,
  names: [Text],
  earlier: [Population],
  cell: Int,
) {
  require curves.size == plan.channels.size, batch.channel_count == plan.channels.size
  require every i, curve in curves { identical(Curve.of(plan.channels[i].scale), some(curve)) }
  require batch.has_columns(analysis.columns), 0 <= cell < batch.cell_count
  require steps.Action.keep(name, test).matches(gate, plan.channel_names(), names, curves)
  require every n, other in names {
    analysis.is_in(other, cell) == trees.has_cell(earlier, n, cell)
  }

  require analysis.is_in(gate.name, cell)
    == (analysis.is_in(gate.parent, cell) and trees.passes(test, cell, batch, curves, earlier))

  claim analysis.obeys(plan, gate, cell)
}

proof fn split_is_obeyed(
  analysis: Analysis,
  plan: Plan,
  curves: [Curve],
  batch: Batch,
  gate: plans.Gate,
  split: steps.Split,
  names: [Text],
  cell: Int,
) {
  require curves.size == plan.channels.size, batch.channel_count == plan.channels.size
  require every i, curve in curves { identical(Curve.of(plan.channels[i].scale), some(curve)) }
  require batch.has_columns(analysis.columns), 0 <= cell < batch.cell_count
  require steps.Action.split(split).matches(gate, plan.channel_names(), names, curves)
  require every k in 0..4 {
    analysis.is_in(split.names[k], cell)
      == (analysis.is_in(gate.parent, cell) and k == trees.quadrant(split, cell, batch))
  }

  claim analysis.obeys(plan, gate, cell)
}

// A step's names follow those of the steps before it.
proof fn names_in_order(all: [Step], i: Int) {
  require 0 <= i < all.size
  decreases all.size

  claim (steps.population_names(all[..i]) + all[i].action.names()).is_prefix_of(
    steps.population_names(all)
  )

  if i + 1 < all.size { names_in_order(all[..all.size - 1], i) }
}

proof fn is_summarized(analysis: Analysis, batch: Batch, population: Population) {
  require batch.has_columns(analysis.columns), analysis.tree.size > 0
  require cell_sets.is_full(analysis.tree[0].members, batch.cell_count)
  require cell_sets.is_subset(population.members, analysis.tree[0].members)
  require population.count == cell_sets.size_of(population.members)
  require medians.describe(population.medians, batch, population.members)

  claim analysis.summarizes(population)

  members = cell_sets.listed(population.members)
  cell_sets.each_bit_is_listed(population.members, population.members.size)
  prove every cell in members { cell_sets.holds(analysis.tree[0].members, cell) }
  prove every channel, column in analysis.columns {
    identical(
      members.map(cell => column.get(cell) else F32.nan()),
      batch.values_of(channel, 0, members),
    )
  }
}
