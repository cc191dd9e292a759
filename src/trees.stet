// Sends a batch's cells down the tree of gates.

import ./batches { Batch }
import ./cell_sets
import ./medians
import ./plans
import ./scales { Curve }
import ./steps { Step, Test, population_count, population_names }

pub data Population {
  name: Text,
  // The position of its parent among the populations. The root, at 0, is its own parent.
  parent: Size,
  // Cell i is a member if bit i % 64 of word i / 64 is set. The last word's spare bits are zero.
  members: List<u64>,
  count: Int,
  // For each channel, the median of the members' corrected values, or none if there are no members.
  medians: List<F64?>,
}

// Each population comes after its parent, has only cells that its parent has, and counts its own.
pub spec fn is_nested(tree: [Population]) -> Bool {
  every i, each in tree {
    each.parent <= i
      and cell_sets.is_subset(each.members, tree[each.parent].members)
      and each.count == cell_sets.size_of(each.members)
  }
}

// The four populations from `at` on have one parent, and share out its cells and its count.
pub spec fn are_quadrants(tree: [Population], at: Int) -> Bool {
  if at < 0 or at + 4 > tree.size or tree[at].parent >= at { return false }
  (a, b, c, d) = (tree[at], tree[at + 1], tree[at + 2], tree[at + 3])
  parent = tree[a.parent]
  b.parent == a.parent
    and c.parent == a.parent
    and d.parent == a.parent
    and a.count + b.count + c.count + d.count == parent.count
    and cell_sets.is_partition(parent.members, a.members, b.members, c.members, d.members)
}

// Each step's populations are in their place, with their names and the step's parent.
pub spec fn follows_steps(tree: [Population], steps: [Step]) -> Bool {
  tree.size == population_count(steps)
    and (every i, each in tree { each.name == population_names(steps)[i] })
    and every i, step in steps { follows_step(tree, step, population_count(steps[..i])) }
}

pub spec fn follows_step(tree: [Population], step: Step, at: Int) -> Bool {
  0 <= at < tree.size and tree[at].parent == step.parent and match step.action {
    :keep(name, _) => tree[at].name == name
    :split(_) => are_quadrants(tree, at)
  }
}

// Each population's medians are of its own members.
pub spec fn has_true_medians(tree: [Population], batch: Batch) -> Bool {
  every each in tree { medians.describe(each.medians, batch, each.members) }
}

// Returns the root, and then each step's populations.
pub fn grow(steps: [Step], batch: Batch, curves: [Curve]) -> List<Population> {
  claim is_nested(result)
  claim result[0].count == batch.cell_count
  claim cell_sets.is_full(result[0].members, batch.cell_count)
  claim follows_steps(result, steps)
  claim has_true_medians(result, batch)

  var tree: List<Population> = [
    population(plans.root_name, 0, cell_sets.full(batch.cell_count), batch),
  ]
  for done, step in steps {
    invariant is_nested(tree) and tree.size > 0 and tree[0].count == batch.cell_count
    invariant cell_sets.is_full(tree[0].members, batch.cell_count)
    invariant has_true_medians(tree, batch)

    // A step only appends, so the earlier steps' populations stay as they were.
    invariant follows_steps(tree, steps[..done])

    add_step(edit tree, step, batch, curves)
  }

  tree
}

fn add_step(edit tree: List<Population>, step: Step, batch: Batch, curves: [Curve]) {
  proved require is_nested(tree)

  claim is_nested(tree)
  claim if has_true_medians(old tree, batch) { has_true_medians(tree, batch) }
  claim tree.size == (old tree).size + if step.action is :split(_) { 4 } else { 1 }
  claim every i in 0..(old tree).size { identical(tree[i], (old tree)[i]) }
  claim every i in (old tree).size..tree.size {
    tree[i].parent == step.parent and tree[i].name == step.action.names()[i - (old tree).size]
  }

  claim if step.action is :split(_) { are_quadrants(tree, (old tree).size) }

  parent = tree[step.parent].members
  match step.action {
    :keep(name, test) => {
      members = cell_sets.intersection(parent, passing(test, parent, batch, curves, tree))
      tree.push(population(name, step.parent, members, batch))
    }
    :split(split) => {
      right = at_least(split.x_channel, split.center.x, parent, batch)
      upper = at_least(split.y_channel, split.center.y, parent, batch)
      quarters = cell_sets.quarter(parent, right, upper)
      for i in 0..4 {
        tree.push(population(split.names[i], step.parent, quarters[i], batch))
      }
    }
  }
}

fn population(name: Str, parent: Size, take members: List<u64>, batch: Batch) -> Population {
  count = cell_sets.count(members)
  middles = medians.of_each_channel(batch, members)
  Population { name, parent, members, count, medians: middles }
}

// Returns a set that has those of `cells` that pass a test. Others may be in it or not.
fn passing(
  test: Test,
  cells: [u64],
  batch: Batch,
  curves: [Curve],
  tree: [Population],
) -> List<u64> {
  var kept = copy cells
  match test {
    :intervals(intervals) => {
      for each in intervals {
        batch.keep_between(edit kept, each.channel, each.low, each.high)
      }
    }
    :polygon(outline) => outline.keep_inside(edit kept, batch, curves)
    :all_of(operands) => {
      for each in operands { kept = cell_sets.intersection(kept, tree[each].members) }
    }
    :any_of(operands) => {
      kept.fill(0)
      for each in operands { kept = cell_sets.union(kept, tree[each].members) }
    }
    :none_of(operands) => {
      for each in operands { kept = cell_sets.difference(kept, tree[each].members) }
    }
  }

  kept
}

fn at_least(channel: Size, low: F32, cells: [u64], batch: Batch) -> List<u64> {
  var kept = copy cells
  batch.keep_between(edit kept, channel, low, F32.infinity())
  kept
}
