// Sends a batch's cells down the tree of gates.

part proofs/trees

import ./batches { Batch }
import ./cell_sets { holds, word_size }
import ./medians
import ./plans
import ./scales { Curve }
import ./steps { Split, Step, Test, population_count, population_names }

pub data Population {
  name: Text,
  // The position of its parent among the populations. The root, at 0, is its own parent.
  parent: Size,
  // Cell i is a member if bit i % 64 of word i / 64 is set. The last word's spare bits are zero.
  members: List<u64>,
  count: Int,
  // For each channel, the median of the members' corrected values, or none if there are no members.
  medians: List<F64?>,
}

// Each population comes after its parent, has only cells that its parent has, and counts its own.
pub spec fn is_nested(tree: [Population]) -> Bool {
  every i, each in tree {
    each.parent < max(i, 1)
      and cell_sets.is_subset(each.members, tree[0].members)
      and cell_sets.is_subset(each.members, tree[each.parent].members)
      and each.count == cell_sets.size_of(each.members)
  }
}

// The four populations from `at` on have one parent, and share out its cells and its count.
pub spec fn are_quadrants(tree: [Population], at: Int) -> Bool {
  if at < 0 or at + 4 > tree.size or tree[at].parent >= at { return false }
  (a, b, c, d) = (tree[at], tree[at + 1], tree[at + 2], tree[at + 3])
  parent = tree[a.parent]
  b.parent == a.parent
    and c.parent == a.parent
    and d.parent == a.parent
    and a.count + b.count + c.count + d.count == parent.count
    and cell_sets.is_partition(parent.members, a.members, b.members, c.members, d.members)
}

// Each step's populations are in their place, with their names and the step's parent.
pub spec fn follows_steps(tree: [Population], steps: [Step]) -> Bool {
  tree.size == population_count(steps)
    and (every i, each in tree { each.name == population_names(steps)[i] })
    and every i, step in steps { follows_step(tree, step, population_count(steps[..i])) }
}

pub spec fn follows_step(tree: [Population], step: Step, at: Int) -> Bool {
  0 <= at < tree.size and tree[at].parent == step.parent and match step.action {
    :keep(name, _) => tree[at].name == name
    :split(_) => are_quadrants(tree, at)
  }
}

// Each step's populations have just the cells that it asks for.
pub spec fn has_true_members(
  tree: [Population],
  steps: [Step],
  batch: Batch,
  curves: [Curve],
) -> Bool {
  every i, step in steps {
    takes_its_cells(tree, step, population_count(steps[..i]), batch, curves)
  }
}

// The step's populations begin at `at`.
pub spec fn takes_its_cells(
  tree: [Population],
  step: Step,
  at: Int,
  batch: Batch,
  curves: [Curve],
) -> Bool {
  opaque

  step.parent < at
    and at + step.action.names().size <= tree.size
    and every cell in 0..tree[step.parent].members.size * word_size {
      match step.action {
        :keep(_, test) => has_cell(tree, at, cell)
          == (has_cell(tree, step.parent, cell) and passes(test, cell, batch, curves, tree[..at]))
        :split(split) => every i in 0..4 {
          has_cell(tree, at + i, cell)
            == (has_cell(tree, step.parent, cell) and i == quadrant(split, cell, batch))
        }
      }
    }
}

pub spec fn has_cell(tree: [Population], at: Int, cell: Int) -> Bool {
  0 <= at < tree.size and holds(tree[at].members, cell)
}

pub spec fn passes(
  test: Test,
  cell: Int,
  batch: Batch,
  curves: [Curve],
  earlier: [Population],
) -> Bool {
  opaque

  match test {
    :intervals(intervals) => every each in intervals {
      each.low <= batch.at(each.channel, cell) < each.high
    }
    :polygon(outline) => outline.has_cell(cell, batch, curves)
    :all_of(operands) => every each in operands { has_cell(earlier, each, cell) }
    :any_of(operands) => any each in operands { has_cell(earlier, each, cell) }
    :none_of(operands) => every each in operands { not has_cell(earlier, each, cell) }
  }
}

// Which of a split's four populations a cell goes to: 0 for X- Y-, 1 for X+ Y-, 2 for X- Y+ and 3
// for X+ Y+. To be past an arm is to be on its + side.
pub spec fn quadrant(split: Split, cell: Int, batch: Batch) -> Int {
  (x, y) = (batch.at(split.x_channel, cell), batch.at(split.y_channel, cell))
  (past_left, past_right) = (split.left <= y, split.right <= y)
  (past_lower, past_upper) = (split.lower <= x, split.upper <= x)

  // In the box between both pairs of arms, they would mark off two quadrants or none, so it's Y-.
  is_in_box = past_left != past_right and past_lower != past_upper
  is_y_plus = not is_in_box and if past_lower { past_right } else { past_left }
  if is_y_plus { 2 + Int(past_upper) } else { Int(past_lower) }
}

// Each population's medians are of its own members.
pub spec fn has_true_medians(tree: [Population], batch: Batch) -> Bool {
  every each in tree { medians.describe(each.medians, batch, each.members) }
}

// The trees differ in nothing but their medians.
pub spec fn has_same_cells(tree: [Population], other: [Population]) -> Bool {
  tree.size == other.size and every i, each in tree {
    identical(each, Population { ..other[i], medians: each.medians })
  }
}

// Returns the root, and then each step's populations. Their medians, which can take most of a
// sort's time, are left for `add_medians`.
pub fn grow(steps: [Step], batch: Batch, curves: [Curve]) -> List<Population> {
  claim is_nested(result)
  claim result[0].count == batch.cell_count
  claim cell_sets.is_full(result[0].members, batch.cell_count)
  claim follows_steps(result, steps)
  claim has_true_members(result, steps, batch, curves)

  var tree: List<Population> = [population(plans.root_name, 0, cell_sets.full(batch.cell_count))]
  for done, step in steps {
    invariant is_nested(tree) and tree.size > 0 and tree[0].count == batch.cell_count

    // A step only appends, so the earlier steps' populations stay as they were.
    invariant follows_steps(tree, steps[..done])

    spec before = tree
    add_step(edit tree, step, batch, curves)
    prove every i in 0..done {
      takes_its_cells(tree, steps[i], population_count(steps[..i]), batch, curves)
    } by {
      growth_keeps_cells(before, tree, steps[i], population_count(steps[..i]), batch, curves)
    }
  }

  tree
}

fn add_step(edit tree: List<Population>, step: Step, batch: Batch, curves: [Curve]) {
  proved require is_nested(tree)

  claim is_nested(tree)
  claim tree.size == (old tree).size + if step.action is :split(_) { 4 } else { 1 }
  claim every i in 0..(old tree).size { identical(tree[i], (old tree)[i]) }
  claim every i in (old tree).size..tree.size {
    tree[i].parent == step.parent and tree[i].name == step.action.names()[i - (old tree).size]
  }

  claim if step.action is :split(_) { are_quadrants(tree, (old tree).size) }
  claim takes_its_cells(tree, step, (old tree).size, batch, curves)

  parent = tree[step.parent].members
  match step.action {
    :keep(name, test) => {
      members = cell_sets.intersection(parent, passing(test, parent, batch, curves, tree))
      tree.push(population(name, step.parent, members))
    }
    :split(split) => {
      quarters = quarters_of(split, parent, batch)
      for i in 0..4 {
        tree.push(population(split.names[i], step.parent, quarters[i]))
      }
    }
  }
}

fn population(name: Str, parent: Size, take members: List<u64>) -> Population {
  count = cell_sets.count(members)
  Population { name, parent, members, count, medians: [] }
}

pub fn add_medians(edit tree: [Population], batch: Batch) {
  claim has_true_medians(tree, batch) and has_same_cells(tree, old tree)

  for edit each in tree { each.medians = medians.of_each_channel(batch, each.members) }
}

// Returns a set that has those of `cells` that pass a test. Others may be in it or not.
fn passing(
  test: Test,
  cells: [u64],
  batch: Batch,
  curves: [Curve],
  tree: [Population],
) -> List<u64> {
  claim result.size == cells.size
  claim every cell in 0..cells.size * word_size {
    if holds(cells, cell) {
      holds(result, cell) == passes(test, cell, batch, curves, tree)
    }
  }

  var kept = copy cells
  match test {
    :intervals(intervals) => {
      for each in intervals {
        batch.keep_between(edit kept, each.channel, each.low, each.high)
      }
    }
    :polygon(outline) => outline.keep_inside(edit kept, batch, curves)
    :all_of(operands) => {
      for each in operands { kept = cell_sets.intersection(kept, tree[each].members) }
    }
    :any_of(operands) => {
      kept.fill(0)
      for each in operands { kept = cell_sets.union(kept, tree[each].members) }
    }
    :none_of(operands) => {
      for each in operands { kept = cell_sets.difference(kept, tree[each].members) }
    }
  }

  kept
}

// Deals each of `cells` to one of a split's four quadrants. Each `past_` set has the cells that are
// on one arm's + side.
fn quarters_of(split: Split, cells: [u64], batch: Batch) -> [List<u64>; 4] {
  past_left = at_least(split.y_channel, split.left, cells, batch)
  past_lower = at_least(split.x_channel, split.lower, cells, batch)

  // Two straight lines need only half the work.
  if split.left == split.right and split.lower == split.upper {
    return cell_sets.quarter(cells, past_left, past_lower, past_lower)
  }

  past_right = at_least(split.y_channel, split.right, cells, batch)
  past_upper = at_least(split.x_channel, split.upper, cells, batch)
  y_plus = y_plus_half(past_left, past_right, past_lower, past_upper)
  cell_sets.quarter(cells, y_plus, past_lower, past_upper)
}

// Returns the cells that are Y+. The left arm decides left of both upright arms, and the right arm
// right of both. Between them, a cell has to be past both level arms, which leaves the box Y-.
fn y_plus_half(
  past_left: [u64],
  past_right: [u64],
  past_lower: [u64],
  past_upper: [u64],
) -> List<u64> {
  far_left = cell_sets.difference(past_left, cell_sets.union(past_lower, past_upper))
  far_right = cell_sets.intersection(past_right, cell_sets.intersection(past_lower, past_upper))
  past_both = cell_sets.intersection(past_left, past_right)
  cell_sets.union(past_both, cell_sets.union(far_left, far_right))
}

fn at_least(channel: Size, low: F32, cells: [u64], batch: Batch) -> List<u64> {
  claim result.size == cells.size
  claim every cell in 0..cells.size * word_size {
    holds(result, cell) == (holds(cells, cell) and low <= batch.at(channel, cell))
  }

  var kept = copy cells
  batch.keep_between(edit kept, channel, low, F32.infinity())
  kept
}
