// Sends a batch's cells down the tree of gates.

import ./batches { Batch }
import ./cell_sets
import ./medians
import ./plans
import ./scales { Curve }
import ./steps { Step, Test }

pub data Population {
  name: Text,
  // The position of its parent among the populations. The root, at 0, is its own parent.
  parent: Size,
  // Cell i is a member if bit i % 64 of word i / 64 is set. The last word's spare bits are zero.
  members: List<u64>,
  count: Int,
  // For each channel, the median of the members' corrected values, or none if there are no members.
  medians: List<F64?>,
}

// Returns the root, and then each step's populations.
pub fn grow(steps: [Step], batch: Batch, curves: [Curve]) -> List<Population> {
  var tree: List<Population> = [
    population(plans.root_name, 0, cell_sets.full(batch.cell_count), batch),
  ]
  for step in steps {
    parent = tree[step.parent].members
    match step.action {
      :keep(name, test) => {
        members = cell_sets.intersection(parent, passing(test, parent, batch, curves, tree))
        tree.push(population(name, step.parent, members, batch))
      }
      :split(split) => {
        right = at_least(split.x_channel, split.center.x, parent, batch)
        upper = at_least(split.y_channel, split.center.y, parent, batch)
        quarters = cell_sets.quarter(parent, right, upper)
        for i in 0..4 {
          tree.push(population(split.names[i], step.parent, quarters[i], batch))
        }
      }
    }
  }

  tree
}

fn population(name: Str, parent: Size, take members: List<u64>, batch: Batch) -> Population {
  count = cell_sets.count(members)
  middles = medians.of_each_channel(batch, members)
  Population { name, parent, members, count, medians: middles }
}

// Returns a set that has those of `cells` that pass a test. Others may be in it or not.
fn passing(
  test: Test,
  cells: [u64],
  batch: Batch,
  curves: [Curve],
  tree: [Population],
) -> List<u64> {
  var kept = copy cells
  match test {
    :intervals(intervals) => {
      for each in intervals {
        batch.keep_between(edit kept, each.channel, each.low, each.high)
      }
    }
    :polygon(outline) => outline.keep_inside(edit kept, batch, curves)
    :all_of(operands) => {
      for each in operands { kept = cell_sets.intersection(kept, tree[each].members) }
    }
    :any_of(operands) => {
      kept.fill(0)
      for each in operands { kept = cell_sets.union(kept, tree[each].members) }
    }
    :none_of(operands) => {
      for each in operands { kept = cell_sets.difference(kept, tree[each].members) }
    }
  }

  kept
}

fn at_least(channel: Size, low: F32, cells: [u64], batch: Batch) -> List<u64> {
  var kept = copy cells
  batch.keep_between(edit kept, channel, low, F32.infinity())
  kept
}
