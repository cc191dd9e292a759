// Sorts measured cells into populations, through a tree of gates.
//
// Compile a Plan once, and then give its Sorter any number of batches.

part src/estimates, src/estimate_specs
part proofs/laws, proofs/lemmas, proofs/control_laws, proofs/control_lemmas

import ./src/batches { Batch, BatchProblem }
import ./src/bleed { Correction }
import ./src/cell_sets
import ./src/controls {
  BleedRequest, Control, ControlProblem, DyePair, Role, Shortage, TubeProblem,
}
import ./src/groups { Group }
import ./src/matrices
import ./src/medians
import ./src/plans { BleedTable, Plan, PlanProblem, Point, place_of }
import ./src/polygons { have_gap }
import ./src/scales { Curve }
import ./src/steps { Step }
import ./src/trees { Population }

// A compiled plan. Nothing changes it, so several threads may use one at once.
pub type Sorter {
  // Each channel's position among a cell's readings.
  numbers: Map<Text, Size>,
  curves: List<Curve>,
  // The plan's table as it was given, which only `estimate_bleed` reads. A new table keeps some of
  // its rows, by name and to the bit, and `correction` has neither the names nor the shares.
  table: BleedTable,
  // That table's inverse, in the form that corrects a batch.
  correction: Correction,
  steps: List<Step>,
} where curves.size > 0
  claim plans.has_places(@numbers, @numbers.keys())

// Checks a plan and compiles it.
export fn Sorter.new(plan: Plan) -> Sorter fails PlanProblem {
  claim terminates
  claim if succeeds { result.correction.undoes(plan.bleed, plan.channel_names()) }
  claim if matrices.is_plainly_singular(plan.bleed.rows()) { fails }
  claim if succeeds {
    every dye in 0..plan.bleed.channels.size { plan.bleed.is_in_fractions(dye) }
  }

  claim if succeeds { steps.follow_gates(result.steps, plan.gates) }
  claim if succeeds { steps.match_regions(result.steps, plan, result.curves) }
  claim if succeeds { plans.are_distinct(steps.population_names(result.steps)) }
  claim if succeeds { result.curves.size == plan.channels.size }
  claim if succeeds {
    every i, curve in result.curves { identical(Curve.of(plan.channels[i].scale), some(curve)) }
  }

  if plan.channels.is_empty() { fail :no_channels }
  numbers = plan.channel_numbers()
  curves = plan.channels.map(channel => {
    Curve.of(channel.scale) else fail PlanProblem.bad_scale(channel.name)
  })

  correction = Correction.new(plan.bleed, numbers)
  proof matrices.plainly_singular_has_no_inverse(plan.bleed.rows(), correction.inverse)
  Sorter {
    steps: steps.compile(plan, numbers, curves),
    numbers,
    table: plan.bleed,
    correction,
    curves,
  }
}

// Sorts a batch, whose readings are one cell's channels, then the next cell's, and so on.
// Returns the population "all", and then each gate's, in the plan's order.
//
// The size counts readings, not cells, and the plan must have every channel in the batch. The
// library can't tell if either is wrong, so check the count of "all" against the file's cells.
export fn Sorter.sort(self, readings: [F32]) -> List<Population> fails BatchProblem {
  claim if succeeds {
    trees.is_nested(result) and result[0].count * @curves.size == readings.size
  }

  claim if succeeds { cell_sets.is_full(result[0].members, result[0].count) }
  claim if succeeds { trees.follows_steps(result, @steps) }
  claim if succeeds {
    Batch.new(readings, @curves.size, @correction) returns batch
      and trees.has_true_members(result, @steps, batch, @curves)
      and trees.has_true_medians(result, batch)
  }

  // `estimate_bleed` skips the medians, and only grows each tube's tree. This says that the cells
  // it gets that way are those that `sort` gives.
  claim if succeeds {
    if Batch.new(readings, @curves.size, @correction) returns batch {
      if trees.grow(@steps, batch, @curves) returns grown { trees.has_same_cells(result, grown) }
    }
  }

  batch = Batch.new(readings, @curves.size, @correction)
  var tree = trees.grow(@steps, batch, @curves)
  trees.add_medians(edit tree, batch)
  tree
}

// Returns a batch's corrected values, as a list for each channel, ready to plot. The batch is as
// for `sort`, so its size counts readings.
export fn Sorter.correct(self, readings: [F32]) -> List<List<F32>> fails BatchProblem {
  claim if succeeds {
    Batch.new(readings, @curves.size, @correction) returns batch and batch.has_columns(result)
  }

  batch = Batch.new(readings, @curves.size, @correction)
  List.filled_by(@curves.size, channel => batch.column(channel))
}

// Returns where corrected values are drawn on a channel's axis. Channels count from 0.
export fn Sorter.positions(self, channel: Size, values: [F32]) -> List<F64> {
  require channel < @curves.size, "the plan has no such channel"

  claim terminates
  claim result.size == values.size
  claim every i, position in result { identical(position, @curves[channel].drawn_at(values[i])) }

  @curves[channel].positions(values)
}

// Returns where a polygon's corner, a range's end or a quadrant's center or arm is drawn. That's
// what `positions` gives, except below a log scale's floor, where it's the value's log10, or minus
// infinity for zero or less.
export fn Sorter.corner_positions(self, channel: Size, values: [F32]) -> List<F64> {
  require channel < @curves.size, "the plan has no such channel"

  spec curve = @curves[channel]

  claim terminates
  claim result.size == values.size
  claim every i, position in result { identical(position, curve.corner_drawn_at(values[i])) }
  claim every i, position in result {
    if not (curve is :log(floor) and (values[i] < floor or values[i] <= 0)) {
      identical(position, curve.drawn_at(values[i]))
    }
  }

  @curves[channel].corner_positions(values)
}

// Returns the value at a position on a channel's axis, which turns a click into a gate's corner.
export fn Sorter.value_at(self, channel: Size, position: F64) -> F32 {
  require channel < @curves.size, "the plan has no such channel"

  claim terminates

  @curves[channel].value_at(position)
}

// Says in English why a plan was refused.
export fn explain_plan_problem(problem: PlanProblem) -> Text { "{problem}" }

// Says in English why a batch was refused.
export fn explain_batch_problem(problem: BatchProblem) -> Text { "{problem}" }

// Says in English why a request for a bleed table was refused.
export fn explain_control_problem(problem: ControlProblem) -> Text { "{problem}" }
