// Sorts measured cells into populations, through a tree of gates.
//
// Compile a Plan once, and then give its Sorter any number of batches.

import ./src/batches { Batch, BatchProblem }
import ./src/plans { Plan, PlanProblem }
import ./src/steps { Step }
import ./src/trees { Population }

// A compiled plan. Nothing changes it, so several threads may use one at once.
pub type Sorter { channel_count: Size, steps: List<Step> } where channel_count > 0

// Checks a plan and compiles it.
export fn Sorter.new(plan: Plan) -> Sorter fails PlanProblem {
  if plan.channels.is_empty() { fail :no_channels }
  Sorter { channel_count: plan.channels.size, steps: steps.compile(plan) }
}

// Sorts a batch, whose readings are one cell's channels, then the next cell's, and so on.
// Returns the population "all", and then each gate's, in the plan's order.
export fn Sorter.sort(self, readings: [F32]) -> List<Population> fails BatchProblem {
  trees.grow(@steps, Batch.new(readings, @channel_count))
}

// Says in English why a plan was refused.
export fn explain_plan_problem(problem: PlanProblem) -> Text { "{problem}" }

// Says in English why a batch was refused.
export fn explain_batch_problem(problem: BatchProblem) -> Text { "{problem}" }
