// Checks a plan's gates, and turns them into steps that use numbers in place of names.

import ./plans { Gate, Plan, PlanProblem, Range, Reference }

pub data Interval { channel: Size, low: F32, high: F32 }

pub type Test = intervals(List<Interval>)

// Populations are numbered in the order that steps make them, after the root, which is 0.
pub data Step { name: Text, parent: Size, test: Test }

// The numbers of the channels, and of the populations that have been made so far.
type Names { channels: Map<Text, Size>, populations: Map<Text, Size> }

pub fn compile(plan: Plan) -> List<Step> fails PlanProblem {
  var names = Names { channels: Map(), populations: Map() }
  for number, channel in plan.channels {
    if names.channels.has(channel.name) { fail :duplicate_channel(channel.name) }
    names.channels[channel.name] = number
  }

  names.add_population(plans.root_name)
  var steps = List<Step>()
  for gate in plan.gates {
    parent = names.population(gate, gate.parent)
    steps.push(Step { name: gate.name, parent, test: names.compile_test(gate) })
    names.add_population(gate.name)
  }

  steps
}

fn Names.add_population(edit self, name: Str) {
  if @populations.has(name) { fail PlanProblem.duplicate_population(name) }
  number = @populations.size
  @populations[name] = number
}

fn Names.population(self, gate: Gate, name: Str) -> Size {
  @populations.get(name)
    else fail PlanProblem.unknown_population(Reference { gate: gate.name, name })
}

fn Names.channel(self, gate: Gate, name: Str) -> Size {
  @channels.get(name) else fail PlanProblem.unknown_channel(Reference { gate: gate.name, name })
}

fn Names.compile_test(self, gate: Gate) -> Test {
  match gate.region {
    :ranges(ranges) => :intervals(ranges.map(range => @compile_range(gate, range)))
  }
}

fn Names.compile_range(self, gate: Gate, range: Range) -> Interval {
  // This is also false if either end is NaN.
  is_in_order = range.low <= range.high
  if not is_in_order { fail PlanProblem.bad_range(gate.name) }
  Interval { channel: @channel(gate, range.channel), low: range.low, high: range.high }
}
