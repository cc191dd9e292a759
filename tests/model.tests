// Compares the library with a plain version that takes one cell at a time, on random plans.
//
// Channels a and b are linear, bleed into one another, and hold few values, so that many cells are
// exactly on a line. Channels c, d and e have curved scales, and hold values that seldom repeat.

import random { Rng }
import ../gating { Sorter }
import ../src/plans {
  Arms, BleedTable, Channel, Gate, Plan, Point, Polygon, Quadrants, Range, Region,
}
import ../src/scales { Logicle }
import ./helpers { cells_of, infinity }

const names: List<Text> = ["a", "b", "c", "d", "e"]

// The cells reach from below zero, through this scale's straight part, to its logarithmic part.
const logicle = Logicle { top: 30, linear_decades: 0.5, decades: 2.5, extra_negative_decades: 0.5 }

// A cell's true values, by the channel's name.
type Cell = Map<Text, F32>

data Expected { parent: Text, cells: Set<Int> }

// Returns where a rising function crosses zero.
fn bisect(from: F64, to: F64, rising: fn(F64) -> F64) -> F64 {
  var low = from, high = to
  for _ in 0..55 {
    middle = (low + high) / 2
    if rising(middle) < 0 { low = middle } else { high = middle }
  }

  high
}

// Gating-ML's constants for a logicle scale, under its names. Zero is drawn at x1.
data Standard { a: F64, b: F64, c: F64, d: F64, f: F64, x1: F64 }

fn Standard.of(scale: Logicle) -> Standard {
  span = F64(scale.decades + scale.extra_negative_decades)
  w = scale.linear_decades / span
  x1 = scale.extra_negative_decades / span + w
  b = span * F64(10).ln()
  d = bisect(0, b, guess => 2 * (guess.ln() - b.ln()) + w * (b + guess))
  c_over_a = ((x1 + w) * (b + d)).exp()
  f_over_a = (b * x1).exp() - c_over_a / (d * x1).exp()
  a = scale.top / (b.exp() - f_over_a - c_over_a / d.exp())
  Standard { a, b, c: c_over_a * a, d, f: f_over_a * a, x1 }
}

const standard = Standard.of(logicle)

fn Standard.position(self, value: F64) -> F64 {
  above = bisect(@x1, 2, y => @a * (@b * y).exp() - @c * (-@d * y).exp() - @f - value.abs())
  if value < 0 { 2 * @x1 - above } else { above }
}

fn drawn_at(channel: Str, value: F32) -> F64 {
  match channel {
    "c" => (F64(value) / 2).asinh()
    "d" => F64(value).log10()
    "e" => standard.position(value)
    else => value
  }
}

// Every kind of gate sees a cell that is below the log scale's floor as being at the floor.
fn seen(cell: Cell, channel: Str) -> F32 {
  if channel == "d" and cell[channel] < 1 { 1 } else { cell[channel] }
}

fn is_in_polygon(cell: Cell, shape: Polygon) -> Bool {
  x = drawn_at(shape.x_channel, seen(cell, shape.x_channel))
  y = drawn_at(shape.y_channel, seen(cell, shape.y_channel))
  corners =
    shape.corners.map(at => (drawn_at(shape.x_channel, at.x), drawn_at(shape.y_channel, at.y)))
  var is_inside = false
  for i, (x1, y1) in corners {
    (x2, y2) = corners[(i + 1) % corners.size]
    if (y1 > y) != (y2 > y) and x < x1 + (x2 - x1) * (y - y1) / (y2 - y1) {
      is_inside = not is_inside
    }
  }

  is_inside
}

fn signs_of(cell: Cell, lines: Quadrants) -> (Text, Text) {
  (x, y) = (seen(cell, lines.x_channel), seen(cell, lines.y_channel))
  (left, right) = (lines.arms.left else lines.center.y, lines.arms.right else lines.center.y)
  (lower, upper) = (lines.arms.lower else lines.center.x, lines.arms.upper else lines.center.x)

  var marked = List<(Text, Text)>()
  if x < lower and y < left { marked.push(("-", "-")) }
  if x >= lower and y < right { marked.push(("+", "-")) }
  if x < upper and y >= left { marked.push(("-", "+")) }
  if x >= upper and y >= right { marked.push(("+", "+")) }
  if marked.size == 1 { marked[0] } else if x < lower { ("-", "-") } else { ("+", "-") }
}

// Returns the name of the gate's population that takes a cell of its parent, if any does.
fn destination(gate: Gate, number: Int, cell: Cell, earlier: Map<Text, Expected>) -> Text? {
  passes = match gate.region {
    :ranges(ranges) => ranges.all(each => each.low <= seen(cell, each.channel) < each.high)
    :polygon(shape) => is_in_polygon(cell, shape)
    :all_of(others) => others.all(name => earlier[name].cells.has(number))
    :any_of(others) => others.any(name => earlier[name].cells.has(number))
    :none_of(others) => others.all(name => not earlier[name].cells.has(number))
    :quadrants(lines) => {
      (x, y) = signs_of(cell, lines)
      return "{gate.name} {lines.x_channel}{x} {lines.y_channel}{y}"
    }
  }

  if passes { gate.name } else { none }
}

fn population_names(gate: Gate) -> List<Text> {
  :quadrants(lines) = gate.region else return [gate.name]
  signs = [("-", "-"), ("+", "-"), ("-", "+"), ("+", "+")]
  signs.map(((x, y)) => "{gate.name} {lines.x_channel}{x} {lines.y_channel}{y}")
}

fn plain_sort(gates: [Gate], cells: [Cell]) -> Map<Text, Expected> {
  var tree = Map<Text, Expected>()
  tree["all"] = Expected { parent: "all", cells: Set.of(List.filled_by(cells.size, i => i)) }
  for gate in gates {
    for name in population_names(gate) {
      tree[name] = Expected { parent: gate.parent, cells: Set() }
    }

    for number in tree[gate.parent].cells.keys() {
      name = destination(gate, number, cells[number], tree) else continue
      tree[name].cells.add(number)
    }
  }

  tree
}

fn plain_median(values: [F32]) -> F64? {
  in_order = values.sorted().map(value => F64(value))
  n = in_order.size
  if n == 0 { return none }
  if n % 2 == 1 { in_order[n / 2] } else { (in_order[n / 2 - 1] + in_order[n / 2]) / 2 }
}

fn pick(edit rng: Rng, choices: [Text]) -> Text { choices[rng.below(choices.size)] }

fn random_value(edit rng: Rng, channel: Str) -> F32 {
  if channel is "a" | "b" { F32(rng.below(9) - 4) } else { F32(rng.float() * 30 - 6) }
}

fn random_point(edit rng: Rng, x_channel: Str, y_channel: Str) -> Point {
  x = random_value(edit rng, x_channel)
  y = random_value(edit rng, y_channel)

  // A log scale has no place for a negative corner.
  Point {
    x: if x_channel == "d" { x.abs() } else { x },
    y: if y_channel == "d" { y.abs() } else { y },
  }
}

fn random_arm(edit rng: Rng, channel: Str) -> F32? {
  if rng.below(2) == 0 { none } else { random_value(edit rng, channel) }
}

fn random_arms(edit rng: Rng, x_channel: Str, y_channel: Str) -> Arms {
  Arms {
    left: random_arm(edit rng, y_channel),
    right: random_arm(edit rng, y_channel),
    lower: random_arm(edit rng, x_channel),
    upper: random_arm(edit rng, x_channel),
  }
}

fn random_region(edit rng: Rng, populations: [Text]) -> Region {
  x_channel = pick(edit rng, names)
  y_channel = pick(edit rng, names)
  points = List.filled_by(3 + rng.below(5), _ => random_point(edit rng, x_channel, y_channel))
  others = List.filled_by(rng.below(4), _ => pick(edit rng, populations))
  match rng.below(9) {
    0 => :all_of(others)
    1 => :any_of(others)
    2 => :none_of(others)
    3 => :quadrants(Quadrants { x_channel, y_channel, center: points[0] })
    4 => :ranges([
      Range { channel: x_channel, low: points[0].x, high: infinity },
      Range { channel: y_channel, low: points[0].y - 5, high: points[0].y },
    ])
    5 => {
      arms = random_arms(edit rng, x_channel, y_channel)
      :quadrants(Quadrants { x_channel, y_channel, center: points[0], arms })
    }
    else => :polygon(Polygon { x_channel, y_channel, corners: points })
  }
}

fn random_plan(edit rng: Rng) -> Plan {
  var gates = List<Gate>(), populations: List<Text> = ["all"]
  for i in 0..8 {
    parent = if rng.below(3) == 0 { "all" } else { pick(edit rng, populations) }
    gates.push(Gate { name: "G{i}", parent, region: random_region(edit rng, populations) })
    populations.extend(population_names(gates[i]))
  }

  channels = [
    Channel { name: "a" },
    Channel { name: "b" },
    Channel { name: "c", scale: :arcsinh(2) },
    Channel { name: "d", scale: :log(1) },
    Channel { name: "e", scale: :logicle(logicle) },
  ]

  // This table's inverse is exact in binary, so correcting gives back the true values exactly.
  Plan { channels, bleed: BleedTable { channels: ["b", "a"], shares: [1, 0.25, 2, 1] }, gates }
}

fn measure(cell: Cell) -> List<F32> {
  [cell["a"] + 0.25 * cell["b"], cell["b"] + 2 * cell["a"], cell["c"], cell["d"], cell["e"]]
}

fn random_cells(edit rng: Rng, count: Size) -> List<Cell> {
  List.filled_by(count, _ => Map.of(names, name => (name, random_value(edit rng, name))))
}

fn compare(seed: u64, cell_count: Size) {
  var rng = random.new(seed)
  plan = random_plan(edit rng)
  cells = random_cells(edit rng, cell_count)
  tree = Sorter.new(plan).sort(cells.flat_map(measure))
  model = plain_sort(plan.gates, cells)

  expect tree.map(each => each.name) == model.keys()
  for population in tree {
    wanted = model[population.name]
    members = wanted.cells.keys().sorted()
    expect tree[population.parent].name == wanted.parent
    expect cells_of(population) == members
    expect population.count == members.size
    expect population.medians == names.map(name => plain_median(members.map(i => cells[i][name])))
  }
}

test "small batches agree with the plain version" (seed: u64, cell_count: u8) {
  compare(seed, cell_count)
}

test "batches of several tiles agree with the plain version" { compare(u64(each(0..4)), 9000) }

test "a cell's populations don't depend on the rest of its batch" (seed: u64, skipped: u8) {
  var rng = random.new(seed)
  sorter = Sorter.new(random_plan(edit rng))
  readings = random_cells(edit rng, Int(skipped) + 40).flat_map(measure)
  whole = sorter.sort(readings)
  for i, part in sorter.sort(readings[names.size * Int(skipped)..]) {
    expect cells_of(part).map(cell => cell + skipped)
      == cells_of(whole[i]).filter(cell => cell >= skipped)
  }
}
