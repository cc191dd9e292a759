// Short ways to write a plan on two channels, x and y, and to read its results.

import ../gating { Sorter }
import ../src/cell_sets
import ../src/plans { Arms, Channel, Gate, Plan, Point, Polygon, Quadrants, Range }
import ../src/scales { Logicle, Scale }
import ../src/trees { Population }

pub const infinity = F32.infinity()

// An 18-bit detector stops here, though its files give the range as 262,144.
pub const highest_reading: F32 = 262_143

// The usual scale for that detector's readings.
pub const usual_logicle = Scale.logicle(Logicle {
  top: 262144,
  linear_decades: 0.5,
  decades: 4.5,
  extra_negative_decades: 0,
})

pub fn plan_of(gates: [Gate]) -> Plan {
  Plan { channels: [Channel { name: "x" }, Channel { name: "y" }], gates }
}

pub fn range(name: Str, parent: Str, channel: Str, low: F32, high: F32) -> Gate {
  Gate { name, parent, region: :ranges([Range { channel, low, high }]) }
}

pub fn polygon(name: Str, parent: Str, corners: [(F32, F32)]) -> Gate {
  points = corners.map(((x, y)) => Point { x, y })
  Gate {
    name,
    parent,
    region: :polygon(Polygon { x_channel: "x", y_channel: "y", corners: points }),
  }
}

pub fn quadrants(name: Str, parent: Str, x: F32, y: F32, arms: Arms = Arms {}) -> Gate {
  lines = Quadrants { x_channel: "x", y_channel: "y", center: Point { x, y }, arms }
  Gate { name, parent, region: :quadrants(lines) }
}

pub fn sorter_on(x: Scale, y: Scale, gates: [Gate]) -> Sorter {
  channels = [Channel { name: "x", scale: x }, Channel { name: "y", scale: y }]
  Sorter.new(Plan { channels, gates })
}

pub fn sort(gates: [Gate], readings: [F32]) -> List<Population> {
  Sorter.new(plan_of(gates)).sort(readings)
}

// Lists a population's cells, with any spare bit that is set.
pub fn cells_of(population: Population) -> List<Int> {
  var cells = List<Int>()
  for cell in 0..population.members.size * 64 {
    if cell_sets.has(population.members, cell) { cells.push(cell) }
  }

  cells
}
