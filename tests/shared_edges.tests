// Cells on a slanted edge that two polygons share, where a curved scale rounds their positions.

import random { Rng }
import ../gating { Sorter }
import ../src/scales { Scale }
import ./helpers { cells_of, infinity, polygon, sorter_on, usual_logicle }

const curved: List<Scale> = [:log(1), :arcsinh(150), usual_logicle]

const highest = F32(200_000)

fn lowest_on(scale: Scale) -> F32 {
  if scale is :log(floor) { floor } else { -900 }
}

// Returns the value that is drawn some share of the way from one value to another.
fn partway(sorter: Sorter, channel: Size, from: F32, to: F32, share: F64) -> F32 {
  ends = sorter.positions(channel, [from, to])
  sorter.value_at(channel, ends[0] + share * (ends[1] - ends[0]))
}

fn with_neighbors(value: F32) -> [F32; 3] {
  [value.nextafter(-infinity), value, value.nextafter(infinity)]
}

// Returns the readings of nine cells: one at a point, and those that are one float away from it.
fn around(x: F32, y: F32) -> List<F32> {
  with_neighbors(x).flat_map(near_x => with_neighbors(y).flat_map(near_y => [near_x, near_y]))
}

test "a cell on a shared diagonal goes to its right" {
  // With one scale on both axes, the cells with x == y are exactly on the diagonal.
  scale = curved[each(0..curved.size)]
  low = lowest_on(scale)
  sorter = sorter_on(scale, scale, [
    polygon("right", "all", [(low, low), (highest, low), (highest, highest)]),
    polygon("left", "all", [(low, low), (highest, highest), (low, highest)]),
  ])

  values = List.filled_by(500, i => partway(sorter, 0, low, highest, F64(i + 1) / 501))
  readings = values.flat_map(value => around(value, value))
  cells = List.filled_by(readings.size / 2, cell => cell)
  tree = sorter.sort(readings)
  expect cells_of(tree[1]) == cells.filter(cell => readings[2 * cell] >= readings[2 * cell + 1])
  expect cells_of(tree[2]) == cells.filter(cell => readings[2 * cell] < readings[2 * cell + 1])
}

fn inner_share(edit rng: Rng) -> F64 { 0.01 + 0.98 * rng.float() }

test "triangles around a point share out the cells along their edges" (seed: u64) {
  var rng = random.new(seed)
  (x_scale, y_scale) = (curved[rng.below(curved.size)], curved[rng.below(curved.size)])
  (left, bottom) = (lowest_on(x_scale), lowest_on(y_scale))
  box = [(left, bottom), (highest, bottom), (highest, highest), (left, highest)]
  plot = sorter_on(x_scale, y_scale, [])
  x = partway(plot, 0, left, highest, inner_share(edit rng))
  y = partway(plot, 1, bottom, highest, inner_share(edit rng))

  var readings = around(x, y)
  for i in 0..20 {
    (far_x, far_y) = box[i % 4]
    share = inner_share(edit rng)
    readings.extend(around(partway(plot, 0, x, far_x, share), partway(plot, 1, y, far_y, share)))
  }

  gates = List.filled_by(4, i => polygon("{i}", "all", [box[i], box[(i + 1) % 4], (x, y)]))
  tree = sorter_on(x_scale, y_scale, gates).sort(readings)
  expect tree[1..].flat_map(cells_of).sorted() == List.filled_by(readings.size / 2, cell => cell)
}
