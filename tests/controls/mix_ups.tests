// Control tubes that were swapped, or run for the wrong dye, and that would give wrong counts.

import random { Rng }
import ../../gating { Sorter }
import ../../src/controls { Control, DyePair }
import ./fixtures {
  DyeCount, control, estimate, plan_on, request_for, with_table, xy, xy_plan, xyz,
}

const x_and_y = DyePair { first: "X", second: "Y" }

fn shares_from(x_cell: [F32], y_cell: [F32]) -> List<F64> {
  estimate(request_for([control("X", x_cell), control("Y", y_cell)])).table.shares
}

test "swapped tubes are refused, though a plan takes the table that they'd give" {
  expect shares_from([8000, 2000], [800, 8000]) == [1, 0.25, 0.1, 1]
  expect shares_from([800, 8000], [8000, 2000]) fails :mixed_up_tubes(x_and_y)
  expect Sorter.new(with_table(xy_plan, xy, [1, 10, 4, 1])) succeeds
}

test "one dye's tube is refused for two dyes" {
  expect shares_from([8000, 2000], [8000, 2040]) fails :mixed_up_tubes(x_and_y)
  expect shares_from([8000, 2000], [8000, 2000]) fails :singular_table
}

test "two dyes' shares in each other's channels must multiply to less than 0.9" {
  expect shares_from([1000, 1000], [900, 1000]) fails :mixed_up_tubes(x_and_y)
  expect shares_from([1000, 1000], [899, 1000]) == [1, 1, 0.899, 1]
  expect shares_from([1000, 1500], [500, 1000]) == [1, 1.5, 0.5, 1]
}

test "two negative shares can multiply to too much, but one can't" {
  expect shares_from([1000, -2000], [-2000, 1000]) fails :mixed_up_tubes(x_and_y)
  expect shares_from([1000, -2000], [2000, 1000]) == [1, -2, 2, 1]
}

test "a new row can be mixed up with a kept one" {
  plan = with_table(xy_plan, xy, [1, 0, 0.5, 1])
  too_high = request_for([control("X", [10_000, 18_500])])
  expect estimate(too_high, plan) fails :mixed_up_tubes(x_and_y)

  lower = request_for([control("X", [10_000, 17_000])])
  expect estimate(lower, plan).table.shares == [1, 1.7, 0.5, 1]
}

test "two kept rows are never taken for a mix-up" {
  plan = with_table(plan_on(xyz), xyz, [1, 0, 0, 0, 1, 1.5, 0, 0.75, 1])
  expect estimate(request_for([control("X", [8000, 2000, 0])], xyz), plan).table.shares
    == [1, 0.25, 0, 0, 1, 1.5, 0, 0.75, 1]
}

test "three tubes that each take the next one's place can pass" {
  controls = [
    control("X", [2000, 8000, 0]),
    control("Y", [0, 2000, 8000]),
    control("Z", [8000, 0, 2000]),
  ]
  expect estimate(request_for(controls, xyz), plan_on(xyz)).table.shares
    == [1, 4, 0, 0, 1, 4, 4, 0, 1]
}

test "whichever two of a good panel's tubes are swapped, or one is run for both, it's refused" (
  seed: u64,
  dye_count: DyeCount,
) {
  var rng = random.new(seed)
  dyes = List.filled_by(dye_count, dye => "{dye}")

  // Every dye shows in every channel, brightly enough that a wrong tube has a stained cell.
  cells =
    dyes.map(dye => dyes.map(name => F32(if name == dye { 9000 } else { 600 + rng.below(900) })))
  controls = List.filled_by(dye_count, i => control(dyes[i], cells[i]))
  plan = plan_on(dyes)
  expect estimate(request_for(controls, dyes), plan) succeeds

  for i in 0..dye_count {
    for j in 0..dye_count {
      if i == j { continue }

      // A second run of a tube differs by up to 2% in each channel.
      var mixed = copy controls
      mixed[i] = control(dyes[i], cells[j].map(value => value * F32(0.98 + 0.04 * rng.float())))
      expect estimate(request_for(mixed, dyes), plan) fails :mixed_up_tubes(_) | :singular_table

      mixed[j] = control(dyes[j], cells[i])
      expect estimate(request_for(mixed, dyes), plan) fails :mixed_up_tubes(_)
    }
  }
}

// A table's rows, in whole thousandths.
fn random_rows(edit rng: Rng, dye_count: Size) -> List<List<Int>> {
  choices = [-1000, -1000, 0, 0, 250, 899, 900, 1000, 1000, 1500]
  List.filled_by(dye_count, i => List.filled_by(dye_count, j => {
    if i == j { 1000 } else { choices[rng.below(choices.size)] }
  }))
}

test "just the mix-ups are refused, each for its first pair in the new table's order" (
  seed: u64,
  dye_count: DyeCount,
) {
  var rng = random.new(seed)
  dyes = List.filled_by(dye_count, dye => "{dye}")
  var order = List.filled_by(dye_count, dye => dye)
  rng.shuffle(edit order)
  channels = order.map(dye => dyes[dye])
  rng.shuffle(edit order)
  rerun = order.first_items(1 + rng.below(dye_count))

  // The last channel marks the stained cell, whatever the present table makes of the others.
  var rows = random_rows(edit rng, dye_count)
  shares = rows.flat_map(row => row.map(share => F64(share) / 1000))
  plan = with_table(plan_on(dyes + ["mark"]), dyes, shares)
  if Sorter.new(plan) fails { return }

  new_rows = random_rows(edit rng, dye_count)
  for dye in rerun { rows[dye] = new_rows[dye] }
  controls = rerun.map(dye => Control {
    ..control("mark", rows[dye].map(share => F32(share)) + [1000]),
    dye: dyes[dye],
  })

  var wanted: DyePair? = none
  for at, first in channels {
    for second in channels[at + 1..] {
      (i, j) = (dyes.find(first) else panic("listed"), dyes.find(second) else panic("listed"))
      if wanted is none and (rerun.has(i) or rerun.has(j)) and rows[i][j] * rows[j][i] >= 900_000 {
        wanted = DyePair { first, second }
      }
    }
  }

  new_shares = rows.flat_map(row => row.map(share => F64(share) / 1000))
  if Sorter.new(with_table(plan_on(dyes), dyes, new_shares)) fails {
    expect estimate(request_for(controls, channels), plan) fails :singular_table
  } else if wanted is some(pair) {
    expect estimate(request_for(controls, channels), plan) fails :mixed_up_tubes(pair)
  } else {
    expect estimate(request_for(controls, channels), plan) succeeds
  }
}
