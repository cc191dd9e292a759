import ../gating { Sorter }
import ../src/batches { Place }
import ../src/plans { BleedTable, Channel, Plan }
import ./helpers { cells_of, infinity, plan_of, range }

fn sorter_with(channels: [Text], shares: [F64]) -> Sorter {
  Sorter.new(Plan {
    channels: [Channel { name: "x" }, Channel { name: "y" }, Channel { name: "z" }],
    bleed: BleedTable { channels, shares },
    gates: [range("Y", "all", "y", 100, infinity)],
  })
}

test "a row says where one dye's light goes" {
  // A quarter of x's dye shows in y, so the first cell only looks as if it had y's.
  sorter = sorter_with(["x", "y"], [1, 0.25, 0, 1])
  readings: List<F32> = [1000, 250, 7, 1000, 350, 8]
  expect sorter.correct(readings) == [[1000, 1000], [0, 100], [7, 8]]
  expect cells_of(sorter.sort(readings)[1]) == [1]
  expect sorter.sort(readings)[0].medians == [1000, 50, 7.5]
}

test "the table may list its channels in any order" {
  expect sorter_with(["z", "x"], [1, 0.5, 0, 1]).correct([30, 5, 40]) == [[10], [5], [40]]
}

test "with no table, the values are the readings" {
  columns = Sorter.new(plan_of([])).correct(List.filled_by(10_000, i => F32(i)))
  expect columns == List.filled_by(2, channel => List.filled_by(5000, i => F32(2 * i + channel)))
}

test "correcting gives back the dyes that were mixed" (bleeds: [u8; 9], dyes: [u16; 3]) {
  shares = List.filled_by(9, i => if i % 4 == 0 { 1.0 } else { F64(bleeds[i]) / 600 })
  readings = List.filled_by(3, j => {
    F32(List.filled_by(3, i => F64(dyes[i]) * shares[3 * i + j]).sum())
  })

  columns = sorter_with(["x", "y", "z"], shares).correct(readings)
  for i in 0..3 { expect (columns[i][0] - F32(dyes[i])).abs() < 0.05 }
}

test "a table that can't be inverted is refused" {
  shares: List<F64> = each([0, 0, 0, 0], [1, 1, 1, 1], [1, 0.3, 1 / 0.3, 1], [1, 0, 0.5, 0])
  expect sorter_with(["x", "y"], shares) fails :singular_bleed_table
}

test "a table must be square, finite and about the plan's channels" {
  expect sorter_with(["x", "y"], [1, 0, 1]) fails :malformed_bleed_table
  expect sorter_with([], [1]) fails :malformed_bleed_table
  expect sorter_with(["x"], [each(F64.nan(), F64.infinity())]) fails :malformed_bleed_table
  expect sorter_with(["w"], [1]) fails :unknown_bleed_channel("w")
  expect sorter_with(["x", "x"], [1, 0, 0, 1]) fails :duplicate_channel("x")
}

test "a corrected value that overflows refuses the batch" {
  var readings = List.filled(15_000, F32(1))
  readings[3 * 4200 + 1] = 3e38
  readings[3 * 4200 + 2] = -3e38
  expect sorter_with(["z", "y"], [1, 1, 0, 1]).sort(readings) fails :overflow(Place {
    cell: 4200,
    channel: 1,
  })
}

test "a table in percent is refused" {
  expect sorter_with(["x", "y"], [100, 25, 0, 100]) fails :bleed_table_not_in_fractions("x")
}

test "the refusal names the first dye in the table's order whose own share isn't 1" {
  expect sorter_with(["x", "y"], [0, 1, 1, 0]) fails :bleed_table_not_in_fractions("x")
  expect sorter_with(["x", "y"], [1, 0.25, 0, 1.002]) fails :bleed_table_not_in_fractions("y")
  expect sorter_with(["z", "x"], [100, 25, 0, 100]) fails :bleed_table_not_in_fractions("z")

  just_outside = each(F64(0.999).nextafter(0), F64(1.001).nextafter(2))
  expect sorter_with(["y"], [just_outside]) fails :bleed_table_not_in_fractions("y")
}

test "a table in percent that has another fault is refused for that one" {
  expect sorter_with(["x", "y"], [100, 100, 100, 100]) fails :singular_bleed_table
  expect sorter_with(["x", "y"], [100, 25, 100]) fails :malformed_bleed_table
  expect sorter_with(["x", "y"], [100, F64.nan(), 0, 100]) fails :malformed_bleed_table
  expect sorter_with(["x", "w"], [100, 25, 0, 100]) fails :unknown_bleed_channel("w")
  expect sorter_with(["x", "x"], [100, 25, 0, 100]) fails :duplicate_channel("x")
}

fn refusal_of(plan: Plan) -> Text? {
  _ = Sorter.new(plan) catch problem { return gating.explain_plan_problem(problem) }
  none
}

test "a table in percent is refused after a bad scale, and before a bad gate" {
  var plan = Plan {
    channels: [Channel { name: "X" }, Channel { name: "Y" }, Channel { name: "Z", scale: :log(0) }],
    bleed: BleedTable { channels: ["X", "Y"], shares: [100, 25, 0, 100] },
    gates: [range("G", "all", "X", 2, 1)],
  }

  expect refusal_of(plan) == "the scale of channel 'Z' has settings that are out of range"
  plan.channels.truncate(2)
  expect Sorter.new(plan) fails :bleed_table_not_in_fractions("X")
  plan.bleed.shares = [1, 0.25, 0, 1]
  expect refusal_of(plan) == "gate 'G' has a range that is backwards or has a NaN for an end"
}

test "a table whose own shares are near 1 is used as given, whatever its others are" {
  expect sorter_with(["x", "y"], [0.999, 0, 0, 1.001]) succeeds
  expect sorter_with(["x", "y"], [1, 1.5, -0.1, 1]) succeeds

  columns = sorter_with(["x", "y"], [1, 0.25, 0, 1.0005]).correct([1000, 350, 0])
  expect columns[0] == [1000]
  expect (columns[1][0] - 99.95).abs() < 0.001
}

const right_units: List<F64> = [1, 0.999, 1.0005, 1.001]
const units = right_units + [100, 0.01, -1, 0.9989, 1.0011]

type Unit = Int where 0 <= it < units.size

test "whatever units a table's rows are in, a lone dye's value is never far from its reading" (
  bleeds: [u8; 9],
  in_units: [Unit; 3],
) {
  fractions = List.filled_by(9, i => if i % 4 == 0 { 1.0 } else { F64(bleeds[i]) / 600 })
  shares = List.filled_by(9, i => fractions[i] * units[in_units[i / 3]])
  sorter = sorter_with(["x", "y", "z"], shares) catch :bleed_table_not_in_fractions(_) {
    expect in_units.any(unit => unit >= right_units.size)
    return
  }

  // Each cell has just one dye, which reads 1000 in its own channel.
  columns = sorter.correct(fractions.map(share => F32(1000 * share)))
  for dye in 0..3 { expect (columns[dye][dye] - 1000).abs() < 1.01 }
}
