// Bleed tables as large as real panels', which have 8 to 40 dyes.

import random { Rng }
import ../gating { Sorter }
import ../src/plans { BleedTable, Channel, Plan }

type DyeCount = Int where 8 <= it <= 40

// These channels measure no dye, so the table leaves them out.
const scatter_count = 3
const brightest = 262_144

// Dye i has the row `rows[i]`, and its own channel is `places[i]`. The later places are scatter's.
data Panel { rows: List<List<F64>>, places: List<Int> }

// A dye bleeds most into its neighbors' channels, and into a third of the channels not at all. Its
// shares add up to less than 0.9, so the table has an inverse, which magnifies an error by
// under 10.
fn random_panel(edit rng: Rng, dye_count: Size) -> Panel {
  rows = List.filled_by(dye_count, dye => List.filled_by(dye_count, seen_in => {
    if seen_in == dye { return 1.0 }
    if rng.below(3) == 0 { return 0.0 }
    rng.float() * 0.27 / F64((seen_in - dye).pow(2))
  }))

  var places = List.filled_by(dye_count + scatter_count, i => i)
  rng.shuffle(edit places)
  Panel { rows, places }
}

fn Panel.compile(self) -> Sorter {
  Sorter.new(Plan {
    channels: List.filled_by(@places.size, place => Channel { name: "{place}" }),
    bleed: BleedTable {
      channels: @places[..@rows.size].map(place => "{place}"),
      shares: @rows.flat_map(row => row),
    },
    gates: [],
  })
}

// Returns the sum of the rows, each times its amount.
fn blend(rows: [List<F64>], amounts: [F64]) -> List<F64> {
  List.filled_by(rows[0].size, j => List.filled_by(rows.size, i => amounts[i] * rows[i][j]).sum())
}

// Returns the readings of a cell whose true values are in the order of `places`.
fn Panel.measure(self, cell: [F64]) -> List<F32> {
  var readings = List.filled(cell.size, F32(0))
  for i, light in blend(@rows, cell) + cell[@rows.size..] { readings[@places[i]] = F32(light) }
  readings
}

// The true values are whole numbers of `unit`, which is a power of two.
fn expect_dyes_back(edit rng: Rng, panel: Panel, cell_count: Size, unit: F64 = 1) {
  cells = List.filled_by(cell_count, _ => panel.places.map(_ => F64(rng.below(brightest)) * unit))
  columns = panel.compile().correct(cells.flat_map(cell => panel.measure(cell)))
  for number, cell in cells {
    for i, place in panel.places {
      // Rounding moves a reading by 1/64 at most, and so a corrected value by under 11/64 units.
      allowed = if i < panel.rows.size { 11.0 / 64 * unit } else { 0 }
      expect (F64(columns[place][number]) - cell[i]).abs() <= allowed
    }
  }
}

test "a panel's correction gives back its dyes" (seed: u64, dye_count: DyeCount) {
  var rng = random.new(seed)
  panel = random_panel(edit rng, dye_count)
  expect_dyes_back(edit rng, panel, 3)
}

test "a panel whose rows have to be swapped gives back its dyes" (seed: u64, dye_count: DyeCount) {
  var rng = random.new(seed)
  var panel = random_panel(edit rng, dye_count)

  // This shuffle leaves no row in its place.
  for dye in 1..dye_count { panel.rows.swap(dye, rng.below(dye)) }

  // Beside shares this large, the diagonal's ones are as good as zeros.
  gain = F64(2).powi(60)
  panel.rows = panel.rows.map(row => row.map(share => gain * share))
  for dye in 0..dye_count { panel.rows[dye][dye] = 1 }
  expect_dyes_back(edit rng, panel, 3, unit: 1 / gain)
}

test "a panel's correction reaches every cell, past the end of a tile" {
  var rng = random.new(1)
  panel = random_panel(edit rng, each(8, 33, 40))
  expect_dyes_back(edit rng, panel, 4200)
}

type Flaw = dark_dye | twin_dyes | blended_dye | dead_detector | twin_detectors

test "a panel whose table can't be inverted is refused" (seed: u64, dye_count: DyeCount) {
  var rng = random.new(seed)
  var panel = random_panel(edit rng, dye_count)
  flawed = rng.below(dye_count)
  other = (flawed + 1 + rng.below(dye_count - 1)) % dye_count
  amounts = List.filled_by(dye_count, dye => if dye == flawed { 0 } else { rng.float() })
  match each(Flaw.all) {
    :dark_dye => panel.rows[flawed].fill(0)
    :twin_dyes => panel.rows[flawed] = panel.rows[other].map(share => 0.3 * share)
    :blended_dye => panel.rows[flawed] = blend(panel.rows, amounts)
    :dead_detector => {
      for edit row in panel.rows { row[flawed] = 0 }
    }
    :twin_detectors => {
      for edit row in panel.rows { row[flawed] = 0.3 * row[other] }
    }
  }

  expect panel.compile() fails :singular_bleed_table

  // A file may keep its table in 32 bits, which leaves it not quite singular.
  panel.rows = panel.rows.map(row => row.map(share => F64(F32(share))))
  expect panel.compile() fails :singular_bleed_table
}

test "a panel with two dyes that are very alike is accepted" (seed: u64, dye_count: DyeCount) {
  var rng = random.new(seed)
  var panel = random_panel(edit rng, dye_count)
  at = rng.below(dye_count - 1)
  alike = blend(panel.rows[at..at + 2], [0.001, 0.999])
  panel.rows[at] = alike.map(share => share / alike[at])
  expect panel.compile() succeeds
}
