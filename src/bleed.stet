// Undoes the bleed of dyes into one another's channels, which is also called compensation.

import ./matrices
import ./plans { BleedTable, PlanProblem, has_places, place_of }
import ./tiles { cell_at, cell_of, channel_at, in_tile, tile_size }

// How many cells are corrected side by side.
const lanes = 32

data Term { channel: Size, weight: F64 }

// A channel's corrected value is the sum of some readings, each times a weight.
data Mix { channel: Size, terms: List<Term> }

// A channel that the table leaves out has no mix, and keeps its readings. The claims are what
// `apply` relies on: no channel has two mixes, and a term only reads a channel that has one.
pub type Correction { mixes: List<Mix>, pub readonly inverse: ProofOnly<List<List<F64>>> }
  claim every i, mix in @mixes {
    every j in 0..i { @mixes[j].channel != mix.channel }
  }
  claim every mix in @mixes {
    every term in mix.terms {
      any other in @mixes { other.channel == term.channel }
    }
  }

// One cell's corrected value in a channel, given its readings.
pub spec fn Correction.corrected(self, cell: [F32], channel: Int) -> F32 {
  opaque

  mix = @mixes.first_where(each => each.channel == channel) else return reading(cell, channel)
  F32(total(mix.terms, cell))
}

spec fn reading(cell: [F32], channel: Int) -> F32 { cell.get(channel) else F32.nan() }

spec fn total(terms: [Term], cell: [F32]) -> F64 {
  last = terms.last() else return 0
  total(terms[..terms.size - 1], cell) + F64(reading(cell, last.channel)) * last.weight
}

// What one cell's corrected value in a channel should be. `channels` has the plan's channels'
// names.
pub spec fn unmixed(
  cell: [F32],
  channel: Int,
  channels: [Text],
  table: BleedTable,
  inverse: [List<F64>],
) -> F32 {
  places = table.channels.map(name => place_of(channels, name))
  dye = places.find(channel) else return reading(cell, channel)
  F32(times_column(cell, places, inverse, dye, places.size))
}

// The readings at the first `count` places, times one of the inverse's columns.
spec fn times_column(
  cell: [F32],
  places: [Int],
  inverse: [List<F64>],
  dye: Int,
  count: Int,
) -> F64 {
  if not (0 < count <= places.size) { return 0 }
  before = times_column(cell, places, inverse, dye, count - 1)
  weight = matrices.entry(inverse, count - 1, dye)
  if weight == 0 { before } else { before + F64(reading(cell, places[count - 1])) * weight }
}

// The table passed the check, and it's the inverse that was checked that corrects each cell.
pub spec fn Correction.undoes(self, table: BleedTable, channels: [Text]) -> Bool {
  table.shares.size == table.channels.size * table.channels.size
    and (every name in table.channels { channels.has(name) })
    and matrices.is_inverse(table.rows(), @inverse)
    and every cell: List<F32> {
      every channel in 0..channels.size {
        identical(@corrected(cell, channel), unmixed(cell, channel, channels, table, @inverse))
      }
    }
}

// `numbers` has each channel's position among a cell's readings.
pub fn Correction.new(table: BleedTable, numbers: Map<Text, Size>) -> Correction fails PlanProblem {
  proved require has_places(numbers, numbers.keys())

  claim if succeeds { result.undoes(table, numbers.keys()) }
  claim if succeeds {
    every dye in 0..table.channels.size { table.is_in_fractions(dye) }
  }

  places = places_of(table, numbers)
  check_shape(table)
  inverse = inverse_of(table)

  // This comes last, since its refusal tells the caller to change the table's units, which wouldn't
  // mend any other fault. A row of zeros has no 1 on the diagonal either, but what's wrong with it
  // is that it can't be inverted.
  check_fractions(table)

  correction = Correction.from_inverse(places, inverse)
  prove every cell: List<F32> {
    every channel in 0..numbers.size {
      identical(
        correction.corrected(cell, channel),
        unmixed(cell, channel, numbers.keys(), table, inverse),
      )
    }
  } by {
    prove places.map(each => Int(each))
      == table.channels.map(name => place_of(numbers.keys(), name))
  }

  correction
}

// Returns where each of the table's channels is among a cell's readings.
fn places_of(table: BleedTable, numbers: Map<Text, Size>) -> List<Size> fails PlanProblem {
  var places = List<Size>()
  for done, name in table.channels {
    invariant places.size == done
      and every i, place in places { numbers.get(table.channels[i]) == place }
    invariant every i, place in places {
      every j in 0..i { places[j] != place }
    }

    place = numbers.get(name) else fail :unknown_bleed_channel(name)
    if places.has(place) { fail :duplicate_channel(name) }
    places.push(place)
  }

  places
}

fn check_shape(table: BleedTable) fails PlanProblem {
  n = table.channels.size
  if table.shares.size != n * n or not table.shares.all(share => share.is_finite()) {
    fail :malformed_bleed_table
  }
}

fn inverse_of(table: BleedTable) -> List<List<F64>> fails PlanProblem {
  proved require table.shares.size == table.channels.size * table.channels.size

  claim if succeeds { matrices.is_inverse(table.rows(), result) }

  rows = List.filled_by(table.channels.size, dye => copy table.row(dye))
  prove identical(rows, table.rows())

  // allow(slow-guard): testing that the rows are square takes far less time than inverting them.
  matrices.invert(rows) else fail :singular_bleed_table
}

// A table in other units, such as percent, has an inverse too, which would rescale every value.
fn check_fractions(table: BleedTable) fails PlanProblem {
  for dye, name in table.channels {
    if not (0.999 <= table.row(dye)[dye] <= 1.001) { fail :bleed_table_not_in_fractions(name) }
  }
}

// A cell's readings, as a row, are its dyes times the table. So each dye is the readings times one
// of the inverse's columns.
fn Correction.from_inverse(places: [Size], inverse: [List<F64>]) -> Correction {
  proved require every i, place in places {
    every j in 0..i { places[j] != place }
  }

  mixes = List.filled_by(places.size, dye => Mix {
    channel: places[dye],
    terms: terms_of(dye, places, inverse),
  })

  Correction { mixes, inverse: proof_only(inverse) }
}

// Returns one of the inverse's columns, without its zeros.
fn terms_of(dye: Size, places: [Size], inverse: [List<F64>]) -> List<Term> {
  claim every term in result { places.has(term.channel) }
  claim every cell: List<F32> {
    identical(
      total(result, cell),
      times_column(cell, places.map(each => Int(each)), inverse, dye, places.size),
    )
  }

  var terms = List<Term>()
  for i, place in places {
    weight = inverse[i][dye]
    if weight != 0 { terms.push(Term { channel: place, weight }) }
  }

  terms
}

// Leaves every reading as it is.
pub fn no_correction() -> Correction {
  claim every cell: List<F32> {
    every channel: Int {
      identical(result.corrected(cell, channel), reading(cell, channel))
    }
  }

  Correction { mixes: [], inverse: proof_only([]) }
}

// Corrects a tile. Each sum is taken in 64 bits and then rounded, so one that's too large for a
// reading becomes infinite.
pub simd fn Correction.apply(self, edit columns: [F32]) {
  proved require columns.size % tile_size == 0

  claim every at, value in columns {
    identical(value, @corrected(cell_of(old columns, cell_at(at)), channel_at(at)))
  }

  var readings = List.filled(tiles.column_count(columns), [0.0; lanes])
  for group in 0..tile_size / lanes {
    invariant every at, value in columns {
      identical(
        value,
        if cell_at(at) < group * lanes {
          @corrected(cell_of(old columns, cell_at(at)), channel_at(at))
        } else {
          (old columns)[at]
        },
      )
    }

    start = group * lanes
    @read_lanes(edit readings, columns, start)
    @write_lanes(edit columns, readings, start, proof_only(old columns))
  }
}

// `readings` has the values of some cells from `start` on, in each channel that has a mix.
spec fn Correction.has_read(self, readings: [[F64; lanes]], columns: [F32], start: Int) -> Bool {
  every mix in @mixes { has_row(readings, columns, start, mix.channel) }
}

spec fn has_row(readings: [[F64; lanes]], columns: [F32], start: Int, channel: Int) -> Bool {
  0 <= channel < readings.size and every k in 0..lanes {
    identical(readings[channel][k], F64(in_tile(columns, channel, start + k)))
  }
}

inline fn Correction.read_lanes(self, edit readings: [[F64; lanes]], columns: [F32], start: Size) {
  claim @has_read(readings, columns, start)

  for mix in @mixes {
    column = columns[tiles.index_of(mix.channel, start)..][..lanes]
    edit row = readings[mix.channel]
    for k in 0..lanes { row[k] = column[k] }
  }
}

// Corrects the cells from `start` on that have been read. `raw` is the tile before any was
// corrected.
inline fn Correction.write_lanes(
  self,
  edit columns: [F32],
  readings: [[F64; lanes]],
  start: Size,
  raw: ProofOnly<List<F32>>,
) {
  proved require start + lanes <= tile_size,
    raw.size == columns.size,
    readings.size * tile_size == columns.size
  proved require @has_read(readings, raw, start)
  proved require every at, value in columns {
    if cell_at(at) >= start { identical(value, raw[at]) }
  }

  claim every at, value in columns {
    identical(
      value,
      if start <= cell_at(at) < start + lanes {
        @corrected(cell_of(raw, cell_at(at)), channel_at(at))
      } else {
        (old columns)[at]
      },
    )
  }

  for mix in @mixes {
    var sums = [0.0; lanes]
    for added, term in mix.terms {
      invariant every k in 0..lanes {
        identical(sums[k], total(mix.terms[..added], cell_of(raw, start + k)))
      }

      row = readings[term.channel]
      for k in 0..lanes { sums[k] += row[k] * term.weight }
    }

    edit column = columns[tiles.index_of(mix.channel, start)..][..lanes]
    for k in 0..lanes { column[k] = F32(sums[k]) }
  }
}
