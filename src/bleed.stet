// Undoes the bleed of dyes into one another's channels, which is also called compensation.

import ./matrices
import ./plans { BleedTable, PlanProblem }

// How many cells are corrected side by side.
const lanes = 32

data Term { channel: Size, weight: F64 }

// A channel's corrected value is the sum of some readings, each times a weight.
data Mix { channel: Size, terms: List<Term> }

// A channel that the table leaves out has no mix, and keeps its readings.
pub type Correction { mixes: List<Mix> }

// `numbers` has each channel's position among a cell's readings.
pub fn Correction.new(table: BleedTable, numbers: Map<Text, Size>) -> Correction fails PlanProblem {
  var channels = List<Size>()
  for name in table.channels {
    channel = numbers.get(name) else fail :unknown_bleed_channel(name)
    if channels.has(channel) { fail :duplicate_channel(name) }
    channels.push(channel)
  }

  n = channels.size
  if table.shares.size != n * n or not table.shares.all(share => share.is_finite()) {
    fail :malformed_bleed_table
  }

  // A cell's readings, as a row, are its dyes times the table. So each dye is the readings times
  // one of the inverse's columns.
  rows = List.filled_by(n, dye => copy table.shares.chunk(dye, n))

  // allow(slow-guard): testing that the rows are square takes far less time than inverting them.
  inverse = matrices.invert(rows) else fail :singular_bleed_table
  mixes = List.filled_by(n, dye => {
    terms = List.filled_by(n, i => Term { channel: channels[i], weight: inverse[i][dye] })
    Mix { channel: channels[dye], terms: terms.filter(term => term.weight != 0) }
  })

  Correction { mixes }
}

// Corrects some cells, which have a column of `height` values for each channel. Each sum is taken
// in 64 bits and then rounded, so one that's too large for a reading becomes infinite.
pub simd fn Correction.apply(self, edit columns: [F32], height: Size) {
  require height > 0, height % lanes == 0

  var readings = List.filled(columns.size / height, [0.0; lanes])
  for start in 0..height by lanes {
    for mix in @mixes {
      column = columns[mix.channel * height + start..][..lanes]
      edit row = readings[mix.channel]
      for k in 0..lanes { row[k] = column[k] }
    }

    for mix in @mixes {
      var sums = [0.0; lanes]
      for term in mix.terms {
        row = readings[term.channel]
        for k in 0..lanes { sums[k] += row[k] * term.weight }
      }

      edit column = columns[mix.channel * height + start..][..lanes]
      for k in 0..lanes { column[k] = F32(sums[k]) }
    }
  }
}
