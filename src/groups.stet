// A control's two groups of cells, and their medians of raw readings.
//
// Throughout, `places` says where each of the new table's channels is among a cell's readings.

part proofs/groups

import ./batches { Batch }
import ./cell_sets { holds, word_size }
import ./medians

pub data Group {
  used: Int,
  // How many of the population's cells weren't used, because they were off a detector's scale.
  left_out: Int,
  // For each of the new table's channels, the median of the used cells' raw readings.
  medians: List<F64>,
}

pub spec fn is_on_scale(raw: Batch, cell: Int, places: [Size], top: F32?) -> Bool {
  limit = top else return true
  every place in places { raw.at(place, cell) < limit }
}

// `median` is the values' median, and is +0 if that's a zero.
pub spec fn is_plain_median(values: [F32], median: F64) -> Bool {
  any middle: F64 {
    medians.is_median(values, middle) and identical(median, middle + 0)
  }
}

// The group uses just the members that are on the scale, and has the medians of their readings.
pub spec fn Group.describes(self, members: [u64], raw: Batch, places: [Size], top: F32?) -> Bool {
  opaque

  cells = cell_sets.listed(members).filter(cell => is_on_scale(raw, cell, places, top))
  @used == cells.size
    and @used + @left_out == cell_sets.listed(members).size
    and if @used > 0 {
      @medians.size == places.size and every i, place in places {
        is_plain_median(raw.values_of(place, 0, cells), @medians[i])
      }
    }
}

// `raw` has a tube's uncorrected readings. A group that has no cells left has no medians.
pub fn Group.of(members: [u64], raw: Batch, places: [Size], top: F32?) -> Group {
  claim result.describes(members, raw, places, top)

  cells = on_scale(members, raw, places, top)
  used = cell_sets.count(cells)
  left_out = cell_sets.count(members) - used
  if used == 0 { return Group { used, left_out, medians: [] } }

  // Where -0 and +0 tie for the middle, the cells' order picks one. Adding zero makes it +0.
  middles = medians.of_each_channel(raw, cells)
  Group {
    used,
    left_out,
    medians: places.map(place => (middles[place] else panic("the group has cells")) + 0),
  }
}

// Returns the members whose readings are below the top in all of the channels.
fn on_scale(members: [u64], raw: Batch, places: [Size], top: F32?) -> List<u64> {
  claim cell_sets.listed(result)
      == cell_sets.listed(members).filter(cell => is_on_scale(raw, cell, places, top)) by {
    on_scale_are_listed(result, members, raw, places, top, members.size * word_size)
  }

  var kept = copy members
  limit = top else return kept
  for place in places { raw.keep_between(edit kept, place, -F32.infinity(), limit) }

  kept
}
