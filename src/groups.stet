// A control's two groups of cells, and their medians of raw readings.

import ./batches { Batch }
import ./cell_sets
import ./medians

pub data Group {
  used: Int,
  // How many of the population's cells weren't used, because they were off a detector's scale.
  left_out: Int,
  // For each of the new table's channels, the median of the used cells' raw readings.
  medians: List<F64>,
}

// `raw` has a tube's uncorrected readings. A group that has no cells left has no medians.
pub fn Group.of(members: [u64], raw: Batch, channels: [Size], top: F32?) -> Group {
  cells = on_scale(members, raw, channels, top)
  used = cell_sets.count(cells)
  left_out = cell_sets.count(members) - used
  if used == 0 { return Group { used, left_out, medians: [] } }

  // Where -0 and +0 tie for the middle, the cells' order picks one. Adding zero makes it +0.
  middles = medians.of_each_channel(raw, cells)
  Group {
    used,
    left_out,
    medians: channels.map(channel => (middles[channel] else panic("the group has cells")) + 0),
  }
}

// Returns the members whose readings are below the top in all of the channels.
fn on_scale(members: [u64], raw: Batch, channels: [Size], top: F32?) -> List<u64> {
  var kept = copy members
  limit = top else return kept
  for channel in channels { raw.keep_between(edit kept, channel, -F32.infinity(), limit) }
  kept
}
