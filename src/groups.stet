// A control's two groups of cells, and their medians of raw readings.

import ./batches { Batch }
import ./cell_sets
import ./medians

pub data Group {
  used: Int,
  // For each of the new table's channels, the median of the used cells' raw readings.
  medians: List<F64>,
}

// `raw` has a tube's uncorrected readings. A group with no cells has no medians.
pub fn Group.of(members: [u64], raw: Batch, channels: [Size]) -> Group {
  used = cell_sets.count(members)
  if used == 0 { return Group { used, medians: [] } }

  // Where -0 and +0 tie for the middle, the cells' order picks one. Adding zero makes it +0.
  middles = medians.of_each_channel(raw, members)
  Group {
    used,
    medians: channels.map(channel => (middles[channel] else panic("the group has cells")) + 0),
  }
}
