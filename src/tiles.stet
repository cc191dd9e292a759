// The layout of a tile, which holds some of a batch's cells. It has a column of `tile_size` values
// for each channel, one column after another. Cells are counted from the tile's first.

import ./cell_sets { word_size }

// A tile is one job for a core, and is small enough to stay in its cache.
pub const words_per_tile = 64
pub const tile_size = words_per_tile * word_size

// Where a cell's value in a channel is.
pub inline fn index_of(channel: Size, cell: Size) -> Int { channel * tile_size + cell }

// Returns the channel and the cell whose value is at an index.
pub fn channel_and_cell(index: Int) -> (Int, Int) { (index / tile_size, index % tile_size) }

pub inline fn column_count(columns: [F32]) -> Size { columns.size / tile_size }

pub inline fn column(columns: [F32], channel: Size) -> edit [F32] {
  columns.chunk(channel, tile_size)
}

// Makes a tile from readings that are one cell's channels, then the next cell's, and so on. If
// there are too few cells to fill it, it's padded with zeros.
pub fn from_rows(rows: [F32], channel_count: Size) -> List<F32> {
  require channel_count > 0

  claim result.size == tile_size * channel_count
  claim every channel in 0..channel_count {
    every cell in 0..rows.size / channel_count {
      identical(in_tile(result, channel, cell), rows[cell * channel_count + channel])
    }
  }

  var columns = List.filled(tile_size * channel_count, F32(0))
  for channel in 0..channel_count {
    copy_channel(edit column(edit columns, channel), rows, channel, channel_count)
  }

  columns
}

inline fn copy_channel(edit values: [F32], rows: [F32], channel: Size, channel_count: Size) {
  require channel < channel_count

  claim rows.size / channel_count <= values.size
  claim every cell in 0..rows.size / channel_count {
    identical(values[cell], rows[cell * channel_count + channel])
  }

  for cell in 0..rows.size / channel_count {
    invariant cell <= values.size and every done in 0..cell {
      identical(values[done], rows[done * channel_count + channel])
    }

    values[cell] = rows[cell * channel_count + channel]
  }
}

// The claims' own account of the layout, which takes any numbers.
pub spec fn index_in_tile(channel: Int, cell: Int) -> Int { channel * tile_size + cell }
pub spec fn channel_at(index: Int) -> Int { index / tile_size }
pub spec fn cell_at(index: Int) -> Int { index % tile_size }

pub spec fn in_tile(columns: [F32], channel: Int, cell: Int) -> F32 {
  columns.get(index_in_tile(channel, cell)) else F32.nan()
}

// One cell's value in each channel.
pub spec fn cell_of(columns: [F32], cell: Int) -> [F32] {
  opaque

  claim result.size == columns.size / tile_size
  claim every channel, value in result { identical(value, in_tile(columns, channel, cell)) }

  range_list(0, columns.size / tile_size).map(channel => in_tile(columns, channel, cell))
}

pub spec fn is_tile(tile: [F32], channel_count: Int) -> Bool {
  tile.size == tile_size * channel_count and every value in tile { value.is_finite() }
}
