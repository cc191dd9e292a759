// A batch's corrected values, arranged so that a channel's values can be compared 64 at a time.

import masks
import parallel
import ./bleed { Correction }
import ./cell_sets { word_size }

// A tile is one job for a core, and is small enough to stay in its cache.
pub const words_per_tile = 64
const tile_size = words_per_tile * word_size

// Where a reading is in a batch. Both numbers count from 0.
pub data Place { cell: Int, channel: Int }

// Why a batch was refused.
pub type BatchProblem =
  // The number of readings isn't a multiple of the number of channels.
  | partial_cell
  | not_finite(Place)
  // Correcting for bleed gave a value that is too large for a 32-bit float.
  | overflow(Place)

BatchProblem is Shown {
  fn text(self) -> Text {
    match self {
      :partial_cell => "the readings end partway through a cell"
      :not_finite(at) => "the reading of cell {at.cell} in channel {at.channel} is NaN or infinite"
      :overflow(at) => "the corrected value of cell {at.cell} in channel {at.channel} is too large"
    }
  }
}

// Each tile has a column of `tile_size` values for each channel. The last is padded with zeros.
pub type Batch {
  pub readonly cell_count: Size,
  pub readonly channel_count: Size,
  tiles: List<List<F32>>,
}

// The readings are one cell's channels, then the next cell's, and so on.
pub fn Batch.new(readings: [F32], channel_count: Size, correction: Correction) -> Batch
    fails BatchProblem {
  require channel_count > 0

  if readings.size % channel_count != 0 { fail :partial_cell }
  cell_count = readings.size / channel_count
  tiles = parallel.filled_by(cell_count.ceil_div(tile_size), tile => {
    rows = readings.chunk_up_to(tile, tile_size * channel_count)
    if find_not_finite(rows) is some(at) {
      cell = tile * tile_size + at / channel_count
      fail BatchProblem.not_finite(Place { cell, channel: at % channel_count })
    }

    var columns = to_columns(rows, channel_count)
    correction.apply(edit columns, tile_size)
    if find_not_finite(columns) is some(at) {
      cell = tile * tile_size + at % tile_size
      fail BatchProblem.overflow(Place { cell, channel: at / tile_size })
    }

    columns
  })

  Batch { cell_count, channel_count, tiles }
}

simd fn find_not_finite(values: [F32]) -> Int? { values.find_where(value => not value.is_finite()) }

fn to_columns(rows: [F32], channel_count: Size) -> List<F32> {
  require channel_count > 0

  var columns = List.filled(tile_size * channel_count, F32(0))
  for channel in 0..channel_count {
    edit column = columns.chunk(channel, tile_size)
    for cell in 0..rows.size / channel_count { column[cell] = rows[cell * channel_count + channel] }
  }

  columns
}

// Returns a channel's value for every cell.
pub fn Batch.column(self, channel: Size) -> List<F32> {
  var values = List<F32>()
  for tile in @tiles { values.extend(tile.chunk(channel, tile_size)) }
  values.truncate(@cell_count)
  values
}

// Returns a channel's values for the 64 cells that one word of a cell set stands for.
pub inline fn Batch.block(self, channel: Size, word: Size) -> [F32] {
  start = channel * tile_size + word % words_per_tile * word_size
  @tiles[word / words_per_tile][start..start + word_size]
}

pub fn Batch.value(self, channel: Size, cell: Size) -> F32 {
  @tiles[cell / tile_size][channel * tile_size + cell % tile_size]
}

// Appends a channel's value for each cell of `words`, which are a cell set's from word `first` on.
pub fn Batch.gather(self, edit values: List<F32>, words: [u64], first: Size, channel: Size) {
  for i, word in words { gather_block(edit values, @block(channel, first + i), word) }
}

// Appends the values of a block whose bits are set in `word`.
pub inline fn gather_block(edit values: List<F32>, block: [F32], word: u64) {
  var left = word
  while left != 0 {
    values.push(block[masks.first_set_bit(left)])
    left = masks.clear_first_set_bit(left)
  }
}

// Removes from `cells` those that don't have low <= value < high in a channel.
pub fn Batch.keep_between(self, edit cells: [u64], channel: Size, low: F32, high: F32) {
  cells.parallel_chunks(words_per_tile, (first, edit words) => {
    @keep_words_between(edit words, first, channel, low, high)
  })
}

simd fn Batch.keep_words_between(
  self,
  edit words: [u64],
  first: Size,
  channel: Size,
  low: F32,
  high: F32,
) {
  for i in 0..words.size {
    if words[i] == 0 { continue }
    values = @block(channel, first + i)
    words[i] &= masks.bitmask_x64(lane => (low <= values[lane]) & (values[lane] < high))
  }
}
