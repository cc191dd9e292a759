// A batch's corrected values, arranged so that a channel's values can be compared 64 at a time.

part proofs/batches

import masks
import parallel
import ./bleed { Correction }
import ./cell_sets { holds, word_size }
import ./tiles { in_tile, is_tile, tile_size, words_per_tile }

// Where a reading is in a batch. Both numbers count from 0.
pub data Place { cell: Int, channel: Int }

// Why a batch was refused.
pub type BatchProblem =
  // The number of readings isn't a multiple of the number of channels.
  | partial_cell
  | not_finite(Place)
  // Correcting for bleed gave a value that is too large for a 32-bit float.
  | overflow(Place)

BatchProblem is Shown {
  fn text(self) -> Text {
    match self {
      :partial_cell => "the readings end partway through a cell"
      :not_finite(at) => "the reading of cell {at.cell} in channel {at.channel} is NaN or infinite"
      :overflow(at) => "the corrected value of cell {at.cell} in channel {at.channel} is too large"
    }
  }
}

// Each tile has `tile_size` cells, and the last is padded with zeros.
pub type Batch {
  pub readonly cell_count: Size,
  pub readonly channel_count: Size,
  tiles: List<List<F32>>,
}
  claim @tiles.size == @cell_count.ceil_div(tile_size)
  claim every tile in @tiles { is_tile(tile, @channel_count) }

// A cell's corrected value in a channel. Like `value`, but it takes any numbers.
pub spec fn Batch.at(self, channel: Int, cell: Int) -> F32 {
  opaque

  claim result.is_finite()

  tile = @tiles.get(cell / tile_size) else return 0
  tile.get(tiles.index_in_tile(channel, cell % tile_size)) else 0
}

// The readings are one cell's channels, then the next cell's, and so on.
pub fn Batch.new(readings: [F32], channel_count: Size, correction: Correction) -> Batch
    fails BatchProblem {
  require channel_count > 0

  claim if succeeds {
    result.is_corrected(readings, correction) and result.channel_count == channel_count
  }

  if readings.size % channel_count != 0 { fail :partial_cell }
  cell_count = readings.size / channel_count
  corrected = parallel.filled_by(cell_count.ceil_div(tile_size), tile => {
    corrected_tile(readings, tile, channel_count, correction)
  })

  Batch { cell_count, channel_count, tiles: corrected }
}

// Each value comes from its own cell's readings, and from no others.
pub spec fn Batch.is_corrected(self, readings: [F32], correction: Correction) -> Bool {
  @cell_count * @channel_count == readings.size and every cell in 0..@cell_count {
    every channel in 0..@channel_count {
      identical(
        @at(channel, cell),
        correction.corrected(readings_of(readings, @channel_count, cell), channel),
      )
    }
  }
}

// The values are the readings themselves.
pub spec fn Batch.is_uncorrected(self, readings: [F32], channel_count: Int) -> Bool {
  @cell_count * channel_count == readings.size and every cell in 0..@cell_count {
    every channel in 0..channel_count {
      identical(
        @at(channel, cell),
        readings_of(readings, channel_count, cell).get(channel) else F32.nan(),
      )
    }
  }
}

// One cell's readings.
pub spec fn readings_of(readings: [F32], channel_count: Int, cell: Int) -> [F32] {
  start = cell * channel_count
  if 0 <= start <= start + channel_count <= readings.size {
    readings[start..start + channel_count]
  } else {
    []
  }
}

// The columns have the corrected values of the batch's cells that belong in this tile.
spec fn is_tile_of(
  columns: [F32],
  readings: [F32],
  tile: Int,
  channel_count: Int,
  correction: Correction,
) -> Bool {
  every cell in 0..tile_size {
    every channel in 0..channel_count {
      if (tile * tile_size + cell + 1) * channel_count <= readings.size {
        identical(
          in_tile(columns, channel, cell),
          correction.corrected(
            readings_of(readings, channel_count, tile * tile_size + cell),
            channel,
          ),
        )
      }
    }
  }
}

fn corrected_tile(
  readings: [F32],
  tile: Size,
  channel_count: Size,
  correction: Correction,
) -> List<F32> fails BatchProblem {
  require channel_count > 0

  claim terminates
  claim if succeeds {
    is_tile(result, channel_count) and is_tile_of(result, readings, tile, channel_count, correction)
  }

  rows = readings.chunk_up_to(tile, tile_size * channel_count)
  if find_not_finite(rows) is some(at) {
    cell = tile * tile_size + at / channel_count
    fail :not_finite(Place { cell, channel: at % channel_count })
  }

  var columns = tiles.from_rows(rows, channel_count)
  correction.apply(edit columns)
  if find_not_finite(columns) is some(at) {
    (channel, cell) = tiles.channel_and_cell(at)
    fail :overflow(Place { cell: tile * tile_size + cell, channel })
  }

  columns
}

simd fn find_not_finite(values: [F32]) -> Int? { values.find_where(value => not value.is_finite()) }

// There's a column for each channel, with its value for every cell.
pub spec fn Batch.has_columns(self, columns: [List<F32>]) -> Bool {
  columns.size == @channel_count and every channel, column in columns {
    column.size == @cell_count
      and every cell, value in column { identical(value, @at(channel, cell)) }
  }
}

// Returns a channel's value for every cell.
pub fn Batch.column(self, channel: Size) -> List<F32> {
  claim result.size == @cell_count
  claim every cell, value in result { identical(value, @at(channel, cell)) }

  var values = List<F32>()
  for tile in @tiles { values.extend(tiles.column(tile, channel)) }
  values.truncate(@cell_count)
  values
}

// Returns a channel's values for the 64 cells that one word of a cell set stands for.
pub inline fn Batch.block(self, channel: Size, word: Size) -> [F32] {
  claim result.size == word_size
  claim every lane, value in result { identical(value, @at(channel, word * word_size + lane)) }

  start = tiles.index_of(channel, word % words_per_tile * word_size)
  @tiles[word / words_per_tile][start..start + word_size]
}

pub fn Batch.value(self, channel: Size, cell: Size) -> F32 {
  @tiles[cell / tile_size][tiles.index_of(channel, cell % tile_size)]
}

// Returns a channel's value for each cell of `words`, which are a cell set's from word `first` on.
pub fn Batch.gather(self, words: [u64], first: Size, channel: Size) -> List<F32> {
  claim identical(result, @values_of(channel, first, cell_sets.listed(words)))

  var values = List<F32>()
  for i, word in words {
    invariant identical(
      values,
      @values_of(channel, first, cell_sets.listed_below(words, i * word_size)),
    )

    gather_block(edit values, @block(channel, first + i), word)
    proof word_is_gathered(self, channel, first, words, i, @block(channel, first + i), word_size)
  }

  values
}

// Some cells' values in a channel. The cells are numbered from the start of word `first`.
pub spec fn Batch.values_of(self, channel: Int, first: Int, cells: [Int]) -> [F32] {
  cells.map(cell => @at(channel, first * word_size + cell))
}

// The values in a block's lanes below `end` whose bits are set in `word`.
pub spec fn picked(block: [F32], word: u64, end: Int) -> [F32] {
  if end <= 0 or end > block.size { return [] }
  picked(block, word, end - 1) + if has_bit(word, end - 1) { [block[end - 1]] } else { [] }
}

// Appends the values of a block whose bits are set in `word`.
pub inline fn gather_block(edit values: List<F32>, block: [F32], word: u64) {
  proved require block.size == word_size

  claim identical(values, old values + picked(block, word, word_size))

  var left = word
  spec var done = 0
  while left != 0 {
    invariant 0 <= done <= word_size and identical(values, old values + picked(block, word, done))
    invariant every lane in 0..word_size {
      has_bit(left, lane) == (lane >= done and has_bit(word, lane))
    }

    lane = masks.first_set_bit(left)
    proof none_are_picked(block, word, done, lane)
    spec done = lane + 1
    values.push(block[lane])
    left = masks.clear_first_set_bit(left)
  }

  proof none_are_picked(block, word, done, word_size)
}

// Removes from `cells` those that don't have low <= value < high in a channel.
pub fn Batch.keep_between(self, edit cells: [u64], channel: Size, low: F32, high: F32) {
  claim cells.size == (old cells).size
  claim every cell in 0..cells.size * word_size {
    holds(cells, cell) == (holds(old cells, cell) and low <= @at(channel, cell) < high)
  }

  cells.parallel_chunks(words_per_tile, (first, edit words) => {
    invariant every i in first..cells.size { cells[i] == (old cells)[i] }

    @keep_words_between(edit words, first, channel, low, high)
  })
}

simd fn Batch.keep_words_between(
  self,
  edit words: [u64],
  first: Size,
  channel: Size,
  low: F32,
  high: F32,
) {
  claim terminates
  claim every i, word in words {
    @is_kept_between(word, (old words)[i], first + i, channel, low, high)
  }

  for i in 0..words.size {
    if words[i] == 0 { continue }
    values = @block(channel, first + i)
    words[i] &= masks.bitmask_x64(lane => (low <= values[lane]) & (values[lane] < high))
  }
}

// `kept` has those cells of `word`, which is a set's word number `at`, that are in a range.
spec fn Batch.is_kept_between(
  self,
  kept: u64,
  word: u64,
  at: Int,
  channel: Int,
  low: F32,
  high: F32,
) -> Bool {
  every lane in 0..word_size {
    has_bit(kept, lane)
      == (has_bit(word, lane) and low <= @at(channel, at * word_size + lane) < high)
  }
}
