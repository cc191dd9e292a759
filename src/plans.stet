// What a caller describes: the channels that were measured, and the gates that were drawn.

import ./scales { Scale }

// The name of the population that has every cell, and is the root of the tree.
pub const root_name = "all"

// One thing that is measured in each cell, such as the glow of a dye.
pub data Channel { name: Text, scale: Scale = :linear }

// How dyes bleed into one another's channels, in the layout of an FCS file's $SPILLOVER. Each dye
// is named for its own channel. With n channels, shares[i * n + j] is what channel j reads from one
// unit of dye i, so the diagonal must be from 0.999 to 1.001. A channel that isn't listed isn't
// corrected.
pub data BleedTable { channels: List<Text> = [], shares: List<F64> = [] }

// A dye's share in each of the table's channels. Dyes count from 0, in the table's order.
pub fn BleedTable.row(self, dye: Size) -> [F64] { @shares.chunk(dye, @channels.size) }

// What a channel reads from one unit of a dye. The table has to list both.
pub fn BleedTable.share(self, dye: Str, channel: Str) -> F64 {
  row = @channels.find_where(name => name == dye) else panic("the table lists the dye")
  column = @channels.find_where(name => name == channel) else panic("the table lists the channel")
  @row(row)[column]
}

// Like `share`, but by position, and it takes any numbers.
pub spec fn BleedTable.share_at(self, dye: Int, channel: Int) -> F64 {
  @shares.get(dye * @channels.size + channel) else F64.nan()
}

// The shares, as a row for each dye.
pub spec fn BleedTable.rows(self) -> [List<F64>] {
  n = @channels.size
  range_list(0, n).map(dye => if 0 <= dye * n and dye * n + n <= @shares.size {
    @shares[dye * n..dye * n + n]
  } else {
    []
  })
}

// A dye's share in its own channel is 1, give or take an instrument's rounding.
pub spec fn BleedTable.is_in_fractions(self, dye: Int) -> Bool {
  @shares.get(dye * @channels.size + dye) is some(share) and 0.999 <= share <= 1.001
}

// The cells with low <= value < high in a channel. An infinite end leaves that side open.
pub data Range { channel: Text, low: F32, high: F32 }

pub data Point { x: F32, y: F32 }

// The corners are values, and the edges between them are straight on the channels' scales. The last
// corner is joined to the first. Where the outline crosses itself, a part that it goes around twice
// is outside. A cell on an edge goes to the edge's right, or above it if it's level.
pub data Polygon { x_channel: Text, y_channel: Text, corners: List<Point> }

// The left and right arms are level, and each has a Y value. The lower and upper arms are upright,
// and each has an X value. An arm that isn't given stays at the center's value.
pub data Arms { left: F32? = none, right: F32? = none, lower: F32? = none, upper: F32? = none }

// Each quadrant is marked off by its two arms, and a cell on an arm is on its + side. That alone
// would put a cell that's between both the level and the upright arms in two quadrants, or in none.
// Such a cell is Y-, and the lower arm says whether it's X+.
pub data Quadrants { x_channel: Text, y_channel: Text, center: Point, arms: Arms = Arms {} }

pub type Region =
  // The cells that are in every one of these ranges. Two make a rectangle.
  | ranges(List<Range>)
  | polygon(Polygon)
  // Four populations. For a gate G on channels X and Y, they are "G X- Y-", "G X+ Y-", "G X- Y+"
  // and "G X+ Y+", in that order.
  | quadrants(Quadrants)
  // The cells that are in every one of the named populations, which may be anywhere in the tree.
  | all_of(List<Text>)
  // The cells that are in at least one of them.
  | any_of(List<Text>)
  // The cells that are in none of them.
  | none_of(List<Text>)

// Picks out the cells of the population named `parent` whose corrected values are in a region.
// Every kind of region sees a cell that's below a log scale's floor as being at the floor.
pub data Gate { name: Text, parent: Text, region: Region }

// The channels are in the order of each cell's readings. A gate comes after those that it names.
pub data Plan { channels: List<Channel>, bleed: BleedTable = BleedTable {}, gates: List<Gate> }

// A name that a gate uses.
pub data Reference { gate: Text, name: Text }

// Why a plan was refused. A Text is the name of the channel, population or gate at fault.
pub type PlanProblem =
  | no_channels
  | duplicate_channel(Text)
  | bad_scale(Text)
  | unknown_bleed_channel(Text)
  | malformed_bleed_table
  | singular_bleed_table
  | duplicate_population(Text)
  | unknown_channel(Reference)
  | unknown_population(Reference)
  | bad_range(Text)
  | bad_point(Text)
  | too_few_corners(Text)
  | bleed_table_not_in_fractions(Text)

PlanProblem is Shown {
  fn text(self) -> Text {
    match self {
      :no_channels => "the plan has no channels"
      :duplicate_channel(name) => "channel '{name}' is listed twice"
      :bad_scale(name) => "the scale of channel '{name}' has settings that are out of range"
      :unknown_bleed_channel(name) => "the bleed table lists '{name}', which isn't a channel"
      :malformed_bleed_table =>
        "the bleed table needs one finite number for each pair of its channels"
      :singular_bleed_table => "the bleed table can't be inverted, so its dyes can't be told apart"
      :duplicate_population(name) => "two populations are named '{name}'"
      :unknown_channel(use) => "gate '{use.gate}' uses '{use.name}', which isn't a channel"
      :unknown_population(use) =>
        "gate '{use.gate}' uses '{use.name}', which isn't an earlier population"
      :bad_range(gate) => "gate '{gate}' has a range that is backwards or has a NaN for an end"
      :bad_point(gate) => "gate '{gate}' has a point that isn't on its plot"
      :too_few_corners(gate) => "gate '{gate}' is a polygon with fewer than 3 corners"
      :bleed_table_not_in_fractions(name) =>
        "the bleed table must be in fractions, but the share of '{name}' in its own channel isn't 1"
    }
  }
}

pub spec fn Plan.channel_names(self) -> [Text] { @channels.map(channel => channel.name) }

// Where a name first comes in a list, or the list's size if it isn't there.
pub spec fn place_of(names: [Text], name: [u8]) -> Int {
  names.find_where(each => each == name) else names.size
}

// The map has just these names, each with its place among them.
pub spec fn has_places(numbers: Map<Text, Size>, names: [Text]) -> Bool {
  numbers.keys() == names
    and (every name, number in numbers { number < names.size and names[number] == name })
    and every i, name in names { numbers.get(name) == i }
}

// Returns each channel's position among a cell's readings.
pub fn Plan.channel_numbers(self) -> Map<Text, Size> fails PlanProblem {
  claim if succeeds { has_places(result, @channel_names()) }

  var numbers = Map<Text, Size>()
  for number, channel in @channels {
    if numbers.has(channel.name) { fail :duplicate_channel(channel.name) }
    numbers[channel.name] = number
  }

  numbers
}

pub spec fn are_distinct(names: [Text]) -> Bool {
  every i, name in names {
    every j in 0..i { names[j] != name }
  }
}
