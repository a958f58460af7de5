// What the catalog records about one grid: its layers, what each costs, and how many are gone.
import bytes { Bytes }

pub type Positive = Size where it > 0

pub data Shape { rows: Positive, columns: Positive }

pub Shape is Shown {
  fn text(self) -> Text { "{@rows}x{@columns}" }
}

pub Shape is FromText {
  misfit = "must be ROWSxCOLUMNS, such as 480x640"

  fn read(text: Str) -> Shape? {
    (before, after) = text.cut('x')
    rows = try Positive.of(try before.to_int())
    columns = try Positive.of(try (try after).to_int())
    Shape { rows, columns }
  }
}

// The size and CRC-32C of some stored bytes, by which they're checked when they're read.
pub data Digest { bytes: Size, checksum: u32 }

// What stands in a blank cell, which is one that has no value.
pub type Fill = number(Int) | nan

pub Fill is Shown {
  fn text(self) -> Text {
    match self {
      :number(value) => "{value}"
      :nan => "nan"
    }
  }
}

pub Fill is FromText {
  misfit = "must be a 64-bit integer or nan"

  fn read(text: Str) -> Fill? {
    if text == "nan" { :nan } else { :number(try text.to_int()) }
  }
}

// `count` cells are blank. The record of which takes `bytes`, and ends with its `table`.
pub data Blanks { fill: Fill, count: Size, bytes: Size, table: Digest } where table.bytes <= bytes

// `error_without` is the grid's exact error once this layer and the finer ones are gone.
pub data Layer { bytes: Positive, error_without: u64 }

// The finest layer is first. Losing a layer never lowers the error.
pub type Layers = List<Layer>
  where every i in 1..it.size { it[i - 1].error_without <= it[i].error_without }

// The layers that are gone are always `layers[..dropped]`, so a gap can't even be written down.
pub type Grid {
  pub readonly id: Size,
  pub readonly shape: Shape,
  pub readonly index: Digest,
  pub readonly layers: Layers,
  pub readonly dropped: Size,
  pub readonly blanks: Blanks? = none,  // none if it was put without a fill
  // a random number that's mixed into its index, or 0 from earlier builds
  pub readonly tag: u32 = 0,
} where dropped <= layers.size
  // Nothing changes a grid but the loss of its finest remaining layer.
  claim every method {
    self == Grid { ..old self, dropped: @dropped } and old @dropped <= @dropped <= old @dropped + 1
  }

pub Grid is Bytes

pub fn Grid.new(
  id: Size,
  shape: Shape,
  index: Digest,
  take layers: Layers,
  blanks: Blanks? = none,
  tag: u32 = 0,
) -> Grid {
  claim result.dropped == 0 and result.error() == 0

  Grid { id, shape, index, layers, dropped: 0, blanks, tag }
}

// Returns the largest error of any value when the `skipped` finest layers aren't used.
pub fn Grid.error_skipping(self, skipped: Size) -> u64 {
  require skipped <= @layers.size

  if skipped == 0 { 0 } else { @layers[skipped - 1].error_without }
}

pub fn Grid.error(self) -> u64 {
  claim every level in 0..@dropped { @layers[level].error_without <= result }

  @error_skipping(@dropped)
}

pub fn Grid.bytes(self) -> Int {
  @index.bytes + (@blanks?.bytes else 0) + @layers[@dropped..].sum(layer => layer.bytes)
}

// The same as `bytes`, for claims, where it can't overflow.
pub spec fn Grid.room(self) -> Int {
  @index.bytes + (@blanks?.bytes else 0) + @layers[@dropped..].sum(layer => layer.bytes)
}

// It's what `before` becomes by losing its `count` finest remaining layers.
pub spec fn Grid.is_after_losing(self, before: Grid, count: Int) -> Bool {
  @id == before.id
    and @shape == before.shape
    and @index == before.index
    and @blanks == before.blanks
    and @tag == before.tag
    and @layers == before.layers
    and @dropped == before.dropped + count
}

// Returns how many of the finest layers a reader can do without, or none if the layers that are
// left can't meet the tolerance.
pub fn Grid.layers_to_skip(self, tolerance: u64) -> Size? {
  claim (result is none) == (@error() > tolerance)
  claim if result is some(skipped) {
    @dropped <= skipped <= @layers.size
      and @error_skipping(skipped) <= tolerance
      and every level in skipped..@layers.size { @layers[level].error_without > tolerance }
  }

  if @error() > tolerance { return none }
  var skipped = @dropped
  while skipped < @layers.size and @layers[skipped].error_without <= tolerance { skipped += 1 }
  skipped
}

pub fn Grid.drop_finest(edit self) {
  require @dropped < @layers.size
  claim self == Grid { ..old self, dropped: old @dropped + 1 }
  claim @room() == (old self).room() - @layers[old @dropped].bytes

  @dropped += 1
}
