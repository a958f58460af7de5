// The proof that a tile reads back within its stated error.
part of tiles

// With every layer, a tile reads back exactly.
pub proof fn reads_back_exactly(values: [Int], tile: Tile, guesses: List<Int>) {
  require values.size > 0, tile == split(values)
  require guesses == rebuild(tile.outline, tile.layers, values.size)
  claim guesses == values

  rebuilds(tile.outline, tile.layers, values, 0)
}

// Without its finest layers, no value is off by more than the stated error, and one is off by just
// that much.
pub proof fn error_is_exact(values: [Int], tile: Tile, dropped: Size, guesses: List<Int>) {
  require values.size > 0, tile == split(values), dropped <= tile.layers.size
  require guesses == rebuild(tile.outline, tile.layers[dropped..], values.size)
  claim is_off_by(guesses, values, tile.outline.error(dropped))

  rebuilds(tile.outline, tile.layers, values, dropped)
}

// Returns what `rebuild` does, for the claims of other modules.
pub spec fn rebuilt(outline: Outline, coarsest: [List<u8>], count: Int) -> [Int] {
  dropped = max(outline.errors.size - coarsest.size, 0)
  range_list(0, count)
    .map(i => estimate(outline, joined(coarsest, dropped, i), outline.error(dropped)))
}

pub spec fn is_off_by(guesses: [Int], values: [Int], error: Int) -> Bool {
  guesses.size == values.size
    and (every i in 0..values.size { -error <= guesses[i] - values[i] <= error })
    and any i in 0..values.size { guesses[i] - values[i] == error }
}

pub proof fn rebuilds(outline: Outline, layers: [List<u8>], values: [Int], dropped: Size) {
  require is_split_of(outline, layers, values), dropped <= layers.size

  spec error = outline.error(dropped)
  spec guesses = rebuilt(outline, layers[dropped..], values.size)
  claim is_off_by(guesses, values, error)

  // The lowest value's lost digits are all zero, so it's the one that is off by the whole error.
  prove every i in 0..values.size {
    -error <= guesses[i] - values[i] <= error
      and if values[i] == outline.lowest { guesses[i] - values[i] == error }
  } by {
    one_value(outline, layers, values, dropped, i)
  }
}

proof fn one_value(outline: Outline, layers: [List<u8>], values: [Int], dropped: Size, i: Int) {
  require is_split_of(outline, layers, values), dropped <= layers.size, 0 <= i < values.size

  spec error = outline.error(dropped)
  spec guess = estimate(outline, joined(layers[dropped..], dropped, i), error)
  claim -error <= guess - values[i] <= error
  claim if values[i] == outline.lowest { guess - values[i] == error }

  spec offset = offset_of(values[i], outline.lowest)
  joins_digits(layers[dropped..], dropped, i, offset)
  parts_add_up(offset, dropped)
  has_no_more_digits(offset, outline.span, layers.size)
}

pub spec fn is_split_of(outline: Outline, layers: [List<u8>], values: [Int]) -> Bool {
  layers.size == outline.errors.size
    and low_digits(outline.span, outline.errors.size) == outline.span
    and values.has(outline.lowest)
    and values.all(value => outline.lowest <= value <= outline.lowest + outline.span)
    and every level in 0..layers.size {
      layers[level].size == values.size
        and outline.errors[level] <= outline.span
        and every i in 0..values.size {
          layers[level][i] == digit(offset_of(values[i], outline.lowest), level)
            and up_to(offset_of(values[i], outline.lowest), level) <= 2 * outline.errors[level]
        }
    }
}

// Returns what value i's digits in these layers are worth, where the first layer is at `level`.
spec fn joined(layers: [List<u8>], level: Int, i: Int) -> u64 {
  last = layers.size - 1
  if last < 0 or not (0 <= level + last < max_layers and 0 <= i < layers[last].size) { return 0 }
  with_digit(joined(layers[..last], level, i), layers[last][i], level + last)
}

spec fn low_digits(offset: u64, count: Depth) -> u64 {
  if count == 0 { 0 } else { up_to(offset, count - 1) }
}

proof fn joins_digits(layers: [List<u8>], level: Depth, i: Size, offset: u64) {
  require level + layers.size <= max_layers
  require every at in 0..layers.size {
    i < layers[at].size and layers[at][i] == digit(offset, level + at)
  }

  claim joined(layers, level, i)
    == low_digits(offset, level + layers.size) ^ low_digits(offset, level)

  if layers.size > 0 {
    joins_digits(layers[..layers.size - 1], level, i, offset)
    adds_next_digit(offset, level, level + layers.size - 1)
  }
}

proof fn adds_next_digit(offset: u64, from: Depth, level: Level) {
  require from <= level
  claim with_digit(
    low_digits(offset, level) ^ low_digits(offset, from),
    digit(offset, level),
    level,
  ) == up_to(offset, level) ^ low_digits(offset, from) by bits
}

proof fn parts_add_up(offset: u64, count: Depth) {
  claim low_digits(offset, count) <= offset by bits
  claim offset ^ low_digits(offset, count) == offset - low_digits(offset, count) by bits
}

proof fn has_no_more_digits(offset: u64, span: u64, count: Depth) {
  require offset <= span, low_digits(span, count) == span
  claim low_digits(offset, count) == offset by bits
}
