// The proof that a tile reads back within its stated error.
part of tiles

// Returns what `rebuild` does, for the claims of other modules.
pub spec fn rebuilt(outline: Outline, coarsest: [List<u8>], count: Int) -> [Int] {
  dropped = max(outline.errors.size - coarsest.size, 0)
  range_list(0, count)
    .map(i => estimate(outline, joined(coarsest, dropped, i), outline.error(dropped)))
}

// An error of 0 needs no value to show it, since a tile may have none.
pub spec fn is_off_by(guesses: [Int], cells: [Int?], error: Int) -> Bool {
  guesses.size == cells.size
    and (every i in 0..cells.size { is_within(guesses[i], cells[i], error) })
    and (error == 0 or any i in 0..cells.size { is_over_by(guesses[i], cells[i], error) })
}

// Any guess will do for a blank cell.
pub spec fn is_within(guess: Int, cell: Int?, error: Int) -> Bool {
  cell is not some(value) or -error <= guess - value <= error
}

pub spec fn is_over_by(guess: Int, cell: Int?, error: Int) -> Bool {
  cell is some(value) and guess - value == error
}

// This joins the claims of `split` and `rebuild`. Without its `dropped` finest layers, no value of
// a tile is off by more than the stated error, and one is off by just that much. With every layer
// that error is 0, so the tile reads back exactly.
pub proof fn rebuilds(outline: Outline, layers: [List<u8>], cells: [Int?], dropped: Size) {
  require is_split_of(outline, layers, cells), dropped <= layers.size

  spec error = outline.error(dropped)
  spec guesses = rebuilt(outline, layers[dropped..], cells.size)
  claim is_off_by(guesses, cells, error)

  // The lowest value's lost digits are all zero, so it's the one that is off by the whole error.
  prove every i in 0..cells.size {
    is_within(guesses[i], cells[i], error)
      and if cells[i] == outline.lowest { is_over_by(guesses[i], cells[i], error) }
  } by {
    one_value(outline, layers, cells, dropped, i)
  }
}

proof fn one_value(outline: Outline, layers: [List<u8>], cells: [Int?], dropped: Size, i: Int) {
  require is_split_of(outline, layers, cells), dropped <= layers.size, 0 <= i < cells.size

  spec error = outline.error(dropped)
  spec guess = estimate(outline, joined(layers[dropped..], dropped, i), error)
  claim is_within(guess, cells[i], error)
  claim if cells[i] == outline.lowest { is_over_by(guess, cells[i], error) }

  spec offset = cell_offset(cells[i], outline.lowest)
  joins_digits(layers[dropped..], dropped, i, offset)
  parts_add_up(offset, dropped)
  has_no_more_digits(offset, outline.span, layers.size)
}

pub spec fn is_split_of(outline: Outline, layers: [List<u8>], cells: [Int?]) -> Bool {
  layers.size == outline.errors.size
    and low_digits(outline.span, outline.errors.size) == outline.span
    and (layers.is_empty() or cells.has(outline.lowest))
    and (every cell in cells {
      cell is not some(value) or outline.lowest <= value <= outline.lowest + outline.span
    })
    and every level in 0..layers.size {
      layers[level].size == cells.size
        and outline.errors[level] <= outline.span
        and every i in 0..cells.size {
          layers[level][i] == digit(cell_offset(cells[i], outline.lowest), level)
            and up_to(cell_offset(cells[i], outline.lowest), level) <= 2 * outline.errors[level]
        }
    }
}

spec fn cell_offset(cell: Int?, lowest: Int) -> u64 {
  if cell is some(value) { offset_of(value, lowest) } else { 0 }
}

// Returns what value i's digits in these layers are worth, where the first layer is at `level`.
spec fn joined(layers: [List<u8>], level: Int, i: Int) -> u64 {
  last = layers.size - 1
  if last < 0 or not (0 <= level + last < max_layers and 0 <= i < layers[last].size) { return 0 }
  with_digit(joined(layers[..last], level, i), layers[last][i], level + last)
}

spec fn low_digits(offset: u64, count: Depth) -> u64 {
  if count == 0 { 0 } else { up_to(offset, count - 1) }
}

proof fn joins_digits(layers: [List<u8>], level: Depth, i: Size, offset: u64) {
  require level + layers.size <= max_layers
  require every at in 0..layers.size {
    i < layers[at].size and layers[at][i] == digit(offset, level + at)
  }

  claim joined(layers, level, i)
    == low_digits(offset, level + layers.size) ^ low_digits(offset, level)

  if layers.size > 0 {
    joins_digits(layers[..layers.size - 1], level, i, offset)
    adds_next_digit(offset, level, level + layers.size - 1)
  }
}

proof fn adds_next_digit(offset: u64, from: Depth, level: Level) {
  require from <= level
  claim with_digit(
    low_digits(offset, level) ^ low_digits(offset, from),
    digit(offset, level),
    level,
  ) == up_to(offset, level) ^ low_digits(offset, from) by bits
}

proof fn parts_add_up(offset: u64, count: Depth) {
  claim low_digits(offset, count) <= offset by bits
  claim offset ^ low_digits(offset, count) == offset - low_digits(offset, count) by bits
}

proof fn has_no_more_digits(offset: u64, span: u64, count: Depth) {
  require offset <= span, low_digits(span, count) == span
  claim low_digits(offset, count) == offset by bits
}
