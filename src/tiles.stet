// Splits a tile's values into layers, and rebuilds them from the layers that are left.
//
// Each value is kept as its offset above the tile's lowest value. Layer 0 holds the last
// hexadecimal digit of every offset, layer 1 the digit before that, and so on. So the finest layer
// is first.
//
// A blank cell has no value, and what `values` has in it means nothing. Wherever `blank` is passed,
// it has a flag for each cell, or is empty if none is blank.

part tile_proofs

pub const digit_bits = 4
pub const max_layers = 16

pub type Level = Int where 0 <= it < max_layers
pub type Depth = Int where 0 <= it <= max_layers

// What is known of a tile with none of its layers. `span` is its largest offset, and `errors[n]` is
// the largest error of any value once the layers up to and including n are gone.
pub data Outline { lowest: Int, span: u64, errors: List<u64> }
  where errors.size <= max_layers, i128(lowest) + i128(span) <= i128(Int.max_value())

pub data Tile { outline: Outline, layers: List<List<u8>> }

// Returns the largest error of any value when the `dropped` finest layers are left out. A tile has
// only as many layers as its span has digits, so it may have fewer than `dropped`.
pub fn Outline.error(self, dropped: Size) -> u64 {
  lost = min(dropped, @errors.size)
  if lost == 0 { 0 } else { @errors[lost - 1] }
}

// Each cell's value, or none for one that's blank.
pub spec fn cells_of(values: [Int], blank: [Bool]) -> [Int?] {
  range_list(0, values.size).map(i => if blank.get(i) == true { none } else { some(values[i]) })
}

pub fn split(values: [Int], blank: [Bool] = []) -> Tile {
  require not values.is_empty(), blank.is_empty() or blank.size == values.size
  claim is_split_of(result.outline, result.layers, cells_of(values, blank))

  // A blank cell is stored like the lowest value, so it adds nothing to the span or to any error.
  lowest = lowest_value(values, blank) else 0
  var offsets = values.map(value => offset_of(value, lowest))
  for i, is_blank in blank {
    invariant offsets.size == values.size and every j in 0..values.size {
      offsets[j] == if j < i and blank[j] { 0 } else { offset_of(values[j], lowest) }
    }

    if is_blank { offsets[i] = 0 }
  }

  spec cells = cells_of(values, blank)
  prove every i in 0..values.size { offsets[i] == cell_offset(cells[i], lowest) }
  span = offsets.max() else panic("a tile has cells")
  depth = span.bit_width().ceil_div(digit_bits)
  prove depth == 0 or cells.has(lowest)
  errors = List.filled_by(depth, level => error_without(offsets, level))
  layers = List.filled_by(depth, level => offsets.map(offset => digit(offset, level)))
  Tile { outline: Outline { lowest, span, errors }, layers }
}

// Returns none if every cell is blank.
fn lowest_value(values: [Int], blank: [Bool]) -> Int? {
  require blank.is_empty() or blank.size == values.size
  claim if result is some(lowest) { cells_of(values, blank).has(lowest) }
  claim every cell in cells_of(values, blank) {
    cell is not some(value) or (result is some(lowest) and lowest <= value)
  }

  if blank.is_empty() { return values.min() }
  var lowest: Int? = none
  for i, value in values {
    if not blank[i] { lowest = min(lowest else value, value) }
  }

  lowest
}

// Rebuilds a tile's `count` values from its coarsest layers, which may be all of them or none.
pub fn rebuild(outline: Outline, coarsest: [List<u8>], count: Size) -> List<Int> {
  require coarsest.size <= outline.errors.size
  claim result == rebuilt(outline, coarsest, count)

  dropped = outline.errors.size - coarsest.size
  var known = List.filled(count, u64(0))
  for at, digits in coarsest {
    invariant known.size == count
      and every i in 0..count { known[i] == joined(coarsest[..at], dropped, i) }

    add_digits(edit known, digits, dropped + at)
  }

  error = outline.error(dropped)
  known.map(offset => estimate(outline, offset, error))
}

// The digits that are lost can be worth anything from 0, as the lowest value's are, to some largest
// amount. Guessing halfway between gives the least error.
simd fn error_without(offsets: [u64], level: Level) -> u64 {
  claim every offset in offsets { up_to(offset, level) <= 2 * result }
  claim result == 0 or any offset in offsets { result <= offset }

  var largest = u64(0)
  for offset in offsets { largest = max(largest, up_to(offset, level)) }
  largest - largest / 2
}

simd fn add_digits(edit known: [u64], digits: [u8], level: Level) {
  require digits.size == known.size
  claim every i in 0..known.size { known[i] == with_digit((old known)[i], digits[i], level) }

  for i in 0..known.size { known[i] = with_digit(known[i], digits[i], level) }
}

fn with_digit(known: u64, new_digit: u8, level: Level) -> u64 {
  known | (u64(new_digit) <<% (digit_bits * level))
}

// The guess is held to the tile's range, so that it fits any type that the true values fit.
fn estimate(outline: Outline, known: u64, error: u64) -> Int {
  Int(i128(outline.lowest) + i128(min(known.saturating_add(error), outline.span)))
}

// The difference is right for any value that is at least `lowest`, even if it would overflow an
// Int.
fn offset_of(value: Int, lowest: Int) -> u64 { u64.wrap(value) -% u64.wrap(lowest) }

fn digit(offset: u64, level: Level) -> u8 { u8((offset >> (digit_bits * level)) & 15) }

// Returns what the digits up to and including `level` are worth.
fn up_to(offset: u64, level: Level) -> u64 {
  offset & (u64.max_value() >> (digit_bits * (max_layers - 1 - level)))
}
