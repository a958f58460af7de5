// Values that several modules' tests share.
import random
import ./grids { Digest, Grid, Layer, Positive, Shape }

// Returns a grid with an index of 10 bytes, and these layers as (bytes, error without it).
pub fn grid(id: Size, layers: [(Positive, u64)]) -> Grid {
  Grid.new(
    id,
    Shape { rows: 1, columns: 1 },
    Digest { bytes: 10, checksum: 0 },
    layers.map(((bytes, error_without)) => Layer { bytes, error_without }),
  )
}

// Returns rows of noise on a slope. Rows differ in size, so that tiles have different depths.
pub fn field(rows: Size, columns: Size, seed: Int) -> List<List<Int>> {
  var rng = random.new(seed)
  List.filled_by(rows, y => {
    noise = 1 << rng.below(20)
    List.filled_by(columns, x => 37 * x - 11 * y + rng.below(noise))
  })
}

// What a simulation writes where it has no answer.
const fill_values = [-2147483648, -9999, 2147483647, Int.min_value(), Int.max_value()]

// Returns a slope that may lie anywhere in 64 bits, and wraps around at their ends. Its noise has
// anything from no bits to all of them, and it may have a few fill values or many.
pub fn harsh_field(rows: Size, columns: Size, seed: Int) -> List<List<Int>> {
  var rng = random.new(seed)
  base =
    [0, 101_325_000, Int.min_value(), Int.max_value() - 999, Int.wrap(rng.next())][rng.below(5)]
  noise_bits = [0, 2, rng.below(65), 64][rng.below(4)]
  noise_mask = u64((i128(1) << noise_bits) - 1)
  fill = fill_values[rng.below(fill_values.size)]
  fill_chance = [0.0, 0.002, 0.1, 0.9][rng.below(4)]
  List.filled_by(rows, y => List.filled_by(columns, x => {
    if rng.chance(fill_chance) { return fill }
    base +% (37 * x + 11 * y) +% Int.wrap(rng.next() & noise_mask)
  }))
}

pub fn largest_difference(a: [List<Int>], b: [List<Int>]) -> u64 {
  expect a.map(row => row.size) == b.map(row => row.size)
  var largest = u64(0)
  for y, row in a {
    for x, value in row {
      largest = max(largest, u64(i128(max(value, b[y][x])) - i128(min(value, b[y][x]))))
    }
  }

  largest
}

// Returns a harsh field in which no cells are blank, or a few, or most, or all, or a solid block.
pub fn field_with_blanks(rows: Size, columns: Size, seed: Int) -> List<List<Int?>> {
  var rng = random.new(seed + 1)
  chance = [0.0, 0.0, 0.05, 0.5, 0.95, 1.0][rng.below(6)]
  (block_rows, block_columns) = (rng.below(rows + 1), rng.below(columns + 1))
  values = harsh_field(rows, columns, seed)
  List.filled_by(rows, y => List.filled_by(columns, x => {
    if (y < block_rows and x < block_columns) or rng.chance(chance) { return none }
    some(values[y][x])
  }))
}

// Just the same cells have to be blank in both.
pub fn largest_cell_difference(a: [List<Int?>], b: [List<Int?>]) -> u64 {
  expect a.map(row => row.map(cell => cell is none)) == b.map(row => row.map(cell => cell is none))
  largest_difference(
    a.map(row => row.filter_map(cell => cell)),
    b.map(row => row.filter_map(cell => cell)),
  )
}
