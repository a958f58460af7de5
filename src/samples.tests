// Values that several modules' tests share.
import random
import ./grids { Grid, Index, Layer, Positive, Shape }

// Returns a grid with an index of 10 bytes, and these layers as (bytes, error without it).
pub fn grid(id: Size, layers: [(Positive, u64)]) -> Grid {
  Grid.new(
    id,
    Shape { rows: 1, columns: 1 },
    Index { bytes: 10, checksum: 0 },
    layers.map(((bytes, error_without)) => Layer { bytes, error_without }),
  )
}

// Returns rows of noise on a slope. Rows differ in size, so that tiles have different depths.
pub fn field(rows: Size, columns: Size, seed: Int) -> List<List<Int>> {
  var rng = random.new(seed)
  List.filled_by(rows, y => {
    noise = 1 << rng.below(20)
    List.filled_by(columns, x => 37 * x - 11 * y + rng.below(noise))
  })
}

pub fn largest_difference(a: [List<Int>], b: [List<Int>]) -> u64 {
  expect a.map(row => row.size) == b.map(row => row.size)
  var largest = u64(0)
  for y, row in a {
    for x, value in row {
      largest = max(largest, u64(i128(max(value, b[y][x])) - i128(min(value, b[y][x]))))
    }
  }

  largest
}
