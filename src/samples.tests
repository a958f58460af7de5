// Values that several modules' tests share.
import ./grids { Grid, Index, Layer, Positive, Shape }

// Returns a grid with an index of 10 bytes, and these layers as (bytes, error without it).
pub fn grid(id: Size, layers: [(Positive, u64)]) -> Grid {
  Grid.new(
    id,
    Shape { rows: 1, columns: 1 },
    Index { bytes: 10, checksum: 0 },
    layers.map(((bytes, error_without)) => Layer { bytes, error_without }),
  )
}
